import tasks
import server/scenarios { TestClient, anonymous, kill, start, wait }
import ./replies { documents_in, months }
import ./requests {
  accept_run, goods, line_of, sale, send_invoices, send_name, send_return, send_tariff,
}
import ./scenes { apr, calculated, hire, jan, log_in, stage, stage_empty, with_invoices }

with scenarios

// The page's `customer` and `imported_customer`.
fn names_on(client: TestClient, number: Str) -> (Text, Text?) {
  page = client.get("/invoices/{number}")
  if not page.contains("imported_customer") { return (page.text_at("customer"), none) }
  (page.text_at("customer"), page.text_at("imported_customer"))
}

test "any accountant changes one invoice's name, and that leaves nothing to correct" {
  with_invoices([sale("A"), sale("B")], chief => {
    _ = hire(chief, "ann")
    reply = send_name(log_in("ann"), "A", "Rosa GmbH")
    expect reply.status() == 200 and reply.body == `{"number":"A","customer":"Rosa GmbH"}`
    expect names_on(chief, "A") == ("Rosa GmbH", some("Café Rosa"))
    expect names_on(chief, "B") == ("Café Rosa", none)

    (a, b) = (chief.get("/invoices/A"), chief.get("/invoices/B"))
    expect a.json_at("balance") == `[{"rate":19.00,"net":100.00,"tax":19.00}]`
    expect chief.get(stage_empty(chief)).text_at("status") == "nothing_to_correct"

    kill()
    start([])
    expect chief.get("/invoices/A").body == a.body and chief.get("/invoices/B").body == b.body
  })
}

test "a bad name, a stranger and an unknown invoice are refused" {
  with_invoices([sale("A")], chief => {
    for reply in [
      send_name(chief, "A", ""),
      send_name(chief, "A", "é".repeat(200) + "x"),
      chief.put("/invoices/A/customer", `{}`),
    ] {
      expect reply.status() == 400 and reply.text_at("field") == "customer"
    }

    expect send_name(anonymous(), "A", "Rosa GmbH").status() == 401
    expect send_name(chief, "Z", "Rosa GmbH").status() == 404
    expect names_on(chief, "A") == ("Café Rosa", none)
    expect send_name(chief, "A", "é".repeat(200)).status() == 200
  })
}

test "a name needs a character that can be seen" {
  with_invoices([sale("A")], chief => {
    for name in [" ", "\u{0}", "\u{a0}\u{200b}"] {
      imported = send_invoices(chief, [sale("B", customer: name)])
      expect imported.status() == 400 and imported.text_at("field") == "invoices[0].customer"

      renamed = send_name(chief, "A", name)
      expect renamed.status() == 400 and renamed.text_at("field") == "customer"
    }

    expect names_on(chief, "A") == ("Café Rosa", none)
    for name in ["Café\u{a0}Rosa", " Rosa\u{200b}"] {
      expect send_name(chief, "A", name).status() == 200 and names_on(chief, "A").0 == name
    }
  })
}

test "a number with slashes names just its own invoice" {
  with_invoices([sale("26/7"), sale("26/7/customer")], chief => {
    expect send_name(chief, "26%2F7", "Rosa GmbH").text_at("number") == "26/7"
    expect names_on(chief, "26%2F7%2Fcustomer") == ("Café Rosa", none)

    expect send_name(chief, "26%2F7%2Fcustomer", "Rosa AG").text_at("number") == "26/7/customer"
    expect names_on(chief, "26%2F7") == ("Rosa GmbH", some("Café Rosa"))
    expect names_on(chief, "26%2F7%2Fcustomer") == ("Rosa AG", some("Café Rosa"))
  })
}

test "an invoice that's sent again may have its imported name or its current one, and no other" {
  with_invoices([sale("A")], chief => {
    for name in ["Rosa GmbH", "Rosa AG"] { _ = send_name(chief, "A", name) }
    for name in ["Café Rosa", "Rosa AG"] {
      reply = send_invoices(chief, [sale("A", customer: name)])
      expect reply.status() == 200 and reply.body == `{"added":0,"already_known":1}`
      expect names_on(chief, "A") == ("Rosa AG", some("Café Rosa"))
    }

    for other in [
      sale("A", customer: "Rosa GmbH"),
      sale("A", [line_of("tea", amount: 101)], customer: "Rosa AG"),
    ] {
      reply = send_invoices(chief, [other])
      expect reply.status() == 409 and reply.text_at("error") == "number_taken"
      expect names_on(chief, "A") == ("Rosa AG", some("Café Rosa"))
    }

    _ = send_name(chief, "A", "Café Rosa")
    expect names_on(chief, "A") == ("Café Rosa", none)
    expect send_invoices(chief, [sale("A", customer: "Rosa AG")]).status() == 409
  })
}

const heading = ["kind", "customer", "total"]

test "a run's documents have their invoices' current names" {
  with_invoices([sale("A"), sale("B")], chief => {
    _ = send_name(chief, "A", "Rosa GmbH")
    path = stage(chief, 7)
    staged = documents_in(chief.get("{path}/documents"), heading)
    expect staged == ["credit_note Rosa GmbH -12.00", "credit_note Café Rosa -12.00"]

    expect documents_in(accept_run(chief, path), heading) == staged
    expect chief.get("/documents/CN-000001").text_at("customer") == "Rosa GmbH"
    expect chief.get("/documents/CN-000002").text_at("customer") == "Café Rosa"
    adjustments = chief.get("/adjustments")
    expect adjustments.text_at("periods.0.period") == "2026-01"
    expect adjustments.json_at("periods.0.open.tax") == "-24.00"
  })
}

test "a name may be changed again, and the invoice's return still counts" {
  with_invoices([sale("A")], chief => {
    credit = send_return(chief, "A", "R1", [goods(4)], "2026-04-03")
    expect credit.json_at("totals") == `[{"rate":19.00,"net":-40.00,"tax":-7.60}]`
    returns = chief.get("/invoices/A").json_at("returns")
    for name in ["Rosa GmbH", "Café Rosa & Söhne", "Café Rosa & Söhne"] {
      expect send_name(chief, "A", name).status() == 200
    }

    expect names_on(chief, "A") == ("Café Rosa & Söhne", some("Café Rosa"))
    expect chief.get("/invoices/A").json_at("returns") == returns

    staged = chief.get("{stage(chief, 7)}/documents")
    expect documents_in(staged, heading) == ["credit_note Café Rosa & Söhne -7.20"]
    expect months(staged, "documents.0.parts") == ["2026-01 {jan}", "2026-04 {apr}"]
  })
}

test "an issued document keeps its name, and the next one has the new name" {
  with_invoices([sale("A")], chief => {
    first = accept_run(chief, stage(chief, 7))
    _ = send_name(chief, "A", "Rosa GmbH")
    second = accept_run(chief, stage(chief, 10))
    _ = send_name(chief, "A", "Café Rosa")
    third = accept_run(chief, stage(chief, 5))
    _ = send_name(chief, "A", "Rosa AG")
    expect documents_in(first, heading) == ["credit_note Café Rosa -12.00"]
    expect documents_in(second, heading) == ["supplementary_invoice Rosa GmbH 3.00"]
    expect documents_in(third, heading) == ["credit_note Café Rosa -5.00"]

    kill()
    start([])
    for at, accepted in [first, second, third] {
      (issued, path) = (accepted.json_at("documents.0"), "/runs/{accepted.text_at("run.id")}")
      expect chief.get("/documents/{accepted.text_at("documents.0.number")}").body == issued
      expect chief.get("/invoices/A").json_at("corrections.{at}") == issued
      expect chief.get("{path}/documents").json_at("documents.0") == issued
      expect accept_run(chief, path).body == accepted.body
    }
  })
}

test "a staged run is accepted as it was staged, and has to be uploaded again to get a new name" {
  is_uploaded_again = each(false, true)
  with_invoices([sale("A")], chief => {
    path = stage(chief, 7)
    staged = chief.get("{path}/documents")
    expect send_name(chief, "A", "Rosa GmbH").status() == 200
    expect chief.get("{path}/documents").body == staged.body
    if is_uploaded_again {
      _ = chief.post("{path}/discard", "")
      expect documents_in(accept_run(chief, stage(chief, 7)), heading)
        == ["credit_note Rosa GmbH -12.00"]
    } else {
      expect documents_in(accept_run(chief, path), heading) == ["credit_note Café Rosa -12.00"]
    }
  })
}

// The long invoices keep the run calculating for several batches after the one that has A and B.
test "a run that's still calculating gets a new name, even if it has passed the invoice" {
  set_time_limit(2m)
  with_invoices([sale("A"), sale("B")], chief => {
    cups = line_of("cups")
    lines = List.filled(1_000, cups)
    for at in 0..60 { _ = send_invoices(chief, [sale("C{at}", lines)]) }

    _ = send_name(chief, "B", "Rosa AG")
    started = send_tariff(chief, 7)
    path = "/runs/{started.text_at("id")}"
    while chief.get(path).int_at("credit_notes") < 2 { wait(1ms) }

    _ = send_name(chief, "A", "Rosa GmbH")
    _ = send_name(chief, "B", "Café Rosa")
    expect chief.get(path).text_at("status") == "calculating"
    expect documents_in(accept_run(chief, calculated(chief, started)), heading)
      == ["credit_note Rosa GmbH -12.00", "credit_note Café Rosa -12.00"]
  })
}

test "when two names, an import and an acceptance race, a name wins and the document stays" {
  with_invoices([sale("A")], chief => {
    path = stage(chief, 7)
    replies = simulate(only: [], () => tasks.map_index(4, at => match at {
      0 => accept_run(chief, path)
      1 => send_name(chief, "A", "Rosa GmbH")
      2 => send_name(chief, "A", "Rosa AG")
      else => send_invoices(chief, [sale("A", customer: "Café Rosa")])
    }))

    expect replies.all(reply => reply.status() == 200)
    expect names_on(chief, "A") is ("Rosa GmbH" | "Rosa AG", some("Café Rosa"))
    expect documents_in(replies[0], heading) == ["credit_note Café Rosa -12.00"]
    expect chief.get("/documents/CN-000001").body == replies[0].json_at("documents.0")
  })
}
