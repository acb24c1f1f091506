import json
import tasks
import server/scenarios { TestClient, kill, move_clock, wait }
import ./replies { documents_in }
import ./requests {
  Hundredths, SentInvoice, accept_run, at_rate, goods, line_of, sale, send_return, send_tariff,
}
import ./scenes { calculated, stage, stage_empty, with_invoices }

with scenarios

const three_sales: List<SentInvoice> = [
  sale("A"),
  sale("B", [line_of("tea", rate: 0)], date: "2026-02-15"),
  sale("C", date: "2026-02-16"),
]

test "accepting a run numbers its documents, and running it again creates nothing" {
  with_invoices(three_sales, chief => {
    path = stage(chief, 7)
    expect not chief.get("{path}/documents").contains("CN-")
    expect chief.get("/invoices/A").json_at("balance.0.tax") == "19.00"

    accepted = accept_run(chief, path)
    expect documents_in(accepted, ["number"]) == ["CN-000001", "SI-000001", "CN-000002"]
    expect accepted.text_at("documents.0.issued_on") == "2027-03-01"
    expect accepted.json_at("run.periods.1.tax") == "-5.00"
    expect chief.get("/invoices/A").json_at("balance") == `[{"rate":7.00,"net":100.00,"tax":7.00}]`

    expect accept_run(chief, path).body == accepted.body
    expect chief.post("{path}/discard", "").text_at("error") == "run_ended"
    expect chief.get(stage(chief, 7)).text_at("status") == "nothing_to_correct"
  })
}

test "a later run goes on from the last, and an abandoned one uses no numbers" {
  with_invoices(three_sales, chief => {
    _ = accept_run(chief, stage(chief, 7))

    discarded = stage(chief, 6)
    _ = chief.post("{discarded}/discard", "")
    expect accept_run(chief, discarded).text_at("error") == "run_ended"

    stale = stage(chief, 5)
    _ = send_return(chief, "C", "R1", [goods(10)], at_current_rates: true)
    expect accept_run(chief, stale).text_at("error") == "run_stale"

    accepted = accept_run(chief, stage(chief, 5))
    expect documents_in(accepted, ["number"]) == ["CN-000003", "CN-000004"]
    expect accepted.json_at("documents.0.total") == "-2.00"
  })
}

test "a return that was overlooked has to say what it credited, and the next run evens it out" {
  with_invoices(three_sales, chief => {
    _ = accept_run(chief, stage(chief, 7))
    expect send_return(chief, "A", "R1", [goods(4)], "2026-02-01").text_at("field") == "totals"

    printed = at_rate(19, -40, -7.60)
    expect send_return(chief, "A", "R1", [goods(4)], "2026-02-01", totals: [printed]).status()
      == 201
    expect accept_run(chief, stage(chief, 7)).json_at("documents.0.total") == "4.80"
    expect chief.get("/invoices/A").json_at("balance") == `[{"rate":7.00,"net":60.00,"tax":4.20}]`
  })
}

// This is where rules 1 and 4 of NOTES.md stop: the balance is wrong until someone starts a run.
test "a return printed at the wrong rate stays in the balance until the next run" {
  (printed, put_right) = each((at_rate(19, -40, -7.60), "4.80"), (at_rate(100, -40, -40), "37.20"))
  with_invoices(three_sales, chief => {
    _ = accept_run(chief, stage(chief, 7))
    expect send_return(chief, "A", "R1", [goods(4)], totals: [printed]).status() == 201
    expect chief.get("/invoices/A").json_at("balance") == json.encode([at_rate(7, 100, 7), printed])

    // The goods themselves can't come back again.
    expect send_return(chief, "A", "R2", [goods(7)]).text_at("error") == "over_returned"

    accepted = accept_run(chief, stage(chief, 7))
    expect documents_in(accepted, ["number"]) == ["SI-000002"]
      and accepted.json_at("documents.0.total") == put_right
    expect chief.get("/invoices/A").json_at("balance") == `[{"rate":7.00,"net":60.00,"tax":4.20}]`
  })
}

test "a return that credits tax twice says so, and so does its invoice until it's put right" {
  with_invoices(three_sales, chief => {
    _ = accept_run(chief, stage(chief, 7))
    expect send_return(chief, "A", "R1", [goods(1)], at_current_rates: true).json_at("to_correct")
      == "[]"

    printed = at_rate(19, -40, -7.60)
    missing = `[{"rate":7.00,"net":-40.00,"tax":-2.80},{"rate":19.00,"net":40.00,"tax":7.60}]`
    for _ in 0..2 {
      expect send_return(chief, "A", "R2", [goods(4)], totals: [printed]).json_at("to_correct")
        == missing
    }

    expect chief.get("/invoices/A").json_at("to_correct") == missing
    expect accept_run(chief, stage(chief, 7)).json_at("documents.0.totals") == missing
    expect chief.get("/invoices/A").json_at("to_correct") == "[]"
  })
}

test "an empty run takes back the tax that was credited twice, and then finds nothing" {
  with_invoices([sale("A")], chief => {
    _ = accept_run(chief, stage(chief, 7))
    printed = at_rate(19, -40, -7.60)
    expect send_return(chief, "A", "R1", [goods(4)], totals: [printed]).status() == 201

    path = stage_empty(chief)
    staged = chief.get("{path}/documents")
    expect staged.int_at("documents.size") == 1 and staged.text_at("documents.0.invoice") == "A"
    expect staged.text_at("documents.0.period") == "2026-01"
    expect staged.json_at("documents.0.totals")
      == `[{"rate":7.00,"net":-40.00,"tax":-2.80},{"rate":19.00,"net":40.00,"tax":7.60}]`
    expect staged.json_at("documents.0.total") == "4.80"
    expect send_tariff(chief, 7).text_at("error") == "run_open"

    accepted = accept_run(chief, path)
    expect documents_in(accepted, ["number"]) == ["SI-000001"]
      and accepted.json_at("run.periods.0.tax") == "4.80"
    expect accepted.text_at("run.periods.0.period") == "2027-03"
    invoice = chief.get("/invoices/A")
    expect invoice.json_at("balance") == `[{"rate":7.00,"net":60.00,"tax":4.20}]`
    expect invoice.json_at("to_correct") == "[]"
    expect chief.get(stage_empty(chief)).text_at("status") == "nothing_to_correct"
  })
}

test "an empty run covers invoices that no upload has, but leaves their rounding alone" {
  cups = line_of("cups")
  with_invoices([sale("B", [cups]), sale("C", [cups])], chief => {
    _ = send_return(chief, "B", "R1", [goods(4)], totals: [at_rate(7, -40, -2.80)])
    rounded = at_rate(19, -40, -7.61)
    expect send_return(chief, "C", "R1", [goods(4)], totals: [rounded]).status() == 201
    expect chief.get(stage(chief, 7)).text_at("status") == "nothing_to_correct"

    path = stage_empty(chief)
    staged = chief.get("{path}/documents")
    expect staged.int_at("documents.size") == 1 and staged.text_at("documents.0.invoice") == "B"
    expect staged.text_at("documents.0.kind") == "credit_note"
    expect staged.json_at("documents.0.totals")
      == `[{"rate":7.00,"net":40.00,"tax":2.80},{"rate":19.00,"net":-40.00,"tax":-7.60}]`
    expect staged.json_at("documents.0.total") == "-4.80"

    expect send_return(chief, "B", "R2", [goods(1)]).status() == 201
    expect chief.get(path).text_at("status") == "stale"
  })
}

test "a long invoice doesn't pass off a return at the wrong rate as rounding" {
  (food, cups) = (line_of("tea", rate: 7), line_of("cups"))
  lines = List.filled(500, food) + List.filled(500, cups)
  with_invoices([sale("A", lines)], chief => {
    printed = at_rate(19, -10, -1.90)
    expect send_return(chief, "A", "R1", [goods(1)], totals: [printed]).status() == 201

    path = stage(chief, 7)
    expect chief.get(path).text_at("status") == "staged"
    expect accept_run(chief, path).json_at("documents.0.total") == "1.20"
  })
}

test "goods that come back just as the run is accepted are credited once" {
  with_invoices(three_sales, chief => {
    path = stage(chief, 7)
    (accepted, returned) = simulate(only: [], () => {
      tasks.all(
        () => accept_run(chief, path),
        () => send_return(chief, "A", "R1", [goods(10)], at_current_rates: true),
      )
    })

    expect returned.json_at("totals.0.tax")
      == if accepted.status() == 200 { "-7.00" } else { "-19.00" }
    expect chief.get("/invoices/A").json_at("balance") == "[]"
  })
}

test "a return that states no rate as the run is accepted is at the invoice's, or is refused" {
  with_invoices(three_sales, chief => {
    path = stage(chief, 7)
    (accepted, returned) = simulate(only: [], () => {
      tasks.all(() => accept_run(chief, path), () => send_return(chief, "A", "R1", [goods(10)]))
    })

    if accepted.status() == 200 {
      expect returned.status() == 400 and returned.text_at("field") == "totals"
    } else {
      expect returned.json_at("totals.0.tax") == "-19.00"
    }
  })
}

test "when two people upload at once, only one run starts" {
  with_invoices(three_sales, chief => {
    statuses = simulate(
      only: [],
      () => tasks.map_index(2, i => send_tariff(chief, Hundredths(7 + i)).status()),
    )
    expect statuses.has(202) and statuses.has(409)
  })
}

test "a run that's accepted and discarded at once ends in just one of those ways" {
  with_invoices(three_sales, chief => {
    path = stage(chief, 7)
    (accepted, discarded) = simulate(only: [], () => {
      tasks.all(
        () => accept_run(chief, path).status(),
        () => chief.post("{path}/discard", "").status(),
      )
    })

    expect (accepted, discarded) is (200, 409) | (409, 204)
    expect chief.get("/documents/CN-000001").status() == if accepted == 200 { 200 } else { 404 }
  })
}

// `simulate` tries a crash, a power loss, a full disk and a failed sync at each write in turn.
test "whatever fails while a run is calculated, each invoice gets one document" {
  with_invoices(three_sales, chief => {
    uploader = chief.with_header("idempotency-key", "upload")
    simulate(() => {
      _ = send_tariff(uploader, 7)
      wait(10ms)
    })

    accepted = accept_run(chief, calculated(chief, send_tariff(uploader, 7)))
    expect documents_in(accepted, ["number"]) == ["CN-000001", "SI-000001", "CN-000002"]
    expect accepted.json_at("run.unmatched") == "[]"
  })
}

test "whatever fails while a run is accepted, all of it is issued or none, and only once" {
  with_invoices(three_sales, chief => {
    path = stage(chief, 7)
    replies = simulate(() => tasks.map_index(2, _ => accept_run(chief, path)))

    expected: List<Text> = ["CN-000001", "SI-000001", "CN-000002"]
    issued = expected.count(number => chief.get("/documents/{number}").status() == 200)
    expect issued == 3 or (issued == 0 and not replies.any(reply => reply.end is :status(200)))
    expect documents_in(accept_run(chief, path), ["number"]) == expected
    expect chief.get(stage(chief, 7)).text_at("status") == "nothing_to_correct"
  })
}

test "the latest correction still decides the rate after the clock is set back" {
  with_invoices(three_sales, chief => {
    _ = accept_run(chief, stage(chief, 7))
    kill()
    move_clock(-2h)
    scenarios.start([])
    _ = accept_run(chief, stage(chief, 5))
    expect chief.get("/invoices/A").json_at("lines.0.current_rate") == "5.00"
    expect chief.get(stage(chief, 5)).text_at("status") == "nothing_to_correct"
  })
}
