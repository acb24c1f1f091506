import server/scenarios { TestClient, anonymous, kill, start }
import ./scenes {
  hire, invoice_json, log_in, send_invoices, send_name, stage_empty, tea, with_server,
}

with scenarios

fn tea_for(customer: Str, number: Str) -> Text {
  invoice_json(number, "2026-01-15", [tea]).replace("Café Rosa", customer)
}

fn with_invoices(numbers: [Str], scene: fn(TestClient)) {
  with_server(() => {
    chief = log_in("chief")
    expect send_invoices(chief, numbers.map(number => tea_for("Cafe Rosa", number))).status() == 200
    scene(chief)
  })
}

// The page's `customer` and `imported_customer`.
fn names_on(client: TestClient, number: Str) -> (Text, Text?) {
  page = client.get("/invoices/{number}")
  if not page.contains("imported_customer") { return (page.text_at("customer"), none) }
  (page.text_at("customer"), page.text_at("imported_customer"))
}

test "any accountant changes one invoice's name, and that leaves nothing to correct" {
  with_invoices(["A", "B"], chief => {
    _ = hire(chief, "ann")
    reply = send_name(log_in("ann"), "A", "Rosa GmbH")
    expect reply.status() == 200 and reply.body == `{"number":"A","customer":"Rosa GmbH"}`
    expect names_on(chief, "A") == ("Rosa GmbH", some("Cafe Rosa"))
    expect names_on(chief, "B") == ("Cafe Rosa", none)

    (a, b) = (chief.get("/invoices/A"), chief.get("/invoices/B"))
    expect a.json_at("balance") == `[{"rate":19.00,"net":100.00,"tax":19.00}]`
    expect chief.get(stage_empty(chief)).text_at("status") == "nothing_to_correct"

    kill()
    start([])
    expect chief.get("/invoices/A").body == a.body and chief.get("/invoices/B").body == b.body
  })
}

test "a bad name, a stranger and an unknown invoice are refused" {
  with_invoices(["A"], chief => {
    for reply in [
      send_name(chief, "A", ""),
      send_name(chief, "A", "é".repeat(200) + "x"),
      chief.put("/invoices/A/customer", `{}`),
    ] {
      expect reply.status() == 400 and reply.text_at("field") == "customer"
    }

    expect send_name(anonymous(), "A", "Rosa GmbH").status() == 401
    expect send_name(chief, "Z", "Rosa GmbH").status() == 404
    expect names_on(chief, "A") == ("Cafe Rosa", none)
    expect send_name(chief, "A", "é".repeat(200)).status() == 200
  })
}

test "a number with slashes names just its own invoice" {
  with_invoices(["26/7", "26/7/customer"], chief => {
    expect send_name(chief, "26%2F7", "Rosa GmbH").text_at("number") == "26/7"
    expect names_on(chief, "26%2F7%2Fcustomer") == ("Cafe Rosa", none)

    expect send_name(chief, "26%2F7%2Fcustomer", "Rosa AG").text_at("number") == "26/7/customer"
    expect names_on(chief, "26%2F7") == ("Rosa GmbH", some("Cafe Rosa"))
    expect names_on(chief, "26%2F7%2Fcustomer") == ("Rosa AG", some("Cafe Rosa"))
  })
}

test "an invoice that's sent again may have its imported name or its current one, and no other" {
  with_invoices(["A"], chief => {
    for name in ["Rosa GmbH", "Rosa AG"] { _ = send_name(chief, "A", name) }
    for name in ["Cafe Rosa", "Rosa AG"] {
      reply = send_invoices(chief, [tea_for(name, "A")])
      expect reply.status() == 200 and reply.body == `{"added":0,"already_known":1}`
      expect names_on(chief, "A") == ("Rosa AG", some("Cafe Rosa"))
    }

    for other in [tea_for("Rosa GmbH", "A"), tea_for("Rosa AG", "A").replace("100", "101")] {
      reply = send_invoices(chief, [other])
      expect reply.status() == 409 and reply.text_at("error") == "number_taken"
      expect names_on(chief, "A") == ("Rosa AG", some("Cafe Rosa"))
    }

    _ = send_name(chief, "A", "Cafe Rosa")
    expect names_on(chief, "A") == ("Cafe Rosa", none)
    expect send_invoices(chief, [tea_for("Rosa AG", "A")]).status() == 409
  })
}
