import server/scenarios { move_clock }
import ./requests { goods, sale, send_invoices, send_return }
import ./scenes { with_chief, with_invoices }

with scenarios

// requests.tests gives every number all of its decimal places, and escapes only what it has to.
test "a request may have whole numbers, a negative zero and escaped characters" {
  with_chief(chief => {
    batch = """
      \{"invoices": [\{"number": "A", "customer": "Caf\\u00e9\\u00a0Rosa", "date": "2026-01-15",
        "lines": [\{"product": "tea", "quantity": 10, "amount": 100, "rate": 0}],
        "discount": 40, "freight": 20, "totals": [\{"rate": 0, "net": 80, "tax": 0}]}]}
      """
    expect chief.post("/invoices", batch).status() == 200

    credit = """
      \{"number": "R1", "date": "2026-02-01", "lines": [\{"line": 1, "quantity": 5}],
        "totals": [\{"rate": 0, "net": -30, "tax": -0.00}]}
      """
    expect chief.post("/invoices/A/returns", credit).status() == 201

    page = chief.get("/invoices/A")
    expect page.text_at("customer") == "Café\u{a0}Rosa"
    expect page.json_at("balance") == `[{"rate":0.00,"net":50.00,"tax":0.00}]`
  })
}

test "a day isn't in the future once it has begun in the east of Europe" {
  with_invoices([sale("A")], chief => {
    move_clock(12h + 30m)  // It's now 21:30 UTC on 2027-03-01.
    expect send_invoices(chief, [sale("B", date: "2027-03-02")]).int_at("added") == 1
    expect send_return(chief, "A", "R1", [goods(1)], "2027-03-02").status() == 201

    invoice = send_invoices(chief, [sale("C", date: "2027-03-03")])
    expect invoice.status() == 400 and invoice.text_at("field") == "invoices[0].date"
    credit = send_return(chief, "A", "R2", [goods(1)], "2027-03-03")
    expect credit.status() == 400 and credit.text_at("field") == "date"
  })
}
