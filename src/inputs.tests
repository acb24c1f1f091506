import server/scenarios
import ./scenes { with_chief }

with scenarios

// requests.tests gives every number all of its decimal places, and escapes only what it has to.
test "a request may have whole numbers, a negative zero and escaped characters" {
  with_chief(chief => {
    batch = """
      \{"invoices": [\{"number": "A", "customer": "Caf\\u00e9\\u00a0Rosa", "date": "2026-01-15",
        "lines": [\{"product": "tea", "quantity": 10, "amount": 100, "rate": 0}],
        "discount": 40, "freight": 20, "totals": [\{"rate": 0, "net": 80, "tax": 0}]}]}
      """
    expect chief.post("/invoices", batch).status() == 200

    credit = """
      \{"number": "R1", "date": "2026-02-01", "lines": [\{"line": 1, "quantity": 5}],
        "totals": [\{"rate": 0, "net": -30, "tax": -0.00}]}
      """
    expect chief.post("/invoices/A/returns", credit).status() == 201

    page = chief.get("/invoices/A")
    expect page.text_at("customer") == "Café\u{a0}Rosa"
    expect page.json_at("balance") == `[{"rate":0.00,"net":50.00,"tax":0.00}]`
  })
}
