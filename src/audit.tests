import server/scenarios { TestClient }
import ./replies { months }
import ./requests { accept_run, goods, sale, send_return }
import ./scenes { apr, jan, jan_undone, sell_with_return, stage, with_chief, with_invoices }

with scenarios

test "a period lists its accepted parts, with their documents" {
  with_chief(chief => {
    sell_with_return(chief)
    path = stage(chief, 7)
    expect chief.get("/adjustments/2026-01").body == `{"parts":[],"next":null}`

    _ = accept_run(chief, path)
    april = chief.get("/adjustments/2026-04")
    expect months(april, "parts") == ["2026-04 {apr}"] and not april.contains("declaration")
    expect april.text_at("parts.0.invoice") == "A"
      and "/runs/{april.text_at("parts.0.run")}" == path
    expect april.text_at("parts.0.document") == "CN-000001"
    expect chief.get("/adjustments/2026-Q2").body == april.body
    expect chief.get("/adjustments/2025-12").body == `{"parts":[],"next":null}`

    for period in ["2026-13", "2026-Q5", "2026-q1", "2026", "2026%2F01"] {
      refused = chief.get("/adjustments/{period}")
      expect refused.status() == 400 and refused.text_at("field") == "period"
    }
  })
}

test "a quarter lists parts that cancel out, and that have no document" {
  with_invoices([sale("C"), sale("D")], chief => {
    _ = send_return(chief, "C", "R1", [goods(10)], "2026-01-31")
    _ = send_return(chief, "D", "R1", [goods(10)], "2026-02-01")
    _ = accept_run(chief, stage(chief, 7))

    listed = chief.get("/adjustments/2026-Q1")
    expect months(listed, "parts") == ["2026-01 {jan}", "2026-02 {jan_undone}"]
    expect listed.text_at("parts.0.invoice") == "D" and listed.text_at("parts.1.invoice") == "D"
    expect not listed.contains("document")
  })
}

// The month, the invoice and the document of each part, through all of the pages.
fn walk(client: TestClient, period: Str, limit: Int, first_cursor: Str = "") -> List<Text> {
  var found = List<Text>(), cursor: Text = first_cursor
  loop {
    reply = client.get("/adjustments/{period}?limit={limit}&from={cursor}")
    size = reply.int_at("parts.size")
    for at in 0..size {
      fields = ["period", "invoice", "document"].map(name => reply.text_at("parts.{at}.{name}"))
      found.push(fields.join(" "))
    }

    expect 1 <= size <= limit
    if reply.json_at("next") == "null" { return found }
    expect size == limit
    cursor = reply.text_at("next")
  }
}

test "the pages go by month, by run and by invoice, and have each part once" {
  with_invoices([sale("é"), sale("a.&+"), sale("Z"), sale("B", date: "2026-03-15")], chief => {
    _ = send_return(chief, "Z", "R1", [goods(4)], "2026-03-01")
    _ = accept_run(chief, stage(chief, 7))
    _ = accept_run(chief, stage(chief, 10))
    _ = stage(chief, 5)
    expected: List<Text> = [
      "2026-01 Z CN-000002",
      "2026-01 a.&+ CN-000003",
      "2026-01 é CN-000004",
      "2026-01 Z SI-000002",
      "2026-01 a.&+ SI-000003",
      "2026-01 é SI-000004",
      "2026-03 B CN-000001",
      "2026-03 Z CN-000002",
      "2026-03 B SI-000001",
      "2026-03 Z SI-000002",
    ]

    for limit in 1..=11 { expect walk(chief, "2026-Q1", limit) == expected }

    of_march = chief.get("/adjustments/2026-03?limit=1").text_at("next")
    for cursor in ["nonsense", "2026-01.z.f", "2026-01.z.ff", of_march] {
      expect walk(chief, "2026-01", 100, cursor) == expected[..6]
    }
  })
}
