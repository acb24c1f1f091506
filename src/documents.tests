import server/scenarios
import ./replies { documents_in, months, totals_at }
import ./requests { SentInvoice, accept_run, at_rate, goods, line_of, sale, send_return, tea }
import ./scenes {
  apr, jan, jan_undone, sell_with_return, stage, stage_empty, stage_tea_and_cups, with_chief,
  with_invoices,
}

with scenarios

test "a staged credit note shows the goods that the customer kept" {
  cups = line_of("cups", quantity: 4, amount: 300)
  with_invoices([sale("A", [tea, cups], discount: 40, freight: 20)], chief => {
    _ = send_return(chief, "A", "R1", [goods(4)])

    // The tea is 100.00, less 10.00 of discount, less 36.00 returned, plus 5.00 of freight.
    page = chief.get("{stage(chief, 7)}/documents")
    expect page.text_at("documents.0.kind") == "credit_note"
    expect page.json_at("documents.0.lines")
      == `[{"line":1,"product":"tea","quantity":6.000,"net":59.00,"old_rate":19.00,"new_rate":7.00}]`
    expect page.json_at("documents.0.totals")
      == `[{"rate":7.00,"net":59.00,"tax":4.13},{"rate":19.00,"net":-59.00,"tax":-11.21}]`
    expect page.json_at("documents.0.total") == "-7.08"
  })
}

test "the summary has each month that has a part, and the pages have each document" {
  sales: List<SentInvoice> = [
    sale("A", date: "2026-02-01"),
    sale("B", date: "2026-03-01"),
    sale("C", date: "2026-01-31"),
    sale("D", [line_of("tea", rate: 0)], date: "2026-02-28"),
  ]

  with_invoices(sales, chief => {
    _ = send_return(chief, "B", "R1", [goods(10)])
    path = stage(chief, 7)
    run = chief.get(path)
    expect run.int_at("periods.size") == 4
    expect run.text_at("periods.0.period") == "2026-01" and run.json_at("periods.0.tax") == "-12.00"
    expect run.text_at("periods.1.period") == "2026-02" and run.json_at("periods.1.tax") == "-5.00"
    expect run.json_at("periods.1.totals.1") == `{"rate":7.00,"net":200.00,"tax":14.00}`
    expect months(run, "periods")[2..] == ["2026-03 {jan}", "2027-03 {jan_undone}"]

    first = chief.get("{path}/documents?limit=2")
    expect first.text_at("documents.0.invoice") == "A"
      and first.text_at("documents.1.invoice") == "C"
    second = chief.get("{path}/documents?limit=2&from={first.text_at("next")}")
    expect second.text_at("documents.0.kind") == "supplementary_invoice"
    expect second.int_at("documents.size") == 1 and second.json_at("next") == "null"
  })
}

test "an issued document is found by its number and its invoice, and never changes" {
  with_invoices([sale("A")], chief => {
    path = stage(chief, 7)
    expect chief.get("/documents/CN-000001").status() == 404
    expect chief.get("/invoices/A").int_at("corrections.size") == 0

    issued = accept_run(chief, path).json_at("documents.0")
    _ = send_return(chief, "A", "R1", [goods(4)], at_current_rates: true)
    _ = accept_run(chief, stage(chief, 21))
    expect chief.get("/documents/CN-000001").body == issued

    invoice = chief.get("/invoices/A")
    expect invoice.json_at("corrections.0") == issued
    expect invoice.text_at("corrections.1.number") == "SI-000001"
    expect invoice.json_at("lines.0")
      == `{"product":"tea","quantity":10.000,"amount":100.00,"rate":19.00,"current_rate":21.00,"returned":4.000}`
  })
}

test "a document and its run have a return's part in the return's month" {
  with_chief(chief => {
    sell_with_return(chief)
    path = stage(chief, 7)
    page = chief.get("{path}/documents")
    expect page.int_at("documents.size") == 1 and page.text_at("documents.0.kind") == "credit_note"
    expect page.text_at("documents.0.period") == "2026-01"
    expect page.json_at("documents.0.total") == "-7.20"
    expect months(page, "documents.0.parts") == ["2026-01 {jan}", "2026-04 {apr}"]
    expect chief.get(path).json_at("periods") == page.json_at("documents.0.parts")

    _ = accept_run(chief, path)
    second = accept_run(chief, stage(chief, 10))
    expect second.text_at("documents.0.number") == "SI-000001"
    expect second.json_at("documents.0.total") == "1.80"
    expect months(second, "documents.0.parts") == [
      "2026-01 7%: -100.00 -7.00; 10%: 100.00 10.00 = 3.00",
      "2026-04 7%: 40.00 2.80; 10%: -40.00 -4.00 = -1.20",
    ]
  })
}

test "a return that's recorded after a correction gets its part from the next one" {
  with_invoices([sale("E")], chief => {
    issued = accept_run(chief, stage(chief, 7))
    printed = at_rate(19, -40, -7.60)
    expect send_return(chief, "E", "R1", [goods(4)], "2026-04-03", totals: [printed]).status()
      == 201

    second = accept_run(chief, stage_empty(chief))
    expect second.text_at("documents.0.kind") == "supplementary_invoice"
    expect second.text_at("documents.0.period") == "2026-01"
    expect second.json_at("documents.0.total") == "4.80"
    expect months(second, "documents.0.parts") == ["2026-04 {apr}"]

    first = chief.get("/documents/CN-000001")
    expect first.body == issued.json_at("documents.0")
    expect months(first, "parts") == ["2026-01 {jan}"]
  })
}

test "a correction that only moves amounts between rates is a supplementary invoice for nothing" {
  with_invoices([sale("A", [tea, line_of("cups", rate: 0)])], chief => {
    accepted = accept_run(chief, stage_tea_and_cups(chief, 7, 12))
    expect documents_in(accepted, ["number", "kind", "total"])
      == ["SI-000001 supplementary_invoice 0.00"]
    expect totals_at(accepted, "documents.0.totals")
      == "0%: -100.00 0.00; 7%: 100.00 7.00; 12%: 100.00 12.00; 19%: -100.00 -19.00"
  })
}
