import server/scenarios { becomes_true, stored_rows }
import ./scenes {
  invoice_json, log_in, send_invoices, send_return, send_tariff, stage, tea, with_server,
}

with scenarios

test "a run stages a document for each invoice that it changes" {
  with_server(() => {
    chief = log_in("chief")
    _ = send_invoices(chief, [
      invoice_json("too much", "2026-01-15", [tea]),
      invoice_json("too little", "2026-01-15", [tea.replace("19", "0")]),
      invoice_json("right", "2026-01-15", [tea.replace("19", "7")]),
      invoice_json("too early", "2025-12-31", [tea]),
      invoice_json("other goods", "2026-01-15", [tea.replace("tea", "cups")]),
    ])

    run = chief.get(stage(chief, 7))
    expect run.text_at("status") == "staged"
    expect run.int_at("credit_notes") == 1 and run.int_at("supplementary_invoices") == 1
    expect send_tariff(chief, 7).text_at("error") == "run_open"
  })
}

test "a run that finds nothing doesn't hold up the next" {
  with_server(() => {
    chief = log_in("chief")
    _ = send_invoices(chief, [invoice_json("A", "2026-01-15", [tea])])
    expect chief.get(stage(chief, 19)).text_at("status") == "nothing_to_correct"
    expect chief.get(stage(chief, 7)).text_at("status") == "staged"

    listed = chief.get("/runs")
    expect listed.int_at("runs.size") == 2 and listed.text_at("runs.0.status") == "staged"
  })
}

test "a run of several batches misses no invoice" {
  with_server(() => {
    chief = log_in("chief")
    for batch in 0..3 {
      invoices = List.filled_by(700, i => invoice_json("{batch}-{i}", "2026-01-15", [tea]))
      expect send_invoices(chief, invoices).status() == 200
    }

    expect chief.get(stage(chief, 7)).int_at("credit_notes") == 2_100
  })
}

test "an upload with a class that has no rate starts no run" {
  with_server(() => {
    chief = log_in("chief")
    classifications = `"classifications":[{"product":"tea","class":"food","from":"2026-01-01"}]`
    refused = chief.post("/runs", `{"reason":"audit","rates":[],` + classifications + "}")
    expect refused.status() == 400 and refused.text_at("field") == "classifications[0].class"
    expect send_tariff(chief, 7).status() == 202
  })
}

test "an upload that has rates but no classifications, or leaves those out, starts no run" {
  with_server(() => {
    chief = log_in("chief")
    for lists in [
      `"classifications":[],"rates":[{"class":"food","from":"2020-01-01","rate":7}]`,
      `"rates":[]`,
    ] {
      refused = chief.post("/runs", `{"reason":"audit",` + lists + "}")
      expect refused.status() == 400 and refused.text_at("field") == "classifications"
    }

    expect chief.get("/runs").int_at("runs.size") == 0
  })
}

test "a space that a spreadsheet left on a product doesn't hide it from a run" {
  space = each(`\u00a0`, `\u202f`, `\u3000`)
  with_server(() => {
    chief = log_in("chief")
    _ = send_invoices(chief, [
      invoice_json("A", "2026-01-15", [tea.replace("tea", "tea{space}")]),
      invoice_json("B", "2026-01-15", [tea.replace("tea", "{space}tea")]),
    ])

    padded = `[{"product":"tea` + space + `","class":"food","from":"2026-01-01"}]`
    rates = `"rates":[{"class":"food","from":"2020-01-01","rate":7}]`
    refused = chief.post("/runs", `{"reason":"audit","classifications":` + "{padded},{rates}}")
    expect refused.status() == 400 and refused.text_at("field") == "classifications[0].product"
    expect chief.get(stage(chief, 7)).int_at("credit_notes") == 2
  })
}

test "a discarded run leaves nothing behind" {
  with_server(() => {
    chief = log_in("chief")
    _ = send_invoices(chief, [invoice_json("A", "2026-01-15", [tea])])
    path = stage(chief, 7)
    expect not stored_rows("items").is_empty()
    for _ in 0..2 { expect chief.post("{path}/discard", "").status() == 204 }

    run = chief.get(path)
    expect run.text_at("status") == "discarded" and run.int_at("credit_notes") == 0
    expect chief.get("{path}/documents").int_at("documents.size") == 0
    expect becomes_true(1m, () => stored_rows("items").is_empty())
    expect chief.get(stage(chief, 7)).int_at("credit_notes") == 1
  })
}

test "a return makes a run stale, but only if the run corrects its invoice" {
  with_server(() => {
    chief = log_in("chief")
    _ = send_invoices(chief, [
      invoice_json("A", "2026-01-15", [tea]),
      invoice_json("B", "2026-01-15", [tea.replace("tea", "cups")]),
    ])

    path = stage(chief, 7)
    _ = send_return(chief, "B", "R1", 4)
    expect chief.get(path).text_at("status") == "staged"
    _ = send_return(chief, "A", "R2", 4)
    expect chief.get(path).text_at("status") == "stale"
    expect chief.get(stage(chief, 7)).json_at("periods.0.tax") == "-7.20"
  })
}
