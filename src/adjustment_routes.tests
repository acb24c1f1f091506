import server/scenarios { kill, start }
import ./replies { months }
import ./requests { accept_run, at_rate, goods, line_of, sale, send_return }
import ./scenes {
  apr, jan, jan_undone, nothing, sell_with_return, stage, standings, with_chief, with_invoices,
}

with scenarios

test "a run's parts are open once it's accepted, by month and by quarter" {
  with_chief(chief => {
    sell_with_return(chief)
    _ = chief.post("{stage(chief, 5)}/discard", "")
    path = stage(chief, 7)
    expect chief.get("/adjustments").body == `{"periods":[]}`

    for _ in 0..2 { _ = accept_run(chief, path) }
    kill()
    start([])
    expect standings(chief) == [("2026-01", nothing, jan), ("2026-04", nothing, apr)]
    expect standings(chief, "?by=month") == standings(chief)
    expect standings(chief, "?by=quarter") == [("2026-Q1", nothing, jan), ("2026-Q2", nothing, apr)]
    expect chief.get("/adjustments").json_at("periods.0.declared") == `{"totals":[],"tax":0.00}`

    refused = chief.get("/adjustments?by=year")
    expect refused.status() == 400 and refused.text_at("field") == "by"
  })
}

test "a quarter adds up its months, whatever order their returns were recorded in" {
  three = line_of("tea", quantity: 3, amount: 10)
  with_invoices([sale("B", [three])], chief => {
    expect send_return(chief, "B", "R1", [goods(1)], "2026-03-10").json_at("totals.0.net")
      == "-3.33"
    expect send_return(chief, "B", "R2", [goods(1)], "2026-02-10").json_at("totals.0.net")
      == "-3.34"

    accepted = accept_run(chief, stage(chief, 7))
    expect accepted.json_at("documents.0.total") == "-0.40"
    expect months(accepted, "documents.0.parts") == [
      "2026-01 7%: 10.00 0.70; 19%: -10.00 -1.90 = -1.20",
      "2026-02 7%: -3.33 -0.23; 19%: 3.34 0.64 = 0.41",
      "2026-03 7%: -3.34 -0.24; 19%: 3.33 0.63 = 0.39",
    ]
    expect standings(chief, "?by=quarter")
      == [("2026-Q1", nothing, "7%: 3.33 0.23; 19%: -3.33 -0.63 = -0.40")]
  })
}

test "a correction with no document still has parts, which may cancel in a quarter" {
  with_invoices([sale("C"), sale("D")], chief => {
    _ = send_return(chief, "C", "R1", [goods(10)], "2026-01-31")
    _ = send_return(chief, "D", "R1", [goods(10)], "2026-02-01")

    path = stage(chief, 7)
    expect chief.get(path).text_at("status") == "staged"
    expect chief.get("{path}/documents").int_at("documents.size") == 0
    expect months(chief.get(path), "periods") == ["2026-01 {jan}", "2026-02 {jan_undone}"]

    _ = accept_run(chief, path)
    expect standings(chief) == [("2026-01", nothing, jan), ("2026-02", nothing, jan_undone)]
    expect standings(chief, "?by=quarter").is_empty()
  })
}

test "a return changes no period until a run has split its invoice" {
  with_invoices([sale("E")], chief => {
    _ = accept_run(chief, stage(chief, 7))
    printed = at_rate(19, -40, -7.60)
    expect send_return(chief, "E", "R1", [goods(4)], "2026-04-03", totals: [printed]).status()
      == 201
    expect standings(chief) == [("2026-01", nothing, jan)]

    _ = accept_run(chief, scenes.stage_empty(chief))
    expect standings(chief) == [("2026-01", nothing, jan), ("2026-04", nothing, apr)]
  })
}
