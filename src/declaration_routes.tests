import tasks
import server/scenarios { TestClient, kill, start }
import ./replies { amounts, documents_in, months }
import ./requests {
  Hundredths, SentTotal, accept_run, at_rate, declare, goods, line_of, sale, send_invoices,
  send_return,
}
import ./scenes {
  apr, first_open_totals, hire, jan, jan_totals, jan_undone, log_in, nothing, sell_with_return,
  stage, stage_tea_and_cups, standings, with_chief, with_invoices,
}

with scenarios

const apr_totals: List<SentTotal> = [at_rate(7, -40, -2.80), at_rate(19, 40, 7.60)]

// What moving January's tea from 7% to 10% adds.
const raise_totals: List<SentTotal> = [at_rate(7, -100, -7), at_rate(10, 100, 10)]
const raise = "7%: -100.00 -7.00; 10%: 100.00 10.00 = 3.00"

// `jan` and `apr` are open.
fn with_open_months(scene: fn(TestClient)) {
  with_chief(chief => {
    sell_with_return(chief)
    _ = accept_run(chief, stage(chief, 7))
    scene(chief)
  })
}

fn refusal(reply: scenarios.Reply) -> Text { "{reply.status()} {reply.text_at("error")}" }

test "the chief declares a month's open totals, once" {
  with_open_months(chief => {
    _ = hire(chief, "ann")
    ann = log_in("ann")
    expect declare(ann, "D1", "2026-01", jan_totals).status() == 403
    wrong: List<List<SentTotal>> = [
      [at_rate(7, 100, 7), at_rate(19, -100, -19.01)],
      [at_rate(7, 0, -12)],
      [],
    ]
    for totals in wrong {
      expect refusal(declare(chief, "D1", "2026-01", totals)) == "409 totals_differ"
    }

    reversed: List<SentTotal> = [at_rate(19, -100, -19), at_rate(7, 100, 7)]
    first = declare(chief, "D1", "2026-01", reversed)
    expect first.status() == 201 and amounts(first, "") == jan
    expect first.text_at("reference") == "D1" and first.text_at("period") == "2026-01"
    expect first.text_at("declared.by") == ann.get("/accountants").text_at("accountants.0.id")
    expect first.is_time_near("declared.at", 0s)
    expect standings(ann) == [("2026-01", jan, nothing), ("2026-04", nothing, apr)]

    expect refusal(declare(chief, "D2", "2026-01", jan_totals)) == "409 nothing_open"
    for (period, totals) in [("2026-04", apr_totals), ("2026-Q1", jan_totals), ("2026-01", [])] {
      expect refusal(declare(chief, "D1", period, totals)) == "409 number_taken"
    }

    kill()
    start([])
    expect ann.get("/declarations").body == `{"declarations":[` + first.body + `],"next":null}`
    expect declare(chief, "D1", "2026-01", jan_totals).body == first.body
  })
}

test "a later run adds open parts to a month that was declared, and a quarter can declare them" {
  with_open_months(chief => {
    path = stage(chief, 10)
    expect declare(chief, "D1", "2026-01", jan_totals).status() == 201
    expect accept_run(chief, path).status() == 200
    expect declare(chief, "D1", "2026-01", jan_totals).status() == 200
    april = "10%: -40.00 -4.00; 19%: 40.00 7.60 = 3.60"
    expect standings(chief) == [("2026-01", jan, raise), ("2026-04", nothing, april)]

    expect declare(chief, "D2", "2026-Q1", raise_totals).status() == 201
    january = "10%: 100.00 10.00; 19%: -100.00 -19.00 = -9.00"
    expect standings(chief) == [("2026-01", january, nothing), ("2026-04", nothing, april)]

    first = chief.get("/adjustments/2026-01?limit=1")
    expect first.text_at("parts.0.document") == "CN-000001"
    expect first.text_at("parts.0.declaration") == "D1"
    second = chief.get("/adjustments/2026-01?limit=1&from={first.text_at("next")}")
    expect second.text_at("parts.0.document") == "SI-000001"
    expect second.text_at("parts.0.declaration") == "D2" and second.json_at("next") == "null"
  })
}

test "declarations are listed from the latest to the earliest, whatever their references" {
  with_open_months(chief => {
    _ = declare(chief, "B", "2026-Q2", apr_totals)
    _ = declare(chief, "C", "2026-01", jan_totals)
    _ = accept_run(chief, stage(chief, 10))
    _ = declare(chief, "A", "2026-01", raise_totals)

    first = chief.get("/declarations?limit=2")
    expect first.text_at("declarations.0.reference") == "A"
    expect first.text_at("declarations.1.reference") == "C"
    second = chief.get("/declarations?limit=2&from={first.text_at("next")}")
    expect second.text_at("declarations.0.period") == "2026-Q2" and second.json_at("next") == "null"
  })
}

test "a staged run has nothing open, and of two declarations at once only one is recorded" {
  with_chief(chief => {
    sell_with_return(chief)
    path = stage(chief, 7)
    expect refusal(declare(chief, "D1", "2026-01", jan_totals)) == "409 nothing_open"
    expect accept_run(chief, path).status() == 200

    periods = ["2026-01", each("2026-01", "2026-Q1")]
    replies = simulate(only: [], () => {
      tasks.map_index(2, i => declare(chief, "D{i}", periods[i], jan_totals))
    })

    expect replies.filter(reply => reply.status() != 201).map(reply => refusal(reply))
      == ["409 nothing_open"]
    expect chief.get("/declarations").int_at("declarations.size") == 1
  })
}

test "a declaration that's sent as a run is accepted doesn't take in that run's parts" {
  with_open_months(chief => {
    path = stage(chief, 10)
    (accepted, declared) = simulate(only: [], () => {
      tasks.all(() => accept_run(chief, path), () => declare(chief, "D1", "2026-01", jan_totals))
    })

    expect accepted.status() == 200
    if declared.status() == 201 {
      expect standings(chief)[0] == ("2026-01", jan, raise)
    } else {
      expect refusal(declared) == "409 totals_differ" and standings(chief)[0].1 == nothing
    }
  })
}

test "whatever fails, a declaration that's tried again is recorded once" {
  with_open_months(chief => {
    first = simulate(() => declare(chief, "D1", "2026-01", jan_totals))
    status = declare(chief, "D1", "2026-01", jan_totals).status()
    expect status == 200 or (status == 201 and first.end is not :status(201))
    expect standings(chief) == [("2026-01", jan, nothing), ("2026-04", nothing, apr)]
  })
}

test "a quarter whose months cancel out has nothing open, though each month has" {
  with_invoices([sale("D")], chief => {
    _ = send_return(chief, "D", "R1", [goods(10)], "2026-02-01")
    _ = accept_run(chief, stage(chief, 7))
    for totals in [[], jan_totals] {
      expect refusal(declare(chief, "D1", "2026-Q1", totals)) == "409 nothing_open"
    }

    expect declare(chief, "D1", "2026-01", jan_totals).status() == 201
    expect standings(chief, "?by=quarter") == [("2026-Q1", jan, jan_undone)]
  })
}

test "a month's parts that cancel out stay open, and go into its next declaration" {
  with_invoices([sale("A"), sale("B", [line_of("cups", rate: 7)])], chief => {
    accepted = accept_run(chief, stage_tea_and_cups(chief, 7, 19))
    expect documents_in(accepted, ["number", "total"]) == ["CN-000001 -12.00", "SI-000001 12.00"]
    expect months(accepted, "run.periods") == ["2026-01 {nothing}"]
    expect standings(chief).is_empty()
    expect months(chief.get("/adjustments/2026-01"), "parts")
      == ["2026-01 {jan}", "2026-01 {jan_undone}"]
    expect refusal(declare(chief, "D1", "2026-01", [])) == "409 nothing_open"

    _ = send_invoices(chief, [sale("C")])
    _ = accept_run(chief, stage(chief, 7))
    expect declare(chief, "D1", "2026-01", jan_totals).status() == 201
    listed = chief.get("/adjustments/2026-01")
    expect listed.int_at("parts.size") == 3
    for at, number in ["A", "B", "C"] {
      expect listed.text_at("parts.{at}.invoice") == number
      expect listed.text_at("parts.{at}.declaration") == "D1"
    }
  })
}

test "a declaration's rows are added up by rate, and those that come to nothing are left out" {
  with_invoices([sale("A")], chief => {
    _ = accept_run(chief, stage(chief, 7))
    rows = [at_rate(19, -100, -19), at_rate(7, 60, 4.20), at_rate(5, 0, 0), at_rate(7, 40, 2.80)]
    first = declare(chief, "D1", "2026-01", rows)
    expect first.status() == 201 and amounts(first, "") == jan

    again = declare(chief, "D1", "2026-01", jan_totals)
    expect again.status() == 200 and again.body == first.body
  })
}

test "a bad declaration is refused, and the reply names the field" {
  with_open_months(chief => {
    for period in ["2026-13", "2026-Q5", "2026-q1", "2026"] {
      refused = declare(chief, "D1", period, jan_totals)
      expect refused.status() == 400 and refused.text_at("field") == "period"
    }

    for reference in ["", " D1", "D".repeat(65)] {
      refused = declare(chief, reference, "2026-01", jan_totals)
      expect refused.status() == 400 and refused.text_at("field") == "reference"
    }

    huge = at_rate(7, 90_000_000_000_000_000, 0)
    expect refusal(declare(chief, "D1", "2026-01", [huge])) == "409 totals_differ"
    refused = declare(chief, "D1", "2026-01", [huge, huge])
    expect refused.status() == 400 and refused.text_at("field") == "totals"
  })
}

test "a period can be declared with more rates and larger amounts than a document may have" {
  dearest = line_of("tea", amount: 1_000_000_000)
  with_invoices(List.filled_by(3, i => sale("{i}", [dearest])), chief => {
    for whole in 20..40 {
      lines = List.filled_by(100, i => line_of("tea", rate: Hundredths.units(100 * whole + i)))
      _ = send_invoices(chief, [sale("{whole}", lines)])
    }

    _ = accept_run(chief, stage(chief, 7))
    open = first_open_totals(chief)
    expect open.size == 2_002
    expect declare(chief, "D1", "2026-01", open).status() == 201
  })
}
