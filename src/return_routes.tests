import tasks
import server/scenarios { TestClient }
import ./replies { totals_at }
import ./requests {
  Hundredths, SentGoods, SentTotal, accept_run, at_rate, goods, line_of, sale, send_return, tea,
}
import ./scenes { stage, with_invoices }

with scenarios

test "a return that's sent again is credited once" {
  with_invoices([sale("A")], chief => {
    first = send_return(chief, "A", "R1", [goods(4)])
    expect first.status() == 201
    expect first.json_at("totals") == `[{"rate":19.00,"net":-40.00,"tax":-7.60}]`

    again = send_return(chief, "A", "R1", [goods(4)])
    expect again.status() == 200 and again.body == first.body
    expect send_return(chief, "A", "R1", [goods(5)]).text_at("error") == "number_taken"

    invoice = chief.get("/invoices/A")
    expect invoice.int_at("returns.size") == 1
    expect invoice.json_at("balance") == `[{"rate":19.00,"net":60.00,"tax":11.40}]`
  })
}

test "an invisible character in a number doesn't make a second return" {
  with_invoices([sale("A")], chief => {
    expect send_return(chief, "A", "R1", [goods(4)], "2026-02-01").status() == 201
    for number in ["R1\u{a0}", "R\u{200b}1", "R\t1"] {
      refused = send_return(chief, "A", number, [goods(4)], "2026-02-01")
      expect refused.status() == 400 and refused.text_at("field") == "number"
    }

    expect chief.get("/invoices/A").json_at("balance") == `[{"rate":19.00,"net":60.00,"tax":11.40}]`
    expect send_return(chief, "A", "Rück 2", [goods(1)]).status() == 201
  })
}

test "when two people return the same goods at once, only one is credited" {
  with_invoices([sale("A")], chief => {
    statuses = simulate(only: [], () => {
      tasks.map_index(2, i => send_return(chief, "A", "R{i}", [goods(6)]).status())
    })

    expect statuses.has(201) and statuses.has(409)
  })
}

test "an impossible return is refused" {
  with_invoices([sale("A")], chief => {
    expect send_return(chief, "B", "R1", [goods(1)]).status() == 404
    expect send_return(chief, "A", "R1", [goods(11)]).text_at("error") == "over_returned"
    expect send_return(chief, "A", "R1", [goods(0)]).text_at("field") == "lines[0].quantity"
    no_such_line = send_return(chief, "A", "R1", [goods(1, line: 2)], "2026-02-01")
    expect no_such_line.status() == 400 and no_such_line.text_at("field") == "lines[0].line"
    for date in ["2026-01-14", "2027-03-02"] {
      expect send_return(chief, "A", "R1", [goods(1)], date).text_at("field") == "date"
    }

    expect chief.get("/invoices/A").int_at("returns.size") == 0
  })
}

test "a return keeps its printed totals, at any rate, if they fit the goods" {
  with_invoices([sale("A")], chief => {
    cases: List<(List<SentTotal>, Int)> = [
      ([at_rate(19, 40, 7.60)], 400),
      ([at_rate(19, -50, -9.50), at_rate(0, 10, 0)], 400),
      ([at_rate(19, -40.04, -7.61)], 400),
      ([at_rate(7, -40, -7.60)], 400),
      ([at_rate(7, -40.01, -2.80)], 201),
      ([at_rate(7, -40.01, -2.80)], 200),
      ([at_rate(7, -40, -2.80)], 409),
    ]

    for (totals, status) in cases {
      expect send_return(chief, "A", "R1", [goods(4)], totals: totals).status() == status
    }

    expect chief.get("/invoices/A").json_at("balance")
      == `[{"rate":7.00,"net":-40.01,"tax":-2.80},{"rate":19.00,"net":100.00,"tax":19.00}]`
  })
}

test "a return can't credit more tax by naming more rates" {
  with_invoices([sale("A")], chief => {
    for (extra_rates, status) in [(100, 400), (2, 400), (1, 201)] {
      var totals: List<SentTotal> = [at_rate(19, -40, -7.60)]
      for at in 0..extra_rates { totals.push(at_rate(Hundredths(at) + 0.5, 0, -0.03)) }
      expect send_return(chief, "A", "R1", [goods(4)], totals: totals).status() == status
    }
  })
}

test "a return can't give back more by naming one line in many entries" {
  salt = line_of("salt", quantity: 1_000, amount: 1_000)
  with_invoices([sale("E", [salt])], chief => {
    entries = List.filled(1_000, goods(0.001))
    for printed in [at_rate(19, -31, -5.89), at_rate(19, -1.04, -0.20), at_rate(19, -1, -0.23)] {
      refused = send_return(chief, "E", "R1", entries, totals: [printed])
      expect refused.status() == 400 and refused.text_at("field") == "totals"
    }

    reply = send_return(chief, "E", "R1", entries, totals: [at_rate(19, -1.03, -0.20)])
    expect reply.status() == 201 and reply.json_at("to_correct") == "[]"
  })
}

test "a return of goods whose rate was corrected has to say which rate it credited" {
  with_invoices([sale("A")], chief => {
    _ = accept_run(chief, stage(chief, 7))
    for flag in [none, some(false)] {
      refused = send_return(chief, "A", "R1", [goods(4)], at_current_rates: flag)
      expect refused.status() == 400 and refused.text_at("field") == "totals"
      expect ["totals", "at_current_rates"].all(way => refused.text_at("message").contains(way))
    }

    expect chief.get("/invoices/A").int_at("returns.size") == 0

    first = send_return(chief, "A", "R1", [goods(4)], at_current_rates: true)
    expect first.status() == 201 and first.json_at("to_correct") == "[]"
    expect first.json_at("totals") == `[{"rate":7.00,"net":-40.00,"tax":-2.80}]`

    for flag in [some(true), none] {
      again = send_return(chief, "A", "R1", [goods(4)], at_current_rates: flag)
      expect again.status() == 200 and again.body == first.body
    }

    expect chief.get("/invoices/A").int_at("returns.size") == 1
  })
}

test "the current rates can't be stated for a day before the correction, or along with totals" {
  with_invoices([sale("A")], chief => {
    _ = accept_run(chief, stage(chief, 7))
    early = send_return(chief, "A", "R1", [goods(4)], "2026-04-03", at_current_rates: true)
    expect early.status() == 400 and early.text_at("field") == "totals"

    printed = at_rate(7, -40, -2.80)
    both = send_return(chief, "A", "R1", [goods(4)], totals: [printed], at_current_rates: true)
    expect both.status() == 400 and both.text_at("field") == "at_current_rates"

    // Once it's stored, the field makes no difference.
    for (flag, status) in [(false, 201), (true, 200)] {
      reply = send_return(chief, "A", "R1", [goods(4)], totals: [printed], at_current_rates: flag)
      expect reply.status() == status
    }
  })
}

test "goods that still have their invoice's rate can come back without stating it" {
  cups = line_of("cups", quantity: 4, amount: 300)
  with_invoices([sale("D", [tea, cups])], chief => {
    _ = accept_run(chief, stage(chief, 7))

    a_cup = goods(1, line: 2)
    reply = send_return(chief, "D", "R1", [a_cup])
    expect reply.status() == 201
    expect reply.json_at("totals") == `[{"rate":19.00,"net":-75.00,"tax":-14.25}]`

    with_tea: List<SentGoods> = [a_cup, goods(1)]
    refused = send_return(chief, "D", "R2", with_tea)
    expect refused.status() == 400 and refused.text_at("field") == "totals"

    // The tea is put back at the rate that its invoice has.
    _ = accept_run(chief, stage(chief, 19))
    expect send_return(chief, "D", "R2", with_tea).status() == 201
  })
}

test "whatever fails, a return that's tried again is credited once" {
  with_invoices([sale("A")], chief => {
    first = simulate(() => send_return(chief, "A", "R1", [goods(4)]))
    status = send_return(chief, "A", "R1", [goods(4)]).status()
    expect status == 200 or (status == 201 and first.end is not :status(201))
    expect chief.get("/invoices/A").json_at("balance.0.net") == "60.00"
  })
}

test "the longest return fits, with a printed total for each line" {
  with_invoices([sale("A", List.filled(1_000, tea))], chief => {
    lines = List.filled_by(1_000, at => goods(10, line: at + 1))
    totals = List.filled(1_000, at_rate(19, -100, -19))
    expect send_return(chief, "A", "R1", lines, "2026-02-01", totals).status() == 201
    expect chief.get("/invoices/A").json_at("balance") == "[]"
  })
}

test "an invoice has at most 1,000 returns, and a repeat isn't one more" {
  set_time_limit(2m)
  with_invoices([sale("A"), sale("B", [line_of("tea", quantity: 2_000, amount: 2_000)])], chief => {
    for serial in 1..=1_000 {
      expect send_return(chief, "B", "R{serial}", [goods(1)], "2026-02-01").status() == 201
    }

    refused = send_return(chief, "B", "R1001", [goods(1)], "2026-02-01")
    expect refused.status() == 409 and refused.text_at("error") == "too_many_returns"
    expect send_return(chief, "B", "R1000", [goods(1)], "2026-02-01").status() == 200
    expect totals_at(chief.get("/invoices/B"), "balance") == "19%: 1000.00 190.00"

    // Another invoice has its own count, and its own numbers.
    expect send_return(chief, "A", "R1", [goods(1)], "2026-02-01").status() == 201
  })
}
