import tasks
import server/scenarios { TestClient }
import ./requests { line_of, sale, send_invoices, tea }
import ./scenes { accept_run, at_current_rates, log_in, send_return, stage, with_server }

with scenarios

fn with_invoice(scene: fn(TestClient)) {
  with_server(() => {
    chief = log_in("chief")
    expect send_invoices(chief, [sale("A")]).status() == 200
    scene(chief)
  })
}

test "a return that's sent again is credited once" {
  with_invoice(chief => {
    first = send_return(chief, "A", "R1", 4)
    expect first.status() == 201
    expect first.json_at("totals") == `[{"rate":19.00,"net":-40.00,"tax":-7.60}]`

    again = send_return(chief, "A", "R1", 4)
    expect again.status() == 200 and again.body == first.body
    expect send_return(chief, "A", "R1", 5).text_at("error") == "number_taken"

    invoice = chief.get("/invoices/A")
    expect invoice.int_at("returns.size") == 1
    expect invoice.json_at("balance") == `[{"rate":19.00,"net":60.00,"tax":11.40}]`
  })
}

test "an invisible character in a number doesn't make a second return" {
  with_invoice(chief => {
    expect send_return(chief, "A", "R1", 4, "2026-02-01").status() == 201
    for number in [`R1\u00a0`, `R\u200b1`, `R\t1`] {
      refused = send_return(chief, "A", number, 4, "2026-02-01")
      expect refused.status() == 400 and refused.text_at("field") == "number"
    }

    expect chief.get("/invoices/A").json_at("balance") == `[{"rate":19.00,"net":60.00,"tax":11.40}]`
    expect send_return(chief, "A", "Rück 2", 1).status() == 201
  })
}

test "when two people return the same goods at once, only one is credited" {
  with_invoice(chief => {
    statuses = simulate(only: [], () => {
      tasks.map_index(2, i => send_return(chief, "A", "R{i}", 6).status())
    })

    expect statuses.has(201) and statuses.has(409)
  })
}

test "an impossible return is refused" {
  with_invoice(chief => {
    expect send_return(chief, "B", "R1", 1).status() == 404
    expect send_return(chief, "A", "R1", 11).text_at("error") == "over_returned"
    expect send_return(chief, "A", "R1", 0).text_at("field") == "lines[0].quantity"
    for date in ["2026-01-14", "2027-03-02"] {
      expect send_return(chief, "A", "R1", 1, date).text_at("field") == "date"
    }

    expect chief.get("/invoices/A").int_at("returns.size") == 0
  })
}

test "a return keeps its printed totals, at any rate, if they fit the goods" {
  with_invoice(chief => {
    for (totals, status) in [
      (`[{"rate":19,"net":40,"tax":7.60}]`, 400),
      (`[{"rate":19,"net":-50,"tax":-9.50},{"rate":0,"net":10,"tax":0}]`, 400),
      (`[{"rate":19,"net":-40.04,"tax":-7.61}]`, 400),
      (`[{"rate":7,"net":-40,"tax":-7.60}]`, 400),
      (`[{"rate":7,"net":-40.01,"tax":-2.80}]`, 201),
      (`[{"rate":7,"net":-40.01,"tax":-2.80}]`, 200),
      (`[{"rate":7,"net":-40,"tax":-2.80}]`, 409),
    ] {
      expect send_return(chief, "A", "R1", 4, rest: `,"totals":` + totals).status() == status
    }

    expect chief.get("/invoices/A").json_at("balance")
      == `[{"rate":7.00,"net":-40.01,"tax":-2.80},{"rate":19.00,"net":100.00,"tax":19.00}]`
  })
}

test "a return can't credit more tax by naming more rates" {
  with_invoice(chief => {
    for (extra_rates, status) in [(100, 400), (2, 400), (1, 201)] {
      extra = List.filled_by(extra_rates, rate => `,{"net":0,"tax":-0.03,"rate":` + "{rate}.5}")
      totals = `,"totals":[{"rate":19,"net":-40,"tax":-7.60}` + extra.join("") + "]"
      expect send_return(chief, "A", "R1", 4, rest: totals).status() == status
    }
  })
}

test "a return can't give back more by naming one line in many entries" {
  with_server(() => {
    chief = log_in("chief")
    salt = line_of("salt", quantity: 1_000, amount: 1_000)
    _ = send_invoices(chief, [sale("E", [salt])])
    entries = List.filled(1_000, `{"line":1,"quantity":0.001}`).join(",")
    head = `{"number":"R1","date":"2027-03-01","lines":[` + entries + `],"totals":[{"rate":19,`
    for amounts in [`"net":-31,"tax":-5.89`, `"net":-1.04,"tax":-0.20`, `"net":-1,"tax":-0.23`] {
      refused = chief.post("/invoices/E/returns", head + amounts + "}]}")
      expect refused.status() == 400 and refused.text_at("field") == "totals"
    }

    reply = chief.post("/invoices/E/returns", head + `"net":-1.03,"tax":-0.20}]}`)
    expect reply.status() == 201 and reply.json_at("to_correct") == "[]"
  })
}

test "a return of goods whose rate was corrected has to say which rate it credited" {
  with_invoice(chief => {
    _ = accept_run(chief, stage(chief, 7))
    for rest in ["", `,"at_current_rates":false`] {
      refused = send_return(chief, "A", "R1", 4, rest: rest)
      expect refused.status() == 400 and refused.text_at("field") == "totals"
      expect ["totals", "at_current_rates"].all(way => refused.text_at("message").contains(way))
    }

    expect chief.get("/invoices/A").int_at("returns.size") == 0

    first = send_return(chief, "A", "R1", 4, rest: at_current_rates)
    expect first.status() == 201 and first.json_at("to_correct") == "[]"
    expect first.json_at("totals") == `[{"rate":7.00,"net":-40.00,"tax":-2.80}]`

    for rest in [at_current_rates, ""] {
      again = send_return(chief, "A", "R1", 4, rest: rest)
      expect again.status() == 200 and again.body == first.body
    }

    expect chief.get("/invoices/A").int_at("returns.size") == 1
  })
}

test "the current rates can't be stated for a day before the correction, or along with totals" {
  with_invoice(chief => {
    _ = accept_run(chief, stage(chief, 7))
    early = send_return(chief, "A", "R1", 4, "2026-04-03", at_current_rates)
    expect early.status() == 400 and early.text_at("field") == "totals"

    totals = `,"totals":[{"rate":7,"net":-40,"tax":-2.80}]`
    both = send_return(chief, "A", "R1", 4, rest: totals + at_current_rates)
    expect both.status() == 400 and both.text_at("field") == "at_current_rates"

    // Once it's stored, the field makes no difference.
    expect send_return(chief, "A", "R1", 4, rest: totals + `,"at_current_rates":false`).status()
      == 201
    expect send_return(chief, "A", "R1", 4, rest: totals + at_current_rates).status() == 200
  })
}

test "goods that still have their invoice's rate can come back without stating it" {
  with_server(() => {
    chief = log_in("chief")
    cups = line_of("cups", quantity: 4, amount: 300)
    _ = send_invoices(chief, [sale("D", [tea, cups])])
    _ = accept_run(chief, stage(chief, 7))

    a_cup = `{"number":"R1","date":"2027-03-01","lines":[{"line":2,"quantity":1}`
    reply = chief.post("/invoices/D/returns", a_cup + "]}")
    expect reply.status() == 201
    expect reply.json_at("totals") == `[{"rate":19.00,"net":-75.00,"tax":-14.25}]`

    with_tea = a_cup.replace("R1", "R2") + `,{"line":1,"quantity":1}]}`
    refused = chief.post("/invoices/D/returns", with_tea)
    expect refused.status() == 400 and refused.text_at("field") == "totals"

    // The tea is put back at the rate that its invoice has.
    _ = accept_run(chief, stage(chief, 19))
    expect chief.post("/invoices/D/returns", with_tea).status() == 201
  })
}

test "whatever fails, a return that's tried again is credited once" {
  with_invoice(chief => {
    first = simulate(() => send_return(chief, "A", "R1", 4))
    status = send_return(chief, "A", "R1", 4).status()
    expect status == 200 or (status == 201 and first.end is not :status(201))
    expect chief.get("/invoices/A").json_at("balance.0.net") == "60.00"
  })
}

test "the longest return fits, with a printed total for each line" {
  with_server(() => {
    chief = log_in("chief")
    _ = send_invoices(chief, [sale("A", List.filled(1_000, tea))])
    lines = List.filled_by(1_000, at => `{"quantity": 10.000, "line": ` + "{at + 1}}")
    totals = List.filled(1_000, `{"rate": 19.00, "net": -100.00, "tax": -19.00}`)
    head = `{"number":"R1","date":"2026-02-01","lines":[` + lines.join(",")
    expect chief.post("/invoices/A/returns", head + `],"totals":[` + totals.join(",") + "]}")
        .status()
      == 201
    expect chief.get("/invoices/A").json_at("balance") == "[]"
  })
}
