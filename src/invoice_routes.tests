import json
import server/scenarios { TestClient, anonymous, kill, start }
import ./replies { documents_in }
import ./requests {
  SentInvoice, SentLine, SentTotal, at_rate, goods, line_of, sale, send_invoices, send_return,
  send_tariff, tea,
}
import ./scenes { calculated, stage, with_chief, with_invoices }

with scenarios

test "an invoice is imported once, and survives a crash" {
  with_chief(chief => {
    batch = [sale("A")]
    expect send_invoices(anonymous(), batch).status() == 401
    expect send_invoices(chief, batch).body == `{"added":1,"already_known":0}`

    kill()
    start([])
    expect send_invoices(chief, batch).body == `{"added":0,"already_known":1}`
  })
}

test "a batch that would edit an invoice saves nothing" {
  with_invoices([sale("A")], chief => {
    other = sale("B")
    refused = send_invoices(chief, [other, sale("A", date: "2026-01-16")])
    expect refused.status() == 409 and refused.text_at("field") == "invoices[1].number"
    expect send_invoices(chief, [other]).int_at("added") == 1
  })
}

test "a batch has at most 1,000 invoices" {
  with_invoices([sale("A")], chief => {
    batch = List.filled_by(1_001, at => sale("{at}"))
    refused = send_invoices(chief, batch)
    expect refused.status() == 400 and refused.text_at("field") == "invoices"
    expect send_invoices(chief, batch[..1_000]).int_at("added") == 1_000
  })
}

test "an impossible invoice is refused, and the reply names the field" {
  with_chief(chief => {
    dearest = line_of("tea", amount: 1_000_000_000)
    for (sent, field) in [
      (sale("A", date: "2027-03-02"), "date"),
      (sale("A "), "number"),
      (sale("A", []), "lines"),
      (sale("A", [dearest, tea]), "lines"),
      (sale("A", discount: 100.01), "discount"),
    ] {
      refused = send_invoices(chief, [sent])
      expect refused.status() == 400 and refused.text_at("field") == "invoices[0].{field}"
    }

    // No SentLine can hold a tenth of a cent.
    too_fine = chief.post(
      "/invoices",
      """
        \{"invoices": [\{"number": "A", "customer": "Café Rosa", "date": "2026-01-15",
          "lines": [\{"product": "tea", "quantity": 10, "amount": 0.001, "rate": 19}]}]}
        """,
    )
    expect too_fine.status() == 400 and too_fine.text_at("field") == "invoices[0].lines[0].amount"
  })
}

test "an invoice can't be dated before the euro, though an upload can" {
  with_chief(chief => {
    for date in ["0026-01-15", "1998-12-31"] {
      refused = send_invoices(chief, [sale("A", date: date)])
      expect refused.status() == 400 and refused.text_at("field") == "invoices[0].date"
    }

    expect send_invoices(chief, [sale("A", date: "1999-01-01")]).int_at("added") == 1
    page = chief.get("{calculated(chief, send_tariff(chief, 7, "1970-01-01"))}/documents")
    expect page.text_at("documents.0.kind") == "credit_note"
    expect page.json_at("documents.0.total") == "-12.00"
    expect page.text_at("documents.0.period") == "1999-01"
  })
}

test "an invoice is shown with its totals, even if its number has a slash" {
  with_invoices([sale("2026/1", freight: 10)], chief => {
    expect chief.get("/invoices/2026%2F1").json_at("totals")
      == `[{"rate":19.00,"net":110.00,"tax":20.90}]`
    expect chief.get("/invoices/2026%2F2").status() == 404
  })
}

test "an invoice keeps its printed totals, if only rounding sets them apart from ours" {
  with_chief(chief => {
    cases: List<(List<SentTotal>, Int)> = [
      ([at_rate(19, 100, 19.04)], 400),
      ([at_rate(19, 100.01, 19)], 400),
      ([at_rate(7, 100, 19)], 400),
      ([], 400),
      ([at_rate(19, 100, 19.03)], 200),
    ]

    for (totals, status) in cases {
      sent = sale("A", totals: totals)
      expect send_invoices(chief, [sent]).status() == status
    }

    expect chief.get("/invoices/A").json_at("totals.0.tax") == "19.03"
  })
}

test "a number that no path can name is refused, since its returns couldn't be recorded" {
  with_chief(chief => {
    for number in ["2026\t001", "2026/./001", ".."] {
      refused = send_invoices(chief, [sale(number)])
      expect refused.status() == 400 and refused.text_at("field") == "invoices[0].number"
    }
  })
}

// Returns whether the number was imported. If it was, its invoice has to be within reach.
fn try_number(client: TestClient, number: Str) -> Bool {
  reply = send_invoices(client, [sale(number)])
  if reply.status() != 200 {
    expect reply.status() == 400 and reply.text_at("field") == "invoices[0].number"
    return false
  }

  expect client.get("/invoices/{number.percent_encode()}").text_at("number") == number
  expect send_return(client, number.percent_encode(), "R1", [goods(4)]).status() == 201
  true
}

test "every invoice that's imported can be shown, and its goods can come back" {
  with_chief(chief => {
    for byte in u8(0)..128 {
      expect try_number(chief, "2026{Char(byte)}001") == (' ' <= byte <= '~')
    }

    // These pieces mean something in a path. Try each alone, and any three together.
    pieces = [".", "..", "/", "\\", ";", "%2e", "é"]
    var numbers = Set<Text>()
    for first in pieces {
      numbers.add(first)
      for second in pieces {
        numbers.extend(pieces.map(third => "{first}{second}{third}"))
      }
    }

    for number in numbers { expect try_number(chief, number) or number.contains(".") }
    for number in ["2026.1/2", "RE-1..3", "No. 7/.5"] { expect try_number(chief, number) }
  })
}

test "rounding is allowed once for the whole invoice, and only at its own rates" {
  with_chief(chief => {
    cups = line_of("cups", rate: 7)
    cases: List<(List<SentTotal>, Int)> = [
      ([at_rate(19, 100, 19), at_rate(7, 100, 7), at_rate(5, 0, 0.06)], 400),
      ([at_rate(19, 99.95, 19), at_rate(7, 100, 7), at_rate(0, 0.05, 0)], 400),
      ([at_rate(19, 100, 19.06), at_rate(7, 100, 7.01)], 400),
      ([at_rate(19, 100.02, 19.03), at_rate(7, 99.98, 7.03), at_rate(0, 0, 0)], 200),
    ]

    for (totals, status) in cases {
      sent = sale("A", [tea, cups], totals: totals)
      expect send_invoices(chief, [sent]).status() == status
    }
  })
}

test "an invisible character in a number doesn't make a second invoice" {
  with_chief(chief => {
    expect try_number(chief, "A")
    for number in ["A\u{a0}", "\u{feff}A", "A\u{a0}1", "A\u{ad}1"] {
      expect not try_number(chief, number)
    }

    batch = ["B", "A\u{a0}"].map(number => sale(number))
    refused = send_invoices(chief, batch)
    expect refused.status() == 400 and refused.text_at("field") == "invoices[1].number"
    expect chief.get("/invoices/B").status() == 404
    for number in ["A 1", "Ä-1"] { expect try_number(chief, number) }
  })
}

const delivery = line_of("delivery", quantity: 1, amount: 20)
const exempt_delivery = SentLine { ..delivery, no_discount: true }

fn tea_less_ten(number: Str, second_line: SentLine) -> SentInvoice {
  sale(number, [tea, second_line], discount: 10)
}

test "a line with no_discount leaves the discount to the goods, in a return and in a correction" {
  with_chief(chief => {
    for (number, line) in [("A", exempt_delivery), ("B", delivery), ("C", exempt_delivery)] {
      expect send_invoices(chief, [tea_less_ten(number, line)]).status() == 200
      expect chief.get("/invoices/{number}").json_at("totals")
        == `[{"rate":19.00,"net":110.00,"tax":20.90}]`
    }

    printed = at_rate(19, -90, -17.10)
    credit = send_return(chief, "C", "R1", [goods(10)], "2026-02-01", totals: [printed])
    expect credit.status() == 201 and credit.json_at("to_correct") == "[]"
    staged = chief.get("{stage(chief, 7)}/documents")
    expect documents_in(staged, ["invoice", "total", "totals"]) == [
      "A -10.80 7%: 90.00 6.30; 19%: -90.00 -17.10",
      "B -11.00 7%: 91.67 6.42; 19%: -91.67 -17.42",
    ]
  })
}

test "no_discount is shown only where it's true, and false is the same as leaving it out" {
  batch = [tea_less_ten("A", exempt_delivery), tea_less_ten("B", delivery)]
  with_invoices(batch, chief => {
    kill()
    start([])
    page = chief.get("/invoices/A")
    expect page.json_at("lines.1.no_discount") == "true" and page.body.count("no_discount") == 1
    expect not chief.get("/invoices/B").contains("no_discount")

    expect send_invoices(chief, batch).int_at("already_known") == 2
    expect send_invoices(chief, [tea_less_ten("A", delivery)]).text_at("error") == "number_taken"
    spelled_out = tea_less_ten("B", SentLine { ..delivery, no_discount: false })
    expect send_invoices(chief, [spelled_out]).int_at("already_known") == 1
  })
}

test "a line with no_discount shares the freight, and the discount has to fit in the others" {
  with_chief(chief => {
    cups = line_of("cups", quantity: 4, amount: 200)
    exempt = line_of("delivery", quantity: 1, amount: 50, no_discount: true)
    mixed: List<SentLine> = [tea, cups, exempt]
    only_exempt: List<SentLine> = [line_of("tea", no_discount: true)]
    for (sent, total) in [
      (sale("A", mixed, discount: 10, freight: 7), at_rate(19, 347, 65.93)),
      (sale("B", mixed, discount: 300, freight: 7), at_rate(19, 57, 10.83)),
      (sale("C", only_exempt), at_rate(19, 100, 19)),
    ] {
      expect send_invoices(chief, [sent]).status() == 200
      expect chief.get("/invoices/{sent.number}").json_at("totals") == json.encode([total])
    }

    for sent in [
      sale("D", mixed, discount: 300.01, freight: 7),
      sale("D", only_exempt, discount: 0.01),
    ] {
      refused = send_invoices(chief, [sent])
      expect refused.status() == 400 and refused.text_at("field") == "invoices[0].discount"
    }

    staged = chief.get("{stage(chief, 7)}/documents")
    expect documents_in(staged, ["invoice", "total", "totals"]) == [
      "A -11.84 7%: 98.67 6.91; 19%: -98.67 -18.75",
      "B -0.24 7%: 2.00 0.14; 19%: -2.00 -0.38",
      "C -12.00 7%: 100.00 7.00; 19%: -100.00 -19.00",
    ]
  })
}
