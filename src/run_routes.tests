import json
import server/scenarios { Reply, TestClient, becomes_true, kill, start, stored_rows }
import ./replies { documents_in }
import ./requests {
  SentInvoice, as_food, food_at, goods, line_of, sale, send_invoices, send_return, send_tariff,
  send_upload, tea,
}
import ./samples { invisible_chars }
import ./scenes { calculated, stage, stage_empty, with_chief, with_invoices }

with scenarios

test "a run stages a document for each invoice that it changes" {
  sales: List<SentInvoice> = [
    sale("too much"),
    sale("too little", [line_of("tea", rate: 0)]),
    sale("right", [line_of("tea", rate: 7)]),
    sale("too early", date: "2025-12-31"),
    sale("other goods", [line_of("cups")]),
  ]

  with_invoices(sales, chief => {
    run = chief.get(stage(chief, 7))
    expect run.text_at("status") == "staged"
    expect run.int_at("credit_notes") == 1 and run.int_at("supplementary_invoices") == 1
    expect send_tariff(chief, 7).text_at("error") == "run_open"
  })
}

test "a run that finds nothing doesn't hold up the next" {
  with_invoices([sale("A")], chief => {
    expect chief.get(stage(chief, 19)).text_at("status") == "nothing_to_correct"
    expect chief.get(stage(chief, 7)).text_at("status") == "staged"

    listed = chief.get("/runs")
    expect listed.int_at("runs.size") == 2 and listed.text_at("runs.0.status") == "staged"
  })
}

test "a run of several batches misses no invoice" {
  with_chief(chief => {
    for batch in 0..3 {
      invoices = List.filled_by(700, i => sale("{batch}-{i}"))
      expect send_invoices(chief, invoices).status() == 200
    }

    expect chief.get(stage(chief, 7)).int_at("credit_notes") == 2_100
  })
}

test "an upload with a class that has no rate starts no run" {
  with_chief(chief => {
    refused = send_upload(chief, [as_food("tea")], rates: [])
    expect refused.status() == 400 and refused.text_at("field") == "classifications[0].class"
    expect send_tariff(chief, 7).status() == 202
  })
}

test "an upload that has a rate or a classification twice starts no run" {
  with_invoices([sale("A")], chief => {
    (classification, rate) = (as_food("tea"), food_at(7, "2026-01-01"))
    for (refused, field) in [
      (send_upload(chief, [classification], [rate, rate]), "rates[1].from"),
      (send_upload(chief, [classification, classification], [rate]), "classifications[1].from"),
    ] {
      expect refused.status() == 400 and refused.text_at("field") == field
    }

    expect chief.get("/runs").int_at("runs.size") == 0
  })
}

test "an upload that has rates but no classifications, or leaves those out, starts no run" {
  with_chief(chief => {
    for refused in [
      send_upload(chief, [], [food_at(7)]),
      chief.post("/runs", `{"reason":"audit","rates":[]}`),
    ] {
      expect refused.status() == 400 and refused.text_at("field") == "classifications"
    }

    expect chief.get("/runs").int_at("runs.size") == 0
  })
}

test "a space that a spreadsheet left on a product doesn't hide it from a run" {
  space = each("\u{a0}", "\u{202f}", "\u{3000}")
  sales: List<SentInvoice> = [
    sale("A", [line_of("tea{space}")]),
    sale("B", [line_of("{space}tea")]),
  ]

  with_invoices(sales, chief => {
    refused = send_upload(chief, [as_food("tea{space}")])
    expect refused.status() == 400 and refused.text_at("field") == "classifications[0].product"
    expect chief.get(stage(chief, 7)).int_at("credit_notes") == 2
  })
}

test "an invisible character on a product doesn't hide it from a run, though its case does" {
  with_chief(chief => {
    for (number, product) in [
      ("A", "tea"),
      ("B", "tea\u{200b}\u{a0}"),
      ("C", "\u{feff}tea"),
      ("D", "Tea"),
    ] {
      expect send_invoices(chief, [sale(number, [line_of(product)])]).status() == 200
    }

    path = stage(chief, 7)
    expect unmatched(chief.get(path)) == "0 []"
    staged = documents_in(chief.get("{path}/documents"), ["invoice", "kind", "total"])
    expect staged == ["A credit_note -12.00", "B credit_note -12.00", "C credit_note -12.00"]

    refused = send_upload(chief, [as_food("\u{feff}tea")])
    expect refused.status() == 400 and refused.text_at("field") == "classifications[0].product"
  })
}

test "every invisible character around an invoice's product is ignored, and none inside it" {
  set_time_limit(2m)
  with_chief(chief => {
    chars = invisible_chars()
    for at, chunk in chars.chunks(250).list() {
      products = chunk.flat_map(c => ["{c}tea", "tea{c}", "{c} \u{200b}tea\u{a0}{c}", "t{c}ea"])
      lines = products.map(product => line_of(product))
      expect send_invoices(chief, [sale("{at}", lines)]).status() == 200
    }

    expect chief.get(stage(chief, 7)).json_at("periods.0.tax") == "{-12 * 3 * chars.size}.00"
  })
}

test "an upload's product may have an invisible character inside it, but none at either end" {
  for c in invisible_chars() {
    for (product, is_good) in [("{c}tea", false), ("tea{c}", false), ("t{c}ea", true)] {
      sent = json.encode(as_food(product))
      expect (json.try_decode<Classification>(sent) is not none) == is_good
    }
  }
}

test "a discarded run leaves nothing behind" {
  with_invoices([sale("A")], chief => {
    path = stage(chief, 7)
    expect not stored_rows("items").is_empty()
    for _ in 0..2 { expect chief.post("{path}/discard", "").status() == 204 }

    run = chief.get(path)
    expect run.text_at("status") == "discarded" and run.int_at("credit_notes") == 0
    expect chief.get("{path}/documents").int_at("documents.size") == 0
    expect becomes_true(1m, () => stored_rows("items").is_empty())
    expect chief.get(stage(chief, 7)).int_at("credit_notes") == 1
  })
}

test "a return makes a run stale, but only if the run corrects its invoice" {
  with_invoices([sale("A"), sale("B", [line_of("cups")])], chief => {
    path = stage(chief, 7)
    _ = send_return(chief, "B", "R1", [goods(4)])
    expect chief.get(path).text_at("status") == "staged"
    _ = send_return(chief, "A", "R2", [goods(4)])
    expect chief.get(path).text_at("status") == "stale"
    again = chief.get(stage(chief, 7))
    expect again.json_at("periods.0.tax") == "-12.00" and again.json_at("periods.1.tax") == "4.80"
  })
}

// A run's count and list, as in `2 ["a","b"]`.
fn unmatched(reply: Reply, prefix: Str = "") -> Text {
  "{reply.int_at("{prefix}unmatched_count")} {reply.json_at("{prefix}unmatched")}"
}

test "a run names the products that it found on no invoice, and goes on naming them" {
  (cups, salt) = (line_of("cups"), line_of("salt", rate: 7))
  with_invoices([sale("A", [tea, cups, salt])], chief => {
    late_cups = ["2026-02-01", "2026-03-01"].map(from => as_food("cups", from))
    others = ["tea", "Tea", "salt"].map(product => as_food(product))
    path = calculated(chief, send_upload(chief, late_cups + others))

    expected = `2 ["Tea","cups"]`
    expect chief.get(path).text_at("status") == "staged" and unmatched(chief.get(path)) == expected
    expect unmatched(requests.accept_run(chief, path), "run.") == expected

    _ = send_invoices(chief, [sale("B", [line_of("Tea")])])
    kill()
    start([])
    expect unmatched(chief.get(path)) == expected
    expect unmatched(chief.get(stage_empty(chief))) == "0 []"

    // What one run has matched doesn't count for the next.
    again = calculated(chief, send_upload(chief, [as_food("tea", "2026-01-16"), as_food("Tea")]))
    expect unmatched(chief.get(again)) == `1 ["tea"]`
  })
}

test "a run counts all of its unmatched products, and lists the first 100 in byte order" {
  with_chief(chief => {
    products = List.filled_by(150, i => "p{i.zero_pad(3)}")
    upload = products.reversed().map(product => as_food(product))
    run = chief.get(calculated(chief, send_upload(chief, upload)))
    expect run.text_at("status") == "nothing_to_correct"
    expect unmatched(run) == "150 {json.encode(products[..100])}"

    mixed = ["🍵", "ｔ", "é", "z", "p9", "p10", "Z"].map(product => as_food(product))
    expect unmatched(chief.get(calculated(chief, send_upload(chief, mixed))))
      == `7 ["Z","p10","p9","z","é","ｔ","🍵"]`
  })
}

test "a product is matched in any batch, even with a no-break space" {
  with_chief(chief => {
    for batch, product in ["first\u{a0}", "middle", "last"] {
      line = line_of(product)
      invoices = List.filled_by(700, i => sale("{batch}-{i}", [line]))
      _ = send_invoices(chief, invoices)
    }

    upload = ["first", "middle", "last", "typo"].map(product => as_food(product, "2026-01-15"))
    expect unmatched(chief.get(calculated(chief, send_upload(chief, upload)))) == `1 ["typo"]`
  })
}

test "unmatched products aren't shown in a list, or by a run that has no result" {
  with_invoices([sale("A")], chief => {
    started = send_upload(chief, [as_food("tea"), as_food("typo")])
    path = calculated(chief, started)
    expect unmatched(chief.get(path)) == `1 ["typo"]`
    expect not started.contains("unmatched") and not chief.get("/runs").contains("unmatched")

    _ = if each(true, false) {
      chief.post("{path}/discard", "")
    } else {
      send_return(chief, "A", "R1", [goods(1)])
    }

    expect not chief.get(path).contains("unmatched")
  })
}
