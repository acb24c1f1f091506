import ./requests { sale }
import ./samples { sample_invoice, sold }

test "a stored invoice is known again, even if no path can name it" {
  sent = json.decode<NewInvoice>(json.encode(sale(each("A\t1", ".."))))
  var state = State {}
  state.invoices.insert(sent.number, sample_invoice([sold("tea", 10, 100, 19)]))
  now = Moment.from_seconds(1_800_000_000)
  expect add_invoices(edit state, [sent], now) == Imported { already_known: 1 }
}
