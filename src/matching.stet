// Finding the products of an upload that are on no invoice, as when one is misspelt.
import server/store
import ./invoice { Invoice }
import ./run { Unmatched }
import ./tariff { Tariff }

// By product, the id of the latest run that has matched it. The next run just writes over a row, so
// none has to be removed.
pub type Matches = store.Table<Text, Text>

const max_listed = 100

// Notes that the run has matched each product of the invoice that it classifies on that date.
pub fn note(edit matches: Matches, id: Str, tariff: Tariff, invoice: Invoice) {
  claim every product: Text {
    (matches.row(product) == some(id))
      == ((old matches).row(product) == some(id) or any line in invoice.lines {
        line.code() == product and tariff.classifies(product, invoice.date)
      })
  }

  for line in invoice.lines {
    product = line.code()
    if tariff.classifies(product, invoice.date) and matches.get(product) != some(id) {
      matches.put(product, id)
    }
  }
}

// The tariff's products that the run hasn't matched.
pub fn unmatched(matches: Matches, id: Str, tariff: Tariff) -> Unmatched {
  spec missed = tariff.products().filter(product => matches.row(product) != some(id))
  claim result.count == missed.size and result.first.size == min(missed.size, 100)
  claim every product in result.first { missed.has(product) }
  claim every product in missed {
    result.first.has(product) or every listed in result.first { listed < product }
  }

  claim every at in 1..result.first.size { result.first[at - 1] < result.first[at] }

  var products = tariff.products().filter(product => matches.get(product) != some(id))
  products.sort()
  Unmatched { count: products.size, first: products.first_items(max_listed) }
}
