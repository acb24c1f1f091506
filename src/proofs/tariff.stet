// Proofs that a tariff gives the rates that were uploaded. They'd be in guarantees.stet, but they
// need its private fields.
part of tariff

// A product gets the rate of the class that it's in on the date, as that rate stands on the date.
pub proof fn rate_is_the_one_in_force(
  classifications: [Classification],
  rates: [DatedRate],
  entry: Classification,
  dated: DatedRate,
  date: Date,
) {
  require classifications.has(entry), entry.from <= date
  require every other in classifications {
    other.product != entry.product or other.from <= entry.from or other.from > date
  }

  require rates.has(dated), dated.class == entry.class, dated.from <= date
  require every other in rates {
    other.class != dated.class or other.from <= dated.from or other.from > date
  }

  claim if Tariff(classifications, rates) returns tariff {
    tariff.rate_for(entry.product, date) == some(dated.rate)
  }

  if Tariff(classifications, rates) returns tariff {
    classes = tariff.classes.get(entry.product) else []
    history = tariff.rates.get(entry.class) else []
    prove classes.has(Since<Text> { from: entry.from, value: entry.class })
    prove every since in classes {
      since.from < entry.from or since.from > date or since.value == entry.class
    }

    prove history.has(Since<Rate> { from: dated.from, value: dated.rate })
    prove every since in history {
      since.from < dated.from or since.from > date or since.value == dated.rate
    }
  }
}

// It gets none if the upload hasn't classified it by then.
pub proof fn unclassified_product_has_no_rate(
  classifications: [Classification],
  rates: [DatedRate],
  product: Str,
  date: Date,
) {
  require every entry in classifications { entry.product != product or entry.from > date }
  claim if Tariff(classifications, rates) returns tariff { tariff.rate_for(product, date) is none }
}

// So a product is matched by an invoice from the earliest date that the upload gives it.
pub proof fn product_is_classified_from_its_earliest_date(
  classifications: [Classification],
  rates: [DatedRate],
  product: Str,
  date: Date,
) {
  claim if Tariff(classifications, rates) returns tariff {
    tariff.classifies(product, date)
      == any entry in classifications { entry.product == product and entry.from <= date }
  }
}
