// The classifications and the dated rates that an accountant uploads.
import json { Json }
import time { Date }
import server/store
import ./invoice { Code }
import ./money { Rate }

// Each of these applies from its date until the next one for the same product or class.
pub data Classification { product: Code, class: Code, from: Date }
pub Classification is Json

pub data DatedRate { class: Code, rate: Rate, from: Date }
pub DatedRate is Json

pub const max_dates = 100  // for one product or class

// Each case has the index of the entry that's at fault.
pub type BadTariff =
  | rate_repeated(Int)
  | too_many_rates(Int)
  | classification_repeated(Int)
  | too_many_classifications(Int)
  | no_rate(Int)

data Since<T> { from: Date, value: T }

pub type Tariff {
  classes: Map<Text, List<Since<Text>>> = Map(),  // by product
  rates: Map<Text, List<Since<Rate>>> = Map(),    // by class
}

pub Tariff is store.Row

// The entries may come in any order. A class needs a rate from the first day that a product is in
// it, so a run can never meet a line that it can't price.
pub fn Tariff.new(classifications: [Classification], rates: [DatedRate]) -> Tariff {
  var tariff = Tariff {}
  for index, entry in rates {
    edit history = tariff.rates.get_or_insert(entry.class, [])
    if history.any(other => other.from == entry.from) { fail BadTariff.rate_repeated(index) }
    if history.size >= max_dates { fail BadTariff.too_many_rates(index) }
    history.push(Since { from: entry.from, value: entry.rate })
  }

  for index, entry in classifications {
    if tariff.rate_of_class(entry.class, entry.from) is none { fail BadTariff.no_rate(index) }
    edit history = tariff.classes.get_or_insert(entry.product, [])
    if history.any(other => other.from == entry.from) {
      fail BadTariff.classification_repeated(index)
    }

    if history.size >= max_dates { fail BadTariff.too_many_classifications(index) }
    history.push(Since { from: entry.from, value: entry.class })
  }

  tariff
}

// Returns none if the upload says nothing about the product on that date.
pub fn Tariff.rate_for(self, product: Str, date: Date) -> Rate? {
  class = try in_force(try @classes.get(product), date)
  @rate_of_class(class.value, date) else panic("a class has a rate from its first use")
}

fn Tariff.rate_of_class(self, class: Str, date: Date) -> Rate? {
  in_force(try @rates.get(class), date)?.value
}

fn in_force<T: Copy + Equal>(history: [Since<T>], date: Date) -> Since<T>? {
  claim (result is none) == every entry in history { entry.from > date }
  claim if result is some(found) {
    history.has(found)
      and found.from <= date
      and every entry in history { entry.from <= found.from or entry.from > date }
  }

  history.filter(entry => entry.from <= date).max_by(entry => entry.from)
}
