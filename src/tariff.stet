// The classifications and the dated rates that an accountant uploads.
part proofs/tariff

import json { Json }
import time { Date }
import server/store
import ./invoice { Code, Product }
import ./money { Rate }

// Each of these applies from its date until the next one for the same product or class.
pub data Classification { product: Product, class: Code, from: Date }
pub Classification is Json

pub data DatedRate { class: Code, rate: Rate, from: Date }
pub DatedRate is Json

pub const max_dates = 100  // for one product or class

// Each case has the index of the entry that's at fault.
pub type BadTariff =
  | rate_repeated(Int)
  | too_many_rates(Int)
  | classification_repeated(Int)
  | too_many_classifications(Int)
  | no_rate(Int)

data Since<T> { from: Date, value: T }

pub type Tariff {
  classes: Map<Text, List<Since<Text>>> = Map(),  // by product
  rates: Map<Text, List<Since<Rate>>> = Map(),    // by class
}

pub Tariff is store.Row

// Whether the tariff has these rates and no others.
spec fn Tariff.has_rates(self, rates: [DatedRate]) -> Bool {
  every class: Text {
    (@rates.get(class) else [])
      == rates
        .filter(entry => entry.class == class)
        .map(entry => Since<Rate> { from: entry.from, value: entry.rate })
  }
}

spec fn Tariff.has_classes(self, classifications: [Classification]) -> Bool {
  every product: Text {
    (@classes.get(product) else [])
      == classifications
        .filter(entry => entry.product == product)
        .map(entry => Since<Text> { from: entry.from, value: entry.class })
  }
}

// No product or class has two entries for one date, or too many, and each class has a rate from the
// first day that a product is in it.
spec fn is_sound(classifications: [Classification], rates: [DatedRate]) -> Bool {
  (every at, entry in rates {
    rates[..at].count(other => other.class == entry.class) < max_dates
      and every other in rates[..at] { other.class != entry.class or other.from != entry.from }
  })
    and every at, entry in classifications {
      classifications[..at].count(other => other.product == entry.product) < max_dates
        and (every other in classifications[..at] {
          other.product != entry.product or other.from != entry.from
        })
        and any dated in rates { dated.class == entry.class and dated.from <= entry.from }
    }
}

// The entries may come in any order. A class needs a rate from the first day that a product is in
// it, so a run can never meet a line that it can't price.
pub fn Tariff.new(classifications: [Classification], rates: [DatedRate]) -> Tariff {
  claim succeeds == is_sound(classifications, rates)
  claim if succeeds {
    result.has_classes(classifications) and result.has_rates(rates)
  }

  claim if succeeds { result.is_empty() == classifications.is_empty() }

  var tariff = Tariff {}
  for index, entry in rates {
    invariant tariff.has_rates(rates[..index])
    invariant is_sound([], rates[..index])

    edit history = tariff.rates.get_or_insert(entry.class, [])
    if history.any(other => other.from == entry.from) { fail BadTariff.rate_repeated(index) }
    if history.size >= max_dates { fail BadTariff.too_many_rates(index) }
    history.push(Since { from: entry.from, value: entry.rate })
  }

  for index, entry in classifications {
    invariant tariff.has_classes(classifications[..index])
    invariant is_sound(classifications[..index], rates)

    if tariff.rate_of_class(entry.class, entry.from) is none { fail BadTariff.no_rate(index) }
    edit history = tariff.classes.get_or_insert(entry.product, [])
    if history.any(other => other.from == entry.from) {
      fail BadTariff.classification_repeated(index)
    }

    prove history.size == classifications[..index].count(other => other.product == entry.product)
    if history.size >= max_dates { fail BadTariff.too_many_classifications(index) }
    history.push(Since { from: entry.from, value: entry.class })
  }

  tariff
}

// Whether it classifies no product.
pub fn Tariff.is_empty(self) -> Bool { @classes.is_empty() }

// Each product that it classifies, once.
pub fn Tariff.products(self) -> List<Text> { @classes.keys() }

// Whether the date is on or after the product's earliest `from`.
pub fn Tariff.classifies(self, product: Str, date: Date) -> Bool {
  @classes.get(product) is some(history) and history.any(entry => entry.from <= date)
}

// Returns none if the upload says nothing about the product on that date.
pub fn Tariff.rate_for(self, product: Str, date: Date) -> Rate? {
  class = try in_force(try @classes.get(product), date)
  @rate_of_class(class.value, date) else panic("a class has a rate from its first use")
}

fn Tariff.rate_of_class(self, class: Str, date: Date) -> Rate? {
  in_force(try @rates.get(class), date)?.value
}

fn in_force<T: Copy + Equal>(history: [Since<T>], date: Date) -> Since<T>? {
  claim (result is none) == every entry in history { entry.from > date }
  claim if result is some(found) {
    history.has(found)
      and found.from <= date
      and every entry in history { entry.from <= found.from or entry.from > date }
  }

  history.filter(entry => entry.from <= date).max_by(entry => entry.from)
}
