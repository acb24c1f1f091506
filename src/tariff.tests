import ./samples { day }

fn classified(class: Str, from: Str) -> Classification {
  Classification { product: "tea", class, from: day(from) }
}

fn rated(class: Str, rate: Rate, from: Str) -> DatedRate {
  DatedRate { class, rate, from: day(from) }
}

test "the class and the rate are those in force on the day, in whatever order they came" {
  var classifications: List<Classification> = [
    classified("reduced", "2020-01-01"),
    classified("standard", "2022-01-01"),
  ]

  var rates: List<DatedRate> = [
    rated("reduced", 5, "2020-07-01"),
    rated("standard", 19, "2007-01-01"),
    rated("reduced", 7, "2021-01-01"),
    rated("reduced", 7, "1983-07-01"),
    rated("standard", 25, "9999-12-31"),
  ]

  if each(true, false) {
    classifications.reverse()
    rates.reverse()
  }

  tariff = Tariff(classifications, rates)
  expect tariff.rate_for("tea", day("2019-12-31")) is none
  expect tariff.rate_for("tea", day("2020-06-30")) is some(7)
  expect tariff.rate_for("tea", day("2020-07-01")) is some(5)
  expect tariff.rate_for("tea", day("2021-12-31")) is some(7)
  expect tariff.rate_for("tea", day("2022-01-01")) is some(19)
  expect tariff.rate_for("cups", day("2022-01-01")) is none
}

test "an upload with a gap or a tie is refused" {
  (tea, rate) = (classified("reduced", "2020-01-01"), rated("reduced", 7, "2020-01-01"))
  expect Tariff([tea], []) fails BadTariff.no_rate(0)
  expect Tariff([tea], [rated("reduced", 7, "2020-01-02")]) fails BadTariff.no_rate(0)
  expect Tariff([tea], [rate, rated("reduced", 5, "2020-01-01")]) fails BadTariff.rate_repeated(1)
  expect Tariff([tea, tea], [rate]) fails BadTariff.classification_repeated(1)
}

test "a product or a class has at most 100 dates" {
  rates = List.filled_by(101, i => rated("reduced", 7, "{1900 + i}-01-01"))
  classifications = List.filled_by(101, i => classified("reduced", "{1900 + i}-01-01"))
  expect Tariff([], rates) fails BadTariff.too_many_rates(100)
  expect Tariff(classifications, rates[..100]) fails BadTariff.too_many_classifications(100)
}
