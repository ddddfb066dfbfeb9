fn date(text: Str) -> Date { Date.parse(text) else panic("not a date") }

// The end of a 30-day sentence that began on 1 March, as it's expected on 10 March.
fn end_with(credits: [(CreditDays, Str)]) -> Text {
  sentence = Sentence { starts_on: date("2027-03-01"), days: 30 }
  listed = credits.map(((days, on)) => Credit { days, effective_on: date(on) })
  "{sentence.end_date(listed, date("2027-03-10"))}"
}

expect end_with([]) == "2027-03-31"

test "a credit counts as soon as it's entered, in any order" {
  expect end_with([(5, "2027-03-10")]) == "2027-03-26"
  expect end_with([(5, "2027-03-11")]) == "2027-03-26"
  expect end_with([(-2, "2027-03-09"), (9, "2999-12-31"), (5, "2027-03-02")]) == "2027-03-28"
}

test "credits can't lengthen a sentence, or end it before it began" {
  expect end_with([(3, "2027-03-02"), (-10, "2027-03-03")]) == "2027-03-31"
  expect end_with([(365_000, "1900-01-01")]) == "2027-03-01"
}

test "the end is never before a credit that it relies on" {
  expect end_with([(20, "2027-03-15")]) == "2027-03-15"
  expect end_with([(29, "2027-03-05")]) == "2027-03-05"
}

test "credits of the same day count together" {
  expect end_with([(20, "2027-03-15"), (-20, "2027-03-15")]) == "2027-03-31"
  expect end_with([(27, "2027-03-01"), (-27, "2027-03-08"), (27, "2027-03-08")]) == "2027-03-04"
}

test "a loss after the end moves it only once it has come, and only if it leaves time to serve" {
  expect end_with([(27, "2027-03-01"), (-10, "2027-03-11")]) == "2027-03-04"
  expect end_with([(27, "2027-03-01"), (-10, "2027-03-10")]) == "2027-03-14"
  expect end_with([(27, "2027-03-01"), (-4, "2027-03-08")]) == "2027-03-04"
  expect end_with([(27, "2027-03-01"), (-5, "2027-03-08")]) == "2027-03-09"
}

test "the longest and latest sentence ends on the calendar" {
  sentence = Sentence { starts_on: date("2999-12-31"), days: 365_000 }
  expect sentence.end_date([], date("2027-03-10")).year == 3999
}
