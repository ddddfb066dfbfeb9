import tzdata
import ./custody { Custody, Hold }
import ./sentences { Sentence }

fn date(text: Str) -> Date { Date.parse(text) else panic("not a date") }

fn vi() -> Victim {
  Victim { id: 7, name: "Vi", email: "vi@example.org", notices: [] }
}

// Lee is due for release on 30 April, with 30 days of notice required.
fn case_on(today: Str) -> Case {
  sentence = Sentence { starts_on: date("2027-03-01"), days: 60 }
  inmate = Inmate {
    id: 1,
    booking_number: "B-1",
    name: "Lee",
    unit: "C",
    sentence_start: sentence.starts_on,
    sentence_days: sentence.days,
    release_date: date("2027-04-30"),
    status: :in_custody,
    left_on: none,
  }

  custody = Custody { sentence, credits: [], holds: [] }
  Case { inmate, custody, victims: [vi()], notice_days: 30, today: date(today) }
}

fn says(case: Case, words: Str) -> Bool {
  owed_to(case, vi()) is some(letter) and letter.text.contains(words)
}

test "a letter is owed from a week before the deadline" {
  expect owed_to(case_on("2027-03-23"), vi()) is none
  expect says(
    case_on("2027-03-24"),
    "Dear Vi,\n\nLee (booking number B-1) is expected to be released on Friday, April 30, 2027.",
  )
}

test "a letter doesn't speak of a date that has come as if it were ahead" {
  var case = case_on("2027-04-30")
  expect says(case, "became due for release on Friday, April 30, 2027, and may be released at any")

  case = case_on("2027-05-03")
  case.inmate.status = :released
  case.inmate.left_on = date("2027-05-01")
  expect says(case, "was released on Saturday, May 1, 2027.")
}

test "no letter is owed while any hold is active" {
  var case = case_on("2027-04-01")
  case.custody.holds = [Hold { lifted_on: date("2027-03-05") }, Hold { lifted_on: none }]
  expect owed_to(case, vi()) is none
}

// The claim on next_due supposes this. Havana and Santiago change their clocks at midnight.
test "a day has begun exactly when the office's calendar has reached it" {
  name = each("America/Chicago", "America/Havana", "America/Santiago", "Pacific/Guam")
  local = tzdata.load(name) else panic("no zone")
  for hours in 0..365 * 24 {
    on_the_hour = date("2027-01-01").start_of_day() + 1h * hours
    for now in [on_the_hour - 1ms, on_the_hour] {
      today = local.to_local(now).date
      expect local.start_of_day(today) <= now < local.start_of_day(sentences.days_after(today, 1))
    }
  }
}
