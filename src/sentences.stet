// When a sentence ends, given its credits. Nothing here touches the database or the clock.
import sql { Row }
import time { Date }

// These ranges catch a mistyped year, and keep every end date on the calendar.
pub type RecordDate = Date where 1900 <= it.year <= 2999, "must be in the years 1900 to 2999"
pub type SentenceDays = Int where 1 <= it <= 365_000
pub type CreditDays = Int where -365_000 <= it <= 365_000

pub data Sentence { starts_on: RecordDate, days: SentenceDays }

// Days taken off a sentence, from `effective_on`. Negative days take earlier credit away.
pub data Credit is Row { days: CreditDays, effective_on: RecordDate }

spec fn days_earned(credits: [Credit], today: Date) -> Int {
  credits.sum(credit => {
    if credit.effective_on.day_number() <= today.day_number() { credit.days } else { 0 }
  })
}

pub spec fn days_to_serve(sentence: Sentence, credits: [Credit], today: Date) -> Int {
  earned = days_earned(credits, today)
  if earned < 0 {
    sentence.days
  } else if earned > sentence.days {
    0
  } else {
    sentence.days - earned
  }
}

// Returns the day on which the sentence has been served, by the credits that are in effect today.
pub fn Sentence.end_date(self, credits: [Credit], today: Date) -> Date {
  claim result.day_number() == @starts_on.day_number() + days_to_serve(self, credits, today)

  // Whatever the credits are, nobody serves more than the court gave, or leaves before it began.
  claim 0 <= result.day_number() - @starts_on.day_number() <= @days

  earned = credits.sum(credit => if credit.effective_on <= today { credit.days } else { 0 })
  days_after(@starts_on, @days - earned.clamp(0, @days))
}

pub fn days_after(date: Date, days: Int) -> Date {
  claim result.day_number() == date.day_number() + days

  date.plus_days(days) else panic("the ranges of dates and days keep this on the calendar")
}
