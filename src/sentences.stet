// When a sentence ends, given its credits. Nothing here touches the database or the clock.
import sql { Row }
import time { Date }

// These ranges catch a mistyped year, and keep every end date on the calendar.
pub type RecordDate = Date where 1900 <= it.year <= 2999, "must be in the years 1900 to 2999"
pub type SentenceDays = Int where 1 <= it <= 365_000
pub type CreditDays = Int where -365_000 <= it <= 365_000

pub data Sentence { starts_on: RecordDate, days: SentenceDays }

// Days taken off a sentence, from `effective_on`. Negative days take earlier credit away.
pub data Credit is Row { days: CreditDays, effective_on: RecordDate }

// In these, a day is a date's `day_number()`.
spec fn days_earned(credits: [Credit], day: Int) -> Int {
  credits.sum(credit => if credit.effective_on.day_number() <= day { credit.days } else { 0 })
}

spec fn days_to_serve(sentence: Sentence, earned: Int) -> Int {
  if earned < 0 {
    sentence.days
  } else if earned > sentence.days {
    0
  } else {
    sentence.days - earned
  }
}

// The sentence ends on or before that day, by the credits in effect on that day.
pub spec fn Sentence.is_served(self, credits: [Credit], day: Int) -> Bool {
  @starts_on.day_number() + days_to_serve(self, days_earned(credits, day)) <= day
}

// Returns the first day of the unbroken run of served days that reaches today. If the sentence
// isn't served today, it's the first later day on which it is.
pub fn Sentence.end_date(self, credits: [Credit], today: Date) -> Date {
  claim @is_served(credits, result.day_number())
    and not @is_served(credits, result.day_number() - 1)
  claim every day in result.day_number()..=today.day_number() { @is_served(credits, day) }
  claim every day in today.day_number()..result.day_number() { not @is_served(credits, day) }

  // Whatever the credits are, nobody serves more than the court gave, or leaves before it began.
  claim 0 <= result.day_number() - @starts_on.day_number() <= @days

  var in_order = copy credits
  in_order.sort_by_int(credit => credit.effective_on.day_number())

  // This visits each day on which credits take effect, and adds up all of that day's before it
  // judges the day.
  var reached: Date = @starts_on, served_since: Date = @starts_on, earned = 0
  for at, credit in in_order {
    invariant earned == in_order[..at].sum(each => each.days)
    invariant every i in 0..at {
      in_order[i].effective_on.day_number() <= reached.day_number()
    }

    invariant 0 <= served_since.day_number() - @starts_on.day_number() <= @days
    invariant served_since.day_number() <= reached.day_number()
    invariant not @is_served(credits, served_since.day_number() - 1)
    invariant every day in served_since.day_number()..reached.day_number() {
      @is_served(credits, day)
    }

    invariant every day in today.day_number()..reached.day_number() { not @is_served(credits, day) }

    if credit.effective_on > reached {
      prove every day in reached.day_number()..credit.effective_on.day_number() {
        days_earned(credits, day) == earned
      } by {
        earned_by(credits, in_order, at, day)
      }

      end = @end_with(earned, reached, served_since)
      if max(end, today) < credit.effective_on { return end }
      served_since = min(end, credit.effective_on)
      reached = credit.effective_on
    }

    earned += credit.days
  }

  prove every day: Int {
    if day >= reached.day_number() { days_earned(credits, day) == earned }
  } by {
    if day >= reached.day_number() { earned_by(credits, in_order, in_order.size, day) }
  }

  @end_with(earned, reached, served_since)
}

// If just the first `count` credits are in effect on a day, they're what has been earned by then.
proof fn earned_by(credits: [Credit], in_order: [Credit], count: Int, day: Int) {
  require is_permutation(in_order, credits) and 0 <= count <= in_order.size
  require every i in 0..in_order.size {
    (in_order[i].effective_on.day_number() <= day) == (i < count)
  }

  claim days_earned(credits, day) == in_order[..count].sum(each => each.days)

  prove days_earned(credits, day) == days_earned(in_order, day)
  prove days_earned(in_order, day)
    == days_earned(in_order[..count], day) + days_earned(in_order[count..], day)
}

// The end date, if the credit stays at `earned` from the day `reached` on.
fn Sentence.end_with(self, earned: Int, reached: Date, served_since: Date) -> Date {
  end = days_after(@starts_on, @days - earned.clamp(0, @days))
  if end <= reached { served_since } else { end }
}

// A credit of `days` that counted from today couldn't undo one of the opposite sign that's still to
// take effect. Returns the earliest day on which such a one does.
pub fn next_opposite(credits: [Credit], days: CreditDays, today: Date) -> Date? {
  claim if result is some(day) {
    day > today and any credit in credits { credit.effective_on == day and credit.days * days < 0 }
  }

  claim every credit in credits {
    if credit.days * days < 0 and credit.effective_on > today {
      result is some(day) and day <= credit.effective_on
    }
  }

  // If there's none, then undoing any of the credits leaves nothing of it, on any day from today.
  claim every mistake in credits {
    every day: Int {
      if result is none and days == -mistake.days and day >= today.day_number() {
        days_earned([mistake], day) + days == 0
      }
    }
  }

  ahead = credits.filter(credit => credit.effective_on > today and credit.days * days < 0)
  (try ahead.min_by(credit => credit.effective_on.day_number())).effective_on
}

pub fn days_after(date: Date, days: Int) -> Date {
  claim result.day_number() == date.day_number() + days

  date.plus_days(days) else panic("the ranges of dates and days keep this on the calendar")
}
