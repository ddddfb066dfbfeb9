// When and how a person may leave. Nothing here touches the database or the clock.
import sql { Row }
import time { Date }
import ./sentences { Credit, RecordDate, Sentence }

// Another agency's request to hold a person. It's active until it's lifted.
pub data Hold is Row { lifted_on: RecordDate? }

pub data Custody { sentence: Sentence, credits: List<Credit>, holds: List<Hold> }

pub fn Custody.is_held(self) -> Bool {
  claim result == any hold in @holds { hold.lifted_on is none }

  @holds.any(hold => hold.lifted_on is none)
}

spec fn Custody.is_served(self, day: Int) -> Bool { @sentence.is_served(@credits, day) }

// A hold is lifted on the day that a clerk says so, and can't be dated ahead.
spec fn Custody.has_no_lift_after(self, today: Date) -> Bool {
  every hold in @holds {
    if hold.lifted_on is some(lifted) { lifted.day_number() <= today.day_number() }
  }
}

// This is the end of the sentence, unless a hold kept the person past that. Then it's the day that
// the hold was lifted, so that victims aren't left with a date that has gone by.
pub fn Custody.release_date(self, today: Date) -> Date {
  claim result.day_number() >= @sentence.end_date(@credits, today).day_number()
  claim every hold in @holds {
    if hold.lifted_on is some(lifted) { result.day_number() >= lifted.day_number() }
  }

  claim result == @sentence.end_date(@credits, today)
    or any hold in @holds { hold.lifted_on == some(result) }

  // The date is never before a credit that it relies on, or later than the credits allow.
  claim if @has_no_lift_after(today) {
    @is_served(result.day_number())
      and (every day in result.day_number()..=today.day_number() { @is_served(day) })
      and (every day in today.day_number()..result.day_number() { not @is_served(day) })
  }

  var latest = @sentence.end_date(@credits, today)
  for hold in @holds {
    if hold.lifted_on is some(lifted) and lifted > latest { latest = lifted }
  }

  latest
}

// A date that staff and victims were given never moves by the calendar alone, until it has come.
pub proof fn date_holds_until_it_comes(custody: Custody, today: Date, later: Date) {
  require custody.has_no_lift_after(today)

  claim if today.day_number() <= later.day_number() <= custody.release_date(today).day_number() {
    custody.release_date(later).day_number() == custody.release_date(today).day_number()
  }
}

pub type Departure = released | transferred
pub Departure is Row

pub type Refusal = held | not_held | not_due

// Returns why the person can't leave that way today, or none if they can.
pub fn Custody.refusal(self, how: Departure, today: Date) -> Refusal? {
  claim (result is none)
    == (@is_held() == (how == :transferred)
      and @release_date(today).day_number() <= today.day_number())

  // Nobody goes free while an agency wants them, and nobody leaves with time still to serve.
  claim if result is none and how == :released {
    every hold in @holds { hold.lifted_on is not none }
  }

  claim if result is none { @is_served(today.day_number()) }

  // Nobody who has served their time is kept waiting for a date.
  claim if result == some(:not_due) and @has_no_lift_after(today) {
    not @is_served(today.day_number())
  }

  match how {
    :released => if @is_held() { return :held }
    :transferred => if not @is_held() { return :not_held }
  }

  if today < @release_date(today) { :not_due } else { none }
}
