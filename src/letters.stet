// What a notice says.
import time { Date }
import zone { Zone }
import ./cases { Case, Inmate, Victim }

pub const subject: Str = "Notice of release from custody"

pub data Letter {
  inmate_id: Int,
  victim_id: Int,
  email: Text,
  email_version: Int,
  release_date: Date,
  text: Text,
}

// Returns the letter that a victim is owed today, if any.
pub fn owed_to(case: Case, victim: Victim) -> Letter? {
  claim (result is not none)
    == (case.mail_day(victim) is some(day) and day.day_number() <= case.today.day_number())
  claim if result is some(letter) {
    letter.inmate_id == case.inmate.id
      and letter.victim_id == victim.id
      and victim.email == some(letter.email)
      and letter.email_version == victim.email_version
      and letter.release_date == case.inmate.release_date
  }

  // Nobody is told of the release of a person whom an agency wants.
  claim if result is not none {
    every hold in case.custody.holds { hold.lifted_on is not none }
  }

  if case.today < (try case.mail_day(victim)) { return none }
  Letter {
    inmate_id: case.inmate.id,
    victim_id: victim.id,
    email: try victim.email,
    email_version: victim.email_version,
    release_date: case.inmate.release_date,
    text: text_for(case.inmate, victim.name, case.today),
  }
}

spec fn has_come(day: Date, case: Case) -> Bool { day.day_number() <= case.today.day_number() }

spec fn may_try(victim: Victim, now: Moment) -> Bool {
  if victim.retry_at is some(retry_at) { retry_at <= now } else { true }
}

// Returns the letter to send now, if any.
pub fn next_due(case: Case, local: Zone, now: Moment) -> Letter? {
  claim if result is some(letter) {
    any victim in case.victims {
      may_try(victim, now) and owed_to(case, victim) == some(letter)
    }
  }

  // The letter is to whoever has been due the longest.
  claim if result is some(letter) {
    case.next_mail(local) is some((victim, _)) and owed_to(case, victim) == some(letter)
  }

  // As long as the calendar agrees with the clock, the mailer never rests while a victim is
  // waiting.
  claim if every victim in case.victims {
    if case.mail_day(victim) is some(day) {
      (local.start_of_day(day) <= now) == has_come(day, case)
    }
  } {
    (result is not none) == any victim in case.victims {
      may_try(victim, now) and case.mail_day(victim) is some(day) and has_come(day, case)
    }
  }

  (victim, at) = try case.next_mail(local)
  if at > now { none } else { owed_to(case, victim) }
}

pub fn text_for(inmate: Inmate, victim_name: Str, today: Date) -> Text {
  """
    Dear {victim_name},

    {inmate.name} (booking number {inmate.booking_number}) {news(inmate, today)}

    This replaces any earlier notice about this person. You are receiving it because you asked to be told of their release. To change or withdraw that request, contact the county records office.
    """
}

fn news(inmate: Inmate, today: Date) -> Text {
  if inmate.left_on is some(day) { return "was released on {in_words(day)}." }
  date = in_words(inmate.release_date)
  if inmate.release_date <= today {
    "became due for release on {date}, and may be released at any time."
  } else {
    "is expected to be released on {date}. We will write again if that date changes."
  }
}

fn in_words(date: Date) -> Text { zone.format("%A, %B %-d, %Y", date.start_of_day()) }
