// A case is one person's record, with everything that decides their release. This module says who
// is owed what, and when. Nothing here touches the database or the clock, which case_store.stet
// does.
import json { Json }
import sql { Row }
import time { Date }
import zone { Zone }
import ./custody { Custody }
import ./sentences { RecordDate, SentenceDays }
import ./timing { Notice, NoticeDays, Release }

pub type Status = in_custody | released | transferred
pub Status is Json
pub Status is Row

pub data Inmate is Row {
  id: Int,
  booking_number: Text,
  name: Text,
  unit: Text,
  sentence_start: RecordDate,
  sentence_days: SentenceDays,
  release_date: Date,
  status: Status,
  left_on: Date?,
}

// A victim who hasn't withdrawn. `retry_at` is set if the last attempt to mail them failed, was cut
// short, or is a repeat that hasn't been confirmed yet.
pub data Victim {
  id: Int,
  name: Text,
  email: Text?,
  email_version: Int = 0,  // Each change to the email adds one.
  notices: List<Notice>,
  retry_at: Moment? = none,
}

// A case as it stands `today`.
pub data Case {
  inmate: Inmate,
  custody: Custody,
  victims: List<Victim>,
  notice_days: NoticeDays,
  today: Date,
}

// Gives someone in custody the release date that they have today. A closed case keeps its own.
pub fn Case.up_to_date(take self) -> Case {
  claim if @inmate.status == :in_custody {
    result.inmate.release_date == result.custody.release_date(result.today)
  }

  claim if @inmate.status != :in_custody { result.inmate == @inmate }

  var case = self
  if case.inmate.status == :in_custody {
    case.inmate.release_date = case.custody.release_date(case.today)
  }

  case
}

// The release that victims are told of. Every notice and every late flag starts from this.
pub fn Case.release(self) -> Release? {
  claim (result is none) == any hold in @custody.holds { hold.lifted_on is none }
  claim if result is some(release) {
    release.date == @inmate.release_date and release.notice_days == @notice_days
  }

  if @custody.is_held() { return none }
  Release { date: @inmate.release_date, notice_days: @notice_days }
}

// Returns the day on which the victim is to be told, or none if there's nothing to tell them.
pub fn Case.notice_day(self, victim: Victim) -> Date? {
  claim if @release() is some(release) {
    result == release.notice_day(victim.notices, @today)
  } else {
    result is none
  }

  // No clerk is asked to announce the release of a person whom an agency wants.
  claim if result is not none {
    every hold in @custody.holds { hold.lifted_on is not none }
  }

  (try @release()).notice_day(victim.notices, @today)
}

// Returns the victim's `owed_from`, which is saved, and from which the due list has them. It's
// their notice day, except that a notice that's owed at once keeps the day on which it first fell
// due. That's because a list that was begun yesterday is still sorted by who was due then.
pub fn Case.owed_from(self, victim: Victim, previous: Date?) -> Date? {
  claim (result is none) == (@notice_day(victim) is none)
  claim if victim.notices.size == 0 or previous is none { result == @notice_day(victim) }
  claim if victim.notices.size > 0 and previous is some(kept) and @notice_day(victim) is some(day) {
    result is some(from) and from.day_number() == min(kept.day_number(), day.day_number())
  }

  // Whatever was saved before, the due list and the mailer agree on who is to be told by today.
  claim if result is some(from) and @notice_day(victim) is some(day) {
    (from.day_number() <= @today.day_number()) == (day.day_number() <= @today.day_number())
  }

  day = try @notice_day(victim)
  if not victim.notices.is_empty() and previous is some(kept) and kept <= day { kept } else { day }
}

// Returns the day on which the victim is to be mailed.
pub fn Case.mail_day(self, victim: Victim) -> Date? {
  claim if victim.email is none { result is none } else { result == @notice_day(victim) }

  if victim.email is none { none } else { @notice_day(victim) }
}

// Returns when the victim may next be mailed, where `local` is the office's zone.
pub fn Case.mail_time(self, victim: Victim, local: Zone) -> Moment? {
  claim (result is none) == (@mail_day(victim) is none)

  // Only a failed attempt puts a mail off past the start of its day, and only until the retry.
  claim if result is some(at) and @mail_day(victim) is some(day) {
    at >= local.start_of_day(day) and (at == local.start_of_day(day) or victim.retry_at == some(at))
  }

  claim if result is some(at) and victim.retry_at is some(retry_at) { at >= retry_at }

  earliest = local.start_of_day(try @mail_day(victim))
  max(earliest, victim.retry_at else earliest)
}

// Returns who is to be mailed next, and when.
pub fn Case.next_mail(self, local: Zone) -> (Victim, Moment)? {
  claim (result is none) == every victim in @victims { @mail_day(victim) is none }
  claim if result is some((chosen, at)) {
    @victims.has(chosen) and @mail_time(chosen, local) == some(at)
  }

  // Nobody who is owed a mail is passed over for someone whose time is later. So a victim whose
  // mail has failed waits behind everyone who was due by then.
  claim every victim in @victims {
    if @mail_time(victim, local) is some(own) { result is some((_, at)) and at <= own }
  }

  owed = @victims.filter_map(victim => some((copy victim, try @mail_time(victim, local))))
  owed.min_by(((_, at)) => at)
}

// Returns the day after which the release is flagged as late, or none if it won't be.
pub fn Case.late_after(self) -> Date? {
  claim (result is none)
    == (@release() is none
      or (@release() is some(release)
        and every victim in @victims { timing.is_timely(victim.notices, release) }))
  claim if result is some(day) {
    day.day_number() == @inmate.release_date.day_number() - @notice_days
  }

  (try @release()).late_after(@victims.map(victim => victim.notices))
}
