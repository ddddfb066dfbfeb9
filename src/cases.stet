// A case is one person's record, with everything that decides their release. This module says who
// is owed what, and when. Nothing here touches the database or the clock, which case_store.stet
// does.
import json { Json }
import sql { Row }
import time { Date }
import zone { Zone }
import ./custody { Custody }
import ./sentences { RecordDate, SentenceDays }
import ./timing { Notice, NoticeDays, Release }

pub type Status = in_custody | released | transferred
pub Status is Json
pub Status is Row

pub data Inmate is Row {
  id: Int,
  booking_number: Text,
  name: Text,
  unit: Text,
  sentence_start: RecordDate,
  sentence_days: SentenceDays,
  release_date: Date,
  status: Status,
  left_on: Date?,
}

// A victim who hasn't withdrawn. `retry_at` is set if the last attempt to mail them failed, was cut
// short, or is a repeat that hasn't been confirmed yet.
pub data Victim {
  id: Int,
  name: Text,
  email: Text?,
  email_version: Int = 0,  // Each change to the email adds one.
  notices: List<Notice>,
  retry_at: Moment? = none,
  saved_owed_from: Date? = none,
}

// A case as it stands `today`.
pub data Case {
  inmate: Inmate,
  custody: Custody,
  victims: List<Victim>,
  notice_days: NoticeDays,
  today: Date,
}

// The release that victims are told of. Every notice and every late flag starts from this.
pub fn Case.release(self) -> Release? {
  claim (result is none) == any hold in @custody.holds { hold.lifted_on is none }
  claim if result is some(release) {
    release.date == @inmate.release_date and release.notice_days == @notice_days
  }

  if @custody.is_held() { return none }
  Release { date: @inmate.release_date, notice_days: @notice_days }
}

// Returns the day from which the victim is owed a notice, or none if there's nothing to tell them.
pub fn Case.owed_from(self, victim: Victim) -> Date? {
  claim if @release() is some(release) {
    result == release.owed_from(victim.notices, @today)
  } else {
    result is none
  }

  // No clerk is asked to announce the release of a person whom an agency wants.
  claim if result is not none {
    every hold in @custody.holds { hold.lifted_on is not none }
  }

  (try @release()).owed_from(victim.notices, @today)
}

// Returns the day from which the victim is owed a mail.
pub fn Case.mail_day(self, victim: Victim) -> Date? {
  claim if victim.email is none { result is none } else { result == @owed_from(victim) }

  if victim.email is none { none } else { @owed_from(victim) }
}

// Returns when the victim may next be mailed, where `local` is the office's zone.
pub fn Case.mail_time(self, victim: Victim, local: Zone) -> Moment? {
  claim (result is none) == (@mail_day(victim) is none)

  // Only a failed attempt puts a mail off past the start of its day, and only until the retry.
  claim if result is some(at) and @mail_day(victim) is some(day) {
    at >= local.start_of_day(day) and (at == local.start_of_day(day) or victim.retry_at == some(at))
  }

  claim if result is some(at) and victim.retry_at is some(retry_at) { at >= retry_at }

  earliest = local.start_of_day(try @mail_day(victim))
  max(earliest, victim.retry_at else earliest)
}

// Returns who is to be mailed next, and when.
pub fn Case.next_mail(self, local: Zone) -> (Victim, Moment)? {
  claim (result is none) == every victim in @victims { @mail_day(victim) is none }
  claim if result is some((chosen, at)) {
    @victims.has(chosen) and @mail_time(chosen, local) == some(at)
  }

  // Nobody who is owed a mail is passed over for someone whose time is later. So a victim whose
  // mail has failed waits behind everyone who was due by then.
  claim every victim in @victims {
    if @mail_time(victim, local) is some(own) { result is some((_, at)) and at <= own }
  }

  owed = @victims.filter_map(victim => some((copy victim, try @mail_time(victim, local))))
  owed.min_by(((_, at)) => at)
}

// Returns the day after which the release is flagged as late, or none if it won't be.
pub fn Case.late_after(self) -> Date? {
  claim (result is none)
    == (@release() is none
      or (@release() is some(release)
        and every victim in @victims { timing.is_timely(victim.notices, release) }))
  claim if result is some(day) {
    day.day_number() == @inmate.release_date.day_number() - @notice_days
  }

  (try @release()).late_after(@victims.map(victim => victim.notices))
}
