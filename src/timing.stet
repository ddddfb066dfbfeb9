// When a victim is mailed, and when a release is late. Nothing here touches the database or the
// clock.
import time { Date }
import ./sentences { days_after }

pub type NoticeDays = Int where 1 <= it <= 365

// A first notice goes out this long before it has to, so that an outage needn't make it late.
const head_start_days = 7

// The last notice that went to the relay for a victim. `sent_on` is none unless the relay confirmed
// it, and then the victim may or may not have it.
pub data Notice { release_date: Date, sent_on: Date? }

// A release that's expected on `date`. Someone who is held has none.
pub data Release { date: Date, notice_days: NoticeDays }

pub spec fn is_timely(last: Notice?, release: Release) -> Bool {
  last is some(notice)
    and notice.release_date == release.date
    and notice.sent_on is some(sent_on)
    and release.date.day_number() - sent_on.day_number() >= release.notice_days
}

// The last day on which a notice is in time.
fn Release.deadline(self) -> Date { days_after(@date, -@notice_days) }

// Returns the day on which the victim was told this date. Only their last notice counts, since
// that's the one they'll go by.
fn Release.told_on(self, last: Notice?) -> Date? {
  notice = try last
  if notice.release_date == @date { notice.sent_on } else { none }
}

// Returns the day after which the release is flagged as late, given each victim's last notice. It's
// none if they've all been told in time.
pub fn Release.late_after(self, last_notices: [Notice?]) -> Date? {
  claim (result is none) == every last in last_notices { is_timely(last, self) }
  claim if result is some(day) { day.day_number() == @date.day_number() - @notice_days }

  // No release day comes with a victim neither told in time nor flagged.
  claim every last in last_notices {
    is_timely(last, self) or (result is some(day) and day.day_number() < @date.day_number())
  }

  deadline = @deadline()
  are_all_told = last_notices.all(last => @told_on(last) is some(day) and day <= deadline)
  if are_all_told { none } else { deadline }
}

// Returns the day from which a victim is owed a mail, or none if they know the date.
pub fn Release.mail_day(self, last: Notice?, today: Date) -> Date? {
  claim (result is none)
    == (last is some(notice) and notice.release_date == @date and notice.sent_on is not none)

  // A mail is never put off until it's too late, and nobody is left with a wrong date for a day.
  claim if result is some(day) { @date.day_number() - day.day_number() >= @notice_days + 7 }
  claim if result is some(day) and last is not none { day.day_number() <= today.day_number() }

  if @told_on(last) is not none { return none }
  usual = days_after(@deadline(), -head_start_days)
  if last is not none and today < usual { today } else { usual }
}
