// When a victim is owed a notice, and when a release is late. Nothing here touches the database or
// the clock.
import time { Date }
import ./sentences { days_after }

pub type NoticeDays = Int where 1 <= it <= 365

// A first notice goes out this long before it has to, so that an outage needn't make it late.
// The claims on `notice_day` and the database's rule owed_notice_is_listed each repeat the number.
const head_start_days = 7

// A mail that went to the relay, or a contact that reached the victim. `sent_on` is none for a mail
// that the relay didn't confirm, which the victim may or may not have. Lists are oldest first.
pub data Notice { release_date: Date, sent_on: Date? }

// A release that's expected on `date`. Someone who is held has none.
pub data Release { date: Date, notice_days: NoticeDays }

// Neither this notice nor any later one named another date.
spec fn still_counts(notices: [Notice], at: Int, release: Release) -> Bool {
  every later in 0..notices.size {
    if later >= at { notices[later].release_date == release.date }
  }
}

pub spec fn knows_date(notices: [Notice], release: Release) -> Bool {
  any at in 0..notices.size {
    still_counts(notices, at, release) and notices[at].sent_on is not none
  }
}

pub spec fn is_timely(notices: [Notice], release: Release) -> Bool {
  any at in 0..notices.size {
    still_counts(notices, at, release)
      and notices[at].sent_on is some(sent_on)
      and release.date.day_number() - sent_on.day_number() >= release.notice_days
  }
}

// The last day on which a notice is in time.
fn Release.deadline(self) -> Date { days_after(@date, -@notice_days) }

// Returns the day on which the victim was first told this date, since they last heard of another.
fn Release.told_on(self, notices: [Notice]) -> Date? {
  claim (result is not none) == knows_date(notices, self)
  claim (result is some(day) and @date.day_number() - day.day_number() >= @notice_days)
    == is_timely(notices, self)

  var earliest: Date? = none
  for notice in notices {
    if notice.release_date != @date {
      earliest = none
    } else if notice.sent_on is some(day) {
      earliest = min(day, earliest else day)
    }
  }

  earliest
}

// Returns the day after which the release is flagged as late, given each victim's notices. It's
// none if they've all been told in time.
pub fn Release.late_after(self, by_victim: [List<Notice>]) -> Date? {
  claim (result is none) == every notices in by_victim { is_timely(notices, self) }
  claim if result is some(day) { day.day_number() == @date.day_number() - @notice_days }

  claim every today: Date {
    (result is some(day) and day.day_number() < today.day_number())
      == any notices in by_victim { makes_late(notices, self, today) }
  }

  // No release day comes with a victim neither told in time nor flagged.
  claim every notices in by_victim {
    is_timely(notices, self) or (result is some(day) and day.day_number() < @date.day_number())
  }

  deadline = @deadline()
  are_all_told = by_victim.all(notices => @told_on(notices) is some(day) and day <= deadline)
  if are_all_told { none } else { deadline }
}

// A victim makes the release late if its deadline has gone by, and they weren't told by then.
spec fn makes_late(notices: [Notice], release: Release, today: Date) -> Bool {
  release.date.day_number() - today.day_number() < release.notice_days
    and not is_timely(notices, release)
}

// A clerk can't clear today's flag by telling a victim now, or set it by repeating the date.
pub proof fn contact_keeps_flag(release: Release, before: [Notice], after: [Notice], today: Date) {
  require after == before + [Notice { release_date: release.date, sent_on: today }]

  claim makes_late(after, release, today) == makes_late(before, release, today)
  claim knows_date(after, release)
}

// Whatever date a victim is told, that can't clear today's flag. Another date sets it, if the
// deadline has gone by.
pub proof fn no_contact_clears_flag(
  release: Release,
  before: [Notice],
  after: [Notice],
  named: Date,
  today: Date,
) {
  require after == before + [Notice { release_date: named, sent_on: today }]

  claim if makes_late(before, release, today) { makes_late(after, release, today) }
  claim if named != release.date {
    makes_late(after, release, today)
      == (release.date.day_number() - today.day_number() < release.notice_days)
  }
}

// Returns the day on which a victim is to be told, or none if they know the date. It may have gone
// by. For one who has had a notice, it's today at the latest.
pub fn Release.notice_day(self, notices: [Notice], today: Date) -> Date? {
  claim (result is none) == knows_date(notices, self)

  // A notice is never put off until it's too late, and nobody is left with a wrong date for a day.
  claim if result is some(day) { @date.day_number() - day.day_number() >= @notice_days + 7 }
  claim if result is some(day) and notices.size > 0 { day.day_number() <= today.day_number() }

  // Nobody who last heard another date is taken to know this one.
  claim if notices.last() is some(latest) and latest.release_date != @date { result is not none }

  // A first notice isn't owed any sooner.
  claim if result is some(day) and notices.size == 0 {
    @date.day_number() - day.day_number() == @notice_days + 7
  }

  if @told_on(notices) is not none { return none }
  usual = days_after(@deadline(), -head_start_days)
  if not notices.is_empty() and today < usual { today } else { usual }
}
