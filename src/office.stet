// The office's settings, and its calendar.
import settings
import time { Date }
import tzdata
import zone
import ./timing { NoticeDays }

pub data Office { local: zone.Zone, notice_days: NoticeDays }

// TIME_ZONE has no default, since a wrong one would put releases on the wrong day.
pub fn from_settings() -> Office {
  local = settings.parsed("TIME_ZONE", tzdata.load, "a zone such as America/Chicago")
    else fail settings.invalid("TIME_ZONE", "it isn't set")
  Office { local, notice_days: settings.int("NOTICE_DAYS", 1, 365) else 30 }
}

pub fn current() -> Frozen<Office> { settings.Given<Office>.get() }

pub fn notice_days() -> NoticeDays { current().notice_days }

pub fn date_of(moment: Moment) -> Date { current().local.to_local(moment).date }

pub fn today() -> Date { date_of(Clock.now()) }

const mornings: zone.Cron = zone.parse_cron("0 5 * * *")

// The next time that the office's clocks show 05:00.
pub fn next_morning() -> Moment {
  mornings.next(current().local, Clock.now()) else panic("it's before the year 10000")
}
