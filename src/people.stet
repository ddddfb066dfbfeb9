// A person as staff are shown them.
import json { Json }
import sql { Row }
import time { Date }
import ./access { Inmates, NoticeRequest, Scope }
import ./cases { Status }
import ./office

pub data Person is Row {
  id: Int,
  booking_number: Text,
  name: Text,
  unit: Text,
  sentence_start: Date,
  sentence_days: Int,
  release_date: Date,
  days_left: Int,
  status: Status,
  left_on: Date?,
  is_held: Bool,
  held_for: Text?,  // The agencies that have an active hold, joined. See also agencies.stet.
  notice_requested: Bool,
  notice_due: Bool,
  notice_late: Bool,
}

pub Person is Json { writes_null = true }

// A release turns late, and a notice falls due, by the calendar alone, even if no job is running.
// These two define the flags for any day, since a list may be sorted by an earlier day's.

// Of a row of inmates.
pub fn notice_late(day: Date) -> sql.Fragment<Inmates> {
  "coalesce(late_after < {day}::date, false)"
}

// Of one person's rows of `notice_requests`, which is given the day.
pub fn notice_due() -> sql.Fragment<NoticeRequest> { "bool_or(is_due) is true" }

// Holds are read from their own table each time, so no list depends on a stored copy of them.
//
// Join other tables as these are. Postgres would run a subquery in the list of columns again for
// each time that a filter names it.
pub fn in_scope(scope: Scope) -> sql.Rows<Person> {
  today = office.today()
  active_holds = scope.holds().where("lifted_on is null")
  """
    select id, booking_number, name, unit, sentence_start, sentence_days, release_date,
      release_date - {today}::date as days_left, status, left_on, is_held, held_for,
      notice_requested, notice_due, {notice_late(today)} as notice_late
    from {scope.inmates()} person,
      lateral (
        select count(*) > 0 as is_held, string_agg(distinct agency, '; ' order by agency) as held_for
        from {active_holds} active where active.inmate_id = person.id) holds,
      lateral (
        select count(*) > 0 as notice_requested, {notice_due()} as notice_due
        from {scope.notice_requests(today)} request where request.inmate_id = person.id) requests
    """
}
