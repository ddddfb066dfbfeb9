// A case is one person's record, with everything that decides their release. Every change to one
// locks the inmate's row first, and recomputes what depends on it before it commits.
import error
import json { Json }
import sql { Row }
import time { Date }
import zone { Zone }
import server/db { Tx }
import ./access { Scope }
import ./custody { Custody, Hold }
import ./office
import ./sentences { Credit, RecordDate, Sentence, SentenceDays }
import ./timing { Notice, NoticeDays, Release }

pub type Status = in_custody | released | transferred
pub Status is Json
pub Status is Row

pub data Inmate is Row {
  id: Int,
  booking_number: Text,
  name: Text,
  unit: Text,
  sentence_start: RecordDate,
  sentence_days: SentenceDays,
  release_date: Date,
  status: Status,
  left_on: Date?,
}

// A victim who hasn't withdrawn. `retry_at` is set if the last attempt to mail them failed, was cut
// short, or is a repeat that hasn't been confirmed yet.
pub data Victim {
  id: Int,
  name: Text,
  email: Text?,
  email_version: Int = 0,  // Each change to the email adds one.
  notices: List<Notice>,
  retry_at: Moment? = none,
  saved_owed_from: Date? = none,
}

// A case as it stands `today`. Its inmate's row is locked.
pub data Case {
  inmate: Inmate,
  custody: Custody,
  victims: List<Victim>,
  notice_days: NoticeDays,
  today: Date,
}

// The release that victims are told of. Every notice and every late flag starts from this.
pub fn Case.release(self) -> Release? {
  claim (result is none) == any hold in @custody.holds { hold.lifted_on is none }
  claim if result is some(release) {
    release.date == @inmate.release_date and release.notice_days == @notice_days
  }

  if @custody.is_held() { return none }
  Release { date: @inmate.release_date, notice_days: @notice_days }
}

// Returns the day from which the victim is owed a notice, or none if there's nothing to tell them.
pub fn Case.owed_from(self, victim: Victim) -> Date? {
  claim if @release() is some(release) {
    result == release.owed_from(victim.notices, @today)
  } else {
    result is none
  }

  // No clerk is asked to announce the release of a person whom an agency wants.
  claim if result is not none {
    every hold in @custody.holds { hold.lifted_on is not none }
  }

  (try @release()).owed_from(victim.notices, @today)
}

// Returns the day from which the victim is owed a mail.
pub fn Case.mail_day(self, victim: Victim) -> Date? {
  claim if victim.email is none { result is none } else { result == @owed_from(victim) }

  if victim.email is none { none } else { @owed_from(victim) }
}

// Returns when the victim may next be mailed, where `local` is the office's zone.
pub fn Case.mail_time(self, victim: Victim, local: Zone) -> Moment? {
  claim (result is none) == (@mail_day(victim) is none)

  // Only a failed attempt puts a mail off past the start of its day, and only until the retry.
  claim if result is some(at) and @mail_day(victim) is some(day) {
    at >= local.start_of_day(day) and (at == local.start_of_day(day) or victim.retry_at == some(at))
  }

  claim if result is some(at) and victim.retry_at is some(retry_at) { at >= retry_at }

  earliest = local.start_of_day(try @mail_day(victim))
  max(earliest, victim.retry_at else earliest)
}

// Returns who is to be mailed next, and when.
pub fn Case.next_mail(self, local: Zone) -> (Victim, Moment)? {
  claim (result is none) == every victim in @victims { @mail_day(victim) is none }
  claim if result is some((chosen, at)) {
    @victims.has(chosen) and @mail_time(chosen, local) == some(at)
  }

  // Nobody who is owed a mail is passed over for someone whose time is later. So a victim whose
  // mail has failed waits behind everyone who was due by then.
  claim every victim in @victims {
    if @mail_time(victim, local) is some(own) { result is some((_, at)) and at <= own }
  }

  owed = @victims.filter_map(victim => some((copy victim, try @mail_time(victim, local))))
  owed.min_by(((_, at)) => at)
}

// Returns the day after which the release is flagged as late, or none if it won't be.
fn Case.late_after(self) -> Date? {
  claim (result is none)
    == (@release() is none
      or (@release() is some(release)
        and every victim in @victims { timing.is_timely(victim.notices, release) }))
  claim if result is some(day) {
    day.day_number() == @inmate.release_date.day_number() - @notice_days
  }

  (try @release()).late_after(@victims.map(victim => victim.notices))
}

// Someone outside the scope gets 404, as if they didn't exist, since the SQL leaves them out.
fn visible(scope: Scope, id: Int, take found: Inmate?) -> Inmate {
  claim if succeeds { result.id == id and scope.has(result.unit) }

  inmate = error.found(found)
  if inmate.id != id or not scope.has(inmate.unit) { panic("found the wrong person") }
  inmate
}

fn lock(edit tx: Tx, scope: Scope, id: Int) -> Inmate {
  visible(scope, id, tx.find_for_update<Inmate>(scope.inmates(), id))
}

pub fn require_visible(edit tx: Tx, scope: Scope, id: Int) {
  _ = visible(scope, id, tx.find<Inmate>(scope.inmates(), id))
}

// Makes a change to a case, even a closed one, and brings the rest of it up to date. A rule in
// main.stet has every write to a case come through here.
pub inline fn amend<R: Owned>(
  edit tx: Tx,
  scope: Scope,
  id: Int,
  write: fn(edit Tx, Inmate) -> R fails error.Error,
) -> R {
  claim if succeeds {
    after call_write returned _ { recompute(id: id) returned _ }
  }

  inmate = lock(edit tx, scope, id)
  written = call_write(edit tx, inmate, write)
  _ = recompute(edit tx, scope, id)
  written
}

// A claim can't name a closure's call, but it can name this.
inline fn call_write<R: Owned>(
  edit tx: Tx,
  inmate: Inmate,
  write: fn(edit Tx, Inmate) -> R fails error.Error,
) -> R {
  write(edit tx, inmate)
}

// Like `amend`, but refuses a case that's closed because its person has left.
pub inline fn change<R: Owned>(
  edit tx: Tx,
  scope: Scope,
  id: Int,
  write: fn(edit Tx) -> R fails error.Error,
) -> R {
  amend(edit tx, scope, id, (same, inmate) => {
    if inmate.status != :in_custody {
      fail error.conflict("This person has left.", code: "already_left")
    }

    write(edit same)
  })
}

fn custody_of(edit tx: Tx, scope: Scope, inmate: Inmate) -> Custody {
  Custody {
    sentence: Sentence { starts_on: inmate.sentence_start, days: inmate.sentence_days },
    credits: tx.all<Credit>("select days, effective_on from {scope.credits_of(inmate.id)}"),
    holds: tx.all<Hold>("select lifted_on from {scope.holds_of(inmate.id)}"),
  }
}

data VictimRow is Row {
  id: Int,
  name: Text,
  email: Text?,
  email_version: Int,
  retry_at: Moment?,
  owed_from: Date?,
  release_dates: List<Date>,  // This and `days_sent` have an item for each of their notices.
  days_sent: List<Date?>,
}

fn VictimRow.victim(self) -> Victim {
  Victim {
    id: @id,
    name: @name,
    email: @email,
    email_version: @email_version,
    notices: List.filled_by(@release_dates.size, at => Notice {
      release_date: @release_dates[at],
      sent_on: @days_sent[at],
    }),
    retry_at: @retry_at,
    saved_owed_from: @owed_from,
  }
}

fn victims_of(edit tx: Tx, scope: Scope, id: Int) -> List<Victim> {
  rows = tx.all<VictimRow>("""
    select victim.id, name, email, email_version, retry_at, owed_from, release_dates, days_sent
    from {scope.victims_of(id)} victim, lateral (
      select coalesce(array_agg(release_date order by id), array[]::date[]) as release_dates,
        coalesce(array_agg(sent_on order by id), array[]::date[]) as days_sent
      from {scope.notices_of(id)} notice
      where notice.victim_id = victim.id and notice.tried_on is null) notices
    where victim.withdrawn_on is null order by victim.id
    """)
  rows.map(row => row.victim())
}

// Reads the case of an inmate whose row is locked, with the release date that it has today.
pub fn current(edit tx: Tx, scope: Scope, inmate: Inmate) -> Case {
  claim if succeeds and inmate.status == :in_custody {
    result.inmate.release_date == result.custody.release_date(result.today)
  }

  claim if succeeds and inmate.status != :in_custody { result.inmate == inmate }

  var case = Case {
    inmate,
    custody: custody_of(edit tx, scope, inmate),
    victims: victims_of(edit tx, scope, inmate.id),
    notice_days: office.notice_days(),
    today: office.today(),
  }

  if inmate.status == :in_custody {
    case.inmate.release_date = case.custody.release_date(case.today)
  }

  case
}

// A notice that's owed at once keeps the day on which it fell due, since a list that was begun
// yesterday is still sorted by who was due then.
fn Victim.keeps_saved_day(self, owed_from: Date?) -> Bool {
  if @saved_owed_from is some(saved) and owed_from is some(day) and not @notices.is_empty() {
    return saved <= day
  }

  @saved_owed_from == owed_from
}

// A case's victims have at most three new days between them, so this sends a statement for each.
fn save_owed_from(edit tx: Tx, scope: Scope, case: Case) {
  var ids_by_day = Map<Date?, List<Int>>()
  for victim in case.victims {
    day = case.owed_from(victim)
    if not victim.keeps_saved_day(day) { ids_by_day.get_or_insert(day, []).push(victim.id) }
  }

  for day, ids in ids_by_day {
    tx.must_change("""
      update {scope.victims_of(case.inmate.id)} set owed_from = {day} where id = any({ids})
      """)
  }
}

// Saves what follows from the case's facts today. A closed case keeps its date and its flag.
pub fn recompute(edit tx: Tx, scope: Scope, id: Int) -> Case {
  inmate = lock(edit tx, scope, id)
  case = current(edit tx, scope, inmate)

  // A victim who wasn't reached before a release is still told of it.
  save_owed_from(edit tx, scope, case)
  mail_due_at = case.next_mail(office.current().local).map(((_, at)) => at)
  if inmate.status == :in_custody {
    tx.must_change("""
      update {scope.inmates()}
      set release_date = {case.inmate.release_date}, notice_days = {case.notice_days},
        late_after = {case.late_after()}, recompute_at = {office.next_morning()},
        mail_due_at = {mail_due_at}
      where id = {id}
      """)
  } else {
    tx.must_change("update {scope.inmates()} set mail_due_at = {mail_due_at} where id = {id}")
  }

  case
}
