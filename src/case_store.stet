// Locks, reads and saves cases. Every change to one locks the inmate's row first, and recomputes
// what depends on it before it commits.
//
// main.stet claims that no viewer changes a case or reads its victims. Each function on the way
// there requires that of its callers, so that the proof never has to follow a long chain of calls.
import error
import sql { Row }
import time { Date }
import server/db { Tx }
import ./access { Scope }
import ./cases { Case, Inmate, Victim }
import ./custody { Custody, Hold }
import ./office
import ./refusals
import ./sentences { Credit, Sentence }
import ./timing { Notice }

// Someone outside the scope gets 404, as if they didn't exist, since the SQL leaves them out.
fn visible(scope: Scope, id: Int, take found: Inmate?) -> Inmate {
  claim if succeeds { result.id == id and scope.has(result.unit) }

  inmate = error.found(found)
  if inmate.id != id or not scope.has(inmate.unit) { panic("found the wrong person") }
  inmate
}

fn lock(edit tx: Tx, scope: Scope, id: Int) -> Inmate {
  visible(scope, id, tx.find_for_update<Inmate>(scope.inmates(), id))
}

pub fn require_visible(edit tx: Tx, scope: Scope, id: Int) {
  _ = visible(scope, id, tx.find<Inmate>(scope.inmates(), id))
}

// Makes a change to a case, even a closed one, and brings the rest of it up to date. A rule in
// main.stet has every write to a case come through here.
pub inline fn amend<R: Owned>(
  edit tx: Tx,
  scope: Scope,
  id: Int,
  write: fn(edit Tx, Inmate) -> R fails error.Error,
) -> R {
  proved require scope.role != :viewer
  claim if succeeds {
    after call_write returned _ { recompute(id: id) returned _ }
  }

  inmate = lock(edit tx, scope, id)
  written = call_write(edit tx, inmate, write)
  _ = recompute(edit tx, scope, id)
  written
}

// A claim can't name a closure's call, but it can name this.
inline fn call_write<R: Owned>(
  edit tx: Tx,
  inmate: Inmate,
  write: fn(edit Tx, Inmate) -> R fails error.Error,
) -> R {
  write(edit tx, inmate)
}

// Like `amend`, but refuses a case that's closed because its person has left.
pub inline fn change<R: Owned>(
  edit tx: Tx,
  scope: Scope,
  id: Int,
  write: fn(edit Tx) -> R fails error.Error,
) -> R {
  proved require scope.role != :viewer

  amend(edit tx, scope, id, (same, inmate) => {
    if inmate.status != :in_custody { fail refusals.already_left() }

    write(edit same)
  })
}

fn read_custody(edit tx: Tx, scope: Scope, inmate: Inmate) -> Custody {
  Custody {
    sentence: Sentence { starts_on: inmate.sentence_start, days: inmate.sentence_days },
    credits: tx.all<Credit>("select days, effective_on from {scope.credits_of(inmate.id)}"),
    holds: tx.all<Hold>("select lifted_on from {scope.holds_of(inmate.id)}"),
  }
}

data VictimRow is Row {
  id: Int,
  name: Text,
  email: Text?,
  email_version: Int,
  retry_at: Moment?,
  owed_from: Date?,
  release_dates: List<Date>,  // This and `days_sent` have an item for each of their notices.
  days_sent: List<Date?>,
}

fn VictimRow.victim(self) -> Victim {
  Victim {
    id: @id,
    name: @name,
    email: @email,
    email_version: @email_version,
    notices: List.filled_by(@release_dates.size, at => Notice {
      release_date: @release_dates[at],
      sent_on: @days_sent[at],
    }),
    retry_at: @retry_at,
  }
}

fn read_victims(edit tx: Tx, scope: Scope, id: Int) -> List<VictimRow> {
  proved require scope.role != :viewer

  tx.all<VictimRow>("""
    select victim.id, name, email, email_version, retry_at, owed_from, release_dates, days_sent
    from {scope.victims_of(id)} victim, lateral (
      select coalesce(array_agg(release_date order by id), array[]::date[]) as release_dates,
        coalesce(array_agg(sent_on order by id), array[]::date[]) as days_sent
      from {scope.notices_of(id)} notice
      where notice.victim_id = victim.id and notice.tried_on is null) notices
    where victim.withdrawn_on is null order by victim.id
    """)
}

fn read_case(edit tx: Tx, scope: Scope, inmate: Inmate, victims: [VictimRow]) -> Case {
  Case {
    inmate,
    custody: read_custody(edit tx, scope, inmate),
    victims: victims.map(row => row.victim()),
    notice_days: office.notice_days(),
    today: office.today(),
  }.up_to_date()
}

// Reads the case of an inmate whose row is locked, with the release date that it has today.
pub fn current(edit tx: Tx, scope: Scope, inmate: Inmate) -> Case {
  proved require scope.role != :viewer
  claim if succeeds and inmate.status == :in_custody {
    result.inmate.release_date == result.custody.release_date(result.today)
  }

  claim if succeeds and inmate.status != :in_custody { result.inmate == inmate }

  victims = read_victims(edit tx, scope, inmate.id)
  read_case(edit tx, scope, inmate, victims)
}

// A case's victims have at most three new days between them, so this sends a statement for each.
// `rows` are the ones that the case's victims were read from, in the same order.
fn save_owed_from(edit tx: Tx, scope: Scope, case: Case, rows: [VictimRow]) {
  var ids_by_day = Map<Date?, List<Int>>()
  for at, victim in case.victims {
    day = case.owed_from(victim, previous: rows[at].owed_from)
    if day != rows[at].owed_from { ids_by_day.get_or_insert(day, []).push(victim.id) }
  }

  for day, ids in ids_by_day {
    tx.must_change("""
      update {scope.victims_of(case.inmate.id)} set owed_from = {day} where id = any({ids})
      """)
  }
}

// Saves what follows from the case's facts today. A closed case keeps its date and its flag.
pub fn recompute(edit tx: Tx, scope: Scope, id: Int) -> Case {
  proved require scope.role != :viewer

  inmate = lock(edit tx, scope, id)
  victims = read_victims(edit tx, scope, id)
  case = read_case(edit tx, scope, inmate, victims)

  // A victim who wasn't reached before a release is still told of it.
  save_owed_from(edit tx, scope, case, victims)
  mail_due_at = case.next_mail(office.current().local).map(((_, at)) => at)
  if inmate.status == :in_custody {
    tx.must_change("""
      update {scope.inmates()}
      set release_date = {case.inmate.release_date}, notice_days = {case.notice_days},
        late_after = {case.late_after()}, recompute_at = {office.next_morning()},
        mail_due_at = {mail_due_at}
      where id = {id}
      """)
  } else {
    tx.must_change("update {scope.inmates()} set mail_due_at = {mail_due_at} where id = {id}")
  }

  case
}
