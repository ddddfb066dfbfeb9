// The log of notices, and the contacts that clerks record in it. Only clerks see it, since it says
// who the victims are.
import json { Json }
import sql { Row }
import time { Date }
import server/db { Page, Tx }
import server/http
import server/verbs { Verbs }
import ./access { Clerk, Scope }
import ./api { Line, Paging }
import ./case_store
import ./cases { Case }
import ./office
import ./refusals
import ./victims { ListedVictim }

pub fn add_routes(edit router: http.Router<Text>) {
  router.query("GET /notices", list_notices)
  router.change("POST /inmates/:id/victims/:victim_id/notices", record_contact)
}

type Method = email | phone | post | in_person
Method is Json
Method is Row

// `sent_at` and `sent_on` are null for a try, or if the relay never confirmed the mail. There's no
// `id`, whose gaps would count other units' notices.
data LoggedNotice is Row {
  inmate_id: Int,
  victim_id: Int,
  method: Method,
  email: Text?,
  recorded_by: Int?,
  release_date: Date,
  body: Text,
  logged_at: Moment,
  sent_at: Moment?,
  sent_on: Date?,
}

LoggedNotice is Json { writes_null = true }

data LogFilter is http.Query { inmate_id: Int? = none }

fn list_notices(
  clerk: Clerk,
  edit tx: Tx,
  filter: LogFilter,
  paging: Paging,
) -> Page<LoggedNotice> {
  var rows = clerk.scope().notices().read_only()
  if filter.inmate_id is some(id) { rows = rows.where("inmate_id = {id}") }
  tx.page<LoggedNotice>(rows, "logged_at desc, victim_id desc", paging.page())
}

type ContactMethod = Method where it != :email, "must be phone, post or in_person"

data Contact is Json {
  method: ContactMethod,
  release_date: Date,
  reached: Bool,
  note: Line,
  other_date: Bool = false,  // Log it even if the date that it named isn't the person's.
}

// Fails with the first reason that the contact can't be logged.
fn Contact.check(self, case: Case, victim: ListedVictim) {
  release = case.release() else fail refusals.held()
  if victim.has_withdrawn() { fail refusals.contact_after_withdrawal() }
  if @release_date == release.date { return }
  if case.inmate.status != :in_custody { fail refusals.date_changed() }
  if not @other_date { fail refusals.other_date_needed() }
}

fn log_contact(
  edit tx: Tx,
  scope: Scope,
  id: Int,
  victim_id: Int,
  contact: Contact,
  clerk_id: Int,
  now: Moment,
) {
  today = office.date_of(now)
  sent_at: Moment? = if contact.reached { now } else { none }
  sent_on: Date? = if contact.reached { today } else { none }
  tried_on: Date? = if contact.reached { none } else { today }

  // The log is paged by time and victim, so a victim's entries mustn't share an instant.
  log = scope.notices_of(id)
  tx.execute("""
    insert into {log}
      (victim_id, method, recorded_by, release_date, body, sent_at, sent_on, tried_on, logged_at)
    values ({victim_id}, {contact.method}, {clerk_id}, {contact.release_date},
      {contact.note}, {sent_at}, {sent_on}, {tried_on},
      (select greatest(now(), max(earlier.logged_at) + interval '1 microsecond')
        from {log} earlier where earlier.victim_id = {victim_id}))
    """)
}

// This works on a closed case too, since a notice is still owed after a release.
fn record_contact(clerk: Clerk, edit tx: Tx, id: Int, victim_id: Int, contact: Contact) {
  scope = clerk.scope()
  case_store.amend(edit tx, scope, id, (same, inmate) => {
    victim = victims.find(edit same, scope, id, victim_id)
    contact.check(case_store.current(edit same, scope, inmate), victim)
    log_contact(edit same, scope, id, victim_id, contact, clerk.account.id, Clock.now())
  })
}
