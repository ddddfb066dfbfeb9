// Mails the notices that are owed, to one victim of a case at a time.
//
// A notice is logged just before the relay can accept it, and marked as sent once it has. So a
// crash can leave one unconfirmed, which is mailed again, but can't leave one out of the log.
import error
import json { Json }
import settings
import smtp
import sql { Row }
import server/db { Tx }
import server/jobs
import server/jobs_sql
import server/mail
import server/row
import ./access
import ./case_store
import ./letters { Letter }
import ./office

pub type Mailer { relay: mail.Relay, sender: smtp.Address }

pub fn from_settings() -> Mailer {
  sender = settings.parsed("MAIL_FROM", smtp.Address.parse, "an email address")
    else fail settings.invalid("MAIL_FROM", "it isn't set")
  var relay = mail.relay("SMTP")
  if settings.has("SMTP_LOGIN") { relay = relay.with_login_from_env("SMTP_LOGIN") }
  Mailer { relay, sender }
}

// A notice is never given up. Even a refusal may only be the relay's sending limit.
pub table Failure | retry_after: Duration {
  not_delivered   | 5m
  unconfirmed     | 1h  // It may have arrived, so don't flood the victim.
  refused         | 24h
}

// A failure sends its victim to the back of the line, but not for more than a day.
claim every failure: Failure { 0s < failure.retry_after <= 24h }

pub Failure is Json
pub Failure is Row

// The least wait after a notice that follows this many unconfirmed ones. Each may have reached the
// victim, and stays in the log.
table wait_after_repeat(unconfirmed: Int) -> Duration {
  1    => 30m
  2    => 1h
  3    => 2h
  4    => 4h
  5    => 8h
  6    => 16h
  else => 24h
}

claim every unconfirmed: Int { 0s < wait_after_repeat(unconfirmed) <= 24h }

type Outcome = sent(notice_id: Int, at: Moment) | failed(Failure) | no_longer_owed

data Attempt { victim_id: Int, email_version: Int, outcome: Outcome }
data DueInmate is Row { id: Int }

pub fn Mailer.run(self) {
  jobs_sql.run_due(
    "notices",
    () => access.scope_for_jobs().inmates(),
    "mail_due_at",
    once_per: "mail_attempts",
    next_letter,
    job => Attempt {
      victim_id: job.value.victim_id,
      email_version: job.value.email_version,
      outcome: @send(job.value),
    },
    save_attempt,
    jobs.Options { try_timeout: mail.try_timeout },
    pace: :one_peer,
  )
}

fn next_letter(edit tx: Tx, due: DueInmate, was_cut_short: Bool) -> Letter? {
  if was_cut_short { end_turn(edit tx, due.id) }
  case = case_store.recompute(edit tx, access.scope_for_jobs(), due.id)
  letters.next_due(case, office.current().local, Clock.now())
}

// An attempt that was never saved leaves its victim first in line, where they could hold up the
// rest for ever. This keeps them due, but behind everyone else who is.
fn end_turn(edit tx: Tx, id: Int) {
  scope = access.scope_for_jobs()
  case_store.amend(edit tx, scope, id, (same, inmate) => {
    (case, now) = (case_store.current(edit same, scope, inmate), Clock.now())
    if letters.next_due(case, office.current().local, now) is some(letter) {
      same.must_change("""
        update {scope.victims_of(id)} set retry_at = {now} where id = {letter.victim_id}
        """)
    }
  })
}

fn Mailer.send(self, letter: Letter) -> Outcome {
  address = smtp.Address.parse(letter.email) else panic("an address is checked when it's entered")
  message = smtp.Mail {
    sender: smtp.Mailbox { name: "", address: @sender },
    to: [smtp.Mailbox { name: "", address }],
    subject: letters.subject,
    text: letter.text,
  }

  // There's no key, since a mailbox would hide a corrected notice that had the same one.
  var notice_id: Int? = none, is_owed = true
  verdict = mail.try_send_smtp_if(@relay, "", message, confirm: () => {
    notice_id = db.transaction(tx => log_if_still_owed(edit tx, letter))
    is_owed = notice_id is not none
    is_owed
  })

  if not is_owed { return :no_longer_owed }
  match verdict {
    :done(_) => :sent(notice_id else panic("a mail is only sent once it's logged"), Clock.now())
    :give_up(e, _) => failed(letter, :refused, e)
    :outcome_unknown(e) => failed(letter, :unconfirmed, e)
    :retry(e) | :busy(e) => failed(letter, :not_delivered, e)
  }
}

fn failed(letter: Letter, failure: Failure, cause: error.Error) -> Outcome {
  Log.line("the notice to victim {letter.victim_id} failed: {cause}")
  :failed(failure)
}

// The relay may have been slow, so this looks again for a hold, a withdrawal, a new date or
// corrected details. It returns the logged notice's id.
fn log_if_still_owed(edit tx: Tx, letter: Letter) -> Int? {
  scope = access.scope_for_jobs()
  case_store.amend(edit tx, scope, letter.inmate_id, (same, inmate) => {
    case = case_store.current(edit same, scope, inmate)
    victim = try case.victims.first_where(each => each.id == letter.victim_id)
    if (try letters.owed_to(case, victim)) != letter { return none }
    put_off_next_repeat(edit same, scope, letter)
    same.execute_one<Int>("""
      insert into {scope.notices_of(letter.inmate_id)}
        (victim_id, email, email_version, release_date, body)
      values ({letter.victim_id}, {letter.email}, {letter.email_version}, {letter.release_date},
        {letter.text})
      returning id
      """)
  })
}

// This is saved with the notice, so it holds even if the attempt is cut short. Only mails count,
// since a contact says nothing of the relay, and only those since the email last changed.
fn put_off_next_repeat(edit tx: Tx, scope: access.Scope, letter: Letter) {
  mails = scope.notices_of(letter.inmate_id).where("""
    victim_id = {letter.victim_id} and method = 'email' and email_version = {letter.email_version}
    """)
  unconfirmed = row.required(tx.one<Int>("""
    select count(*) from {mails}
    where id > (select coalesce(max(id), 0) from {mails} sent where sent.sent_at is not null)
    """))
  if unconfirmed == 0 { return }
  tx.must_change("""
    update {scope.victims_of(letter.inmate_id)}
    set retry_at = {Clock.now() + wait_after_repeat(unconfirmed)} where id = {letter.victim_id}
    """)
}

fn save_attempt(edit tx: Tx, found: DueInmate?, attempt: Attempt) {
  id = (found else panic("inmates are never deleted")).id
  scope = access.scope_for_jobs()
  case_store.amend(edit tx, scope, id, (same, _) => {
    match attempt.outcome {
      :sent(notice_id, at) => {
        same.must_change("""
          update {scope.notices_of(id)} set sent_at = {at}, sent_on = {office.date_of(at)}
          where id = {notice_id}
          """)
        same.must_change("""
          update {scope.victims_of(id)} set mail_failure = null, retry_at = null
          where id = {attempt.victim_id}
          """)
      }

      // This changes nothing if the email was corrected during the attempt.
      :failed(failure) => same.execute("""
        update {scope.victims_of(id)}
        set mail_failure = {failure},
          retry_at = greatest(retry_at, {Clock.now() + failure.retry_after})
        where id = {attempt.victim_id} and email_version = {attempt.email_version}
        """)
      :no_longer_owed => {}
    }

    same.must_change("""
      update {scope.inmates()} set mail_attempts = mail_attempts + 1 where id = {id}
      """)
  })
}
