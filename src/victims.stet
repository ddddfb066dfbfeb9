// Victims who have asked to be told of a release. Only clerks see who they are.
import error
import json { Json }
import smtp
import sql { Row }
import time { Date }
import server/db { Page, Tx }
import server/http { Created }
import server/verbs { Verbs }
import ./access { Clerk, Scope }
import ./api { Added, Line, Paging }
import ./case_store
import ./mailing { Failure }
import ./office
import ./refusals

pub fn add_routes(edit router: http.Router<Text>) {
  router.change("POST /inmates/:id/victims", register_victim)
  router.query("GET /inmates/:id/victims", list_victims)
  router.change("PATCH /inmates/:id/victims/:victim_id", correct_victim)
  router.change("POST /inmates/:id/victims/:victim_id/withdraw", withdraw_victim)
}

const max_per_inmate = 1_000

type Email = Text where smtp.Address.parse(it) is not none, "must be an email address"

data Details { name: Line, email: Email? = none, phone: Line? = none, address: Line? = none }
  where email is not none or phone is not none or address is not none,
    "must have an email, a phone or an address"

Details is Json
Details is Row

// A relay may accept mail to a domain that can't exist, which would then count as notice. This
// isn't part of Email, since victims who were stored with such a domain still have to be read.
fn require_dotted_domain(email: Email?) {
  if email is some(text) and text.cut_last('@').1 is some(domain) and not domain.has('.') {
    fail error.with_field(error.bad_request("must have a dot after its @"), "email")
  }
}

// Two of a person's current victims can't share an email, whatever its letter case.
fn require_unregistered(edit tx: Tx, scope: Scope, id: Int, email: Email?, own_id: Int? = none) {
  twin = tx.one<Int>("""
    select id from {scope.victims_of(id)} where lower(email) = lower({email}) and withdrawn_on is null
    """)
  if twin is not none and twin != own_id { fail refusals.registered() }
}

fn register_victim(clerk: Clerk, edit tx: Tx, id: Int, new: Details) -> Created<Added> {
  require_dotted_domain(new.email)
  case_store.change(edit tx, clerk.scope(), id, same => {
    victims = clerk.scope().victims_of(id)
    api.require_room(same.one<Int>("select count(*) from {victims}"), max_per_inmate)
    require_unregistered(edit same, clerk.scope(), id, new.email)
    api.created(same.execute_one<Added>("""
      insert into {victims} (name, email, phone, address, registered_on, registered_by)
      values ({new.name}, {new.email}, {new.phone}, {new.address}, {office.today()},
        {clerk.account.id})
      returning id
      """))
  })
}

pub data ListedVictim is Row {
  id: Int,
  name: Text,
  email: Text?,
  phone: Text?,
  address: Text?,
  registered_on: Date,
  registered_by: Int,
  withdrawn_on: Date?,
  withdrawn_by: Int?,
  mail_failure: Failure?,
}

ListedVictim is Json { writes_null = true }

fn list_victims(clerk: Clerk, edit tx: Tx, id: Int, paging: Paging) -> Page<ListedVictim> {
  case_store.require_visible(edit tx, clerk.scope(), id)
  tx.page<ListedVictim>(clerk.scope().victims_of(id), "id", paging.page())
}

// A victim who isn't this person's gets 404.
pub fn find(edit tx: Tx, scope: Scope, id: Int, victim_id: Int) -> ListedVictim {
  error.found(tx.find<ListedVictim>(scope.victims_of(id), victim_id))
}

pub fn ListedVictim.has_withdrawn(self) -> Bool { @withdrawn_on is not none }

// These were checked when they were entered.
fn ListedVictim.details(self) -> Details {
  Details { name: @name, email: @email, phone: @phone, address: @address }
}

data Editable is Row { id: Int, details: Details }

// This works on a closed case too, since a notice is still owed after a release.
fn correct_victim(clerk: Clerk, edit tx: Tx, id: Int, victim_id: Int, patch: http.Patch<Details>) {
  // The day that a victim was told comes from the log, which a correction only reaches to recompute
  // the case.
  claim never uses Scope.notices except [case_store.recompute]

  scope = clerk.scope()
  case_store.amend(edit tx, scope, id, (same, _) => {
    victim = find(edit same, scope, id, victim_id)
    if victim.has_withdrawn() { fail refusals.already_withdrawn() }
    before = Editable { id: victim_id, details: victim.details() }
    after = Editable { id: victim_id, details: patch.applied_to(before.details) }
    is_new_email = after.details.email != before.details.email
    if is_new_email { require_dotted_domain(after.details.email) }
    require_unregistered(edit same, scope, id, after.details.email, own_id: victim_id)
    same.save(scope.victims_of(id), before, after)
    if is_new_email {
      same.must_change("""
        update {scope.victims_of(id)}
        set email_version = email_version + 1, mail_failure = null, retry_at = null
        where id = {victim_id}
        """)
    }
  })
}

// This works on a closed case too, where it stops a notice that's still owed.
fn withdraw_victim(clerk: Clerk, edit tx: Tx, id: Int, victim_id: Int) {
  scope = clerk.scope()
  case_store.amend(edit tx, scope, id, (same, _) => {
    victim = find(edit same, scope, id, victim_id)
    if victim.has_withdrawn() { fail refusals.already_withdrawn() }
    same.must_change("""
      update {scope.victims_of(id)}
      set withdrawn_on = {office.today()}, withdrawn_by = {clerk.account.id}, owed_from = null
      where id = {victim_id}
      """)
  })
}
