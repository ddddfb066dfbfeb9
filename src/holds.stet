// Outside holds, such as another county's warrant. A lifted hold stays on the record.
import error
import json { Json }
import sql { Row }
import time { Date }
import server/db { Page, Tx }
import server/http { Created }
import server/verbs { Verbs }
import ./access { Clerk, Scope, Viewer }
import ./api { Added, Line, Paging }
import ./case_store
import ./office
import ./refusals

pub fn add_routes(edit router: http.Router<Text>) {
  router.change("POST /inmates/:id/holds", place_hold)
  router.query("GET /inmates/:id/holds", list_holds)
  router.change("POST /inmates/:id/holds/:hold_id/lift", lift_hold)
}

const max_per_inmate = 1_000

data NewHold is Json { agency: Line, reason: Line }

fn place_hold(clerk: Clerk, edit tx: Tx, id: Int, new: NewHold) -> Created<Added> {
  case_store.change(edit tx, clerk.scope(), id, same => {
    holds = clerk.scope().holds_of(id)
    api.require_room(same.one<Int>("select count(*) from {holds}"), max_per_inmate)
    api.created(same.execute_one<Added>("""
      insert into {holds} (agency, reason, placed_on, placed_by)
      values ({new.agency}, {new.reason}, {office.today()}, {clerk.account.id}) returning id
      """))
  })
}

data ListedHold is Row {
  id: Int,
  agency: Text,
  reason: Text,
  placed_on: Date,
  placed_by: Int,
  lifted_on: Date?,
  lifted_by: Int?,
}

ListedHold is Json { writes_null = true }

fn list_holds(viewer: Viewer, edit tx: Tx, id: Int, paging: Paging) -> Page<ListedHold> {
  case_store.require_visible(edit tx, viewer.scope(), id)
  tx.page<ListedHold>(viewer.scope().holds_of(id), "id", paging.page())
}

fn lift_hold(clerk: Clerk, edit tx: Tx, id: Int, hold_id: Int) {
  case_store.change(edit tx, clerk.scope(), id, same => {
    holds = clerk.scope().holds_of(id)
    hold = error.found(same.find<ListedHold>(holds, hold_id))
    if hold.lifted_on is not none { fail refusals.already_lifted() }

    same.must_change("""
      update {holds} set lifted_on = {office.today()}, lifted_by = {clerk.account.id}
      where id = {hold_id}
      """)
  })
}

// Returns which of these people have an active hold. This must share no SQL with people.in_scope,
// whose `is_held` it's there to check.
pub fn held_among(edit tx: Tx, scope: Scope, ids: [Int]) -> List<Int> {
  tx.all<Int>("""
    select inmate_id from {scope.holds()} where inmate_id = any({ids})
    group by inmate_id having count(lifted_on) < count(*)
    """)
}
