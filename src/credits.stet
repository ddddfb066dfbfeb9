// Sentence credits. They're only ever added, so a mistake is undone by an opposite credit that
// takes effect on the same day.
import json { Json }
import sql { Row }
import time { Date }
import server/db { Page, Tx }
import server/http { Created }
import server/verbs { Verbs }
import ./access { Clerk, Viewer }
import ./api { Added, Line, Paging }
import ./case_store
import ./office
import ./refusals
import ./sentences { Credit, CreditDays, RecordDate }

pub fn add_routes(edit router: http.Router<Text>) {
  router.change("POST /inmates/:id/credits", add_credit)
  router.query("GET /inmates/:id/credits", list_credits)
}

const max_per_inmate = 5_000

data NewCredit is Json { days: CreditDays, reason: Line, effective_on: RecordDate? = none }

fn add_credit(clerk: Clerk, edit tx: Tx, id: Int, new: NewCredit) -> Created<Added> {
  today = office.today()
  effective_on: Date = new.effective_on else today
  case_store.change(edit tx, clerk.scope(), id, same => {
    credits = clerk.scope().credits_of(id)
    api.require_room(same.one<Int>("select count(*) from {credits}"), max_per_inmate)
    if new.effective_on is none {
      entered = same.all<Credit>("select days, effective_on from {credits}")
      if sentences.next_opposite(entered, new.days, today) is some(day) {
        fail refusals.date_needed(day)
      }
    }

    api.created(same.execute_one<Added>("""
      insert into {credits} (days, reason, effective_on, entered_by)
      values ({new.days}, {new.reason}, {effective_on}, {clerk.account.id}) returning id
      """))
  })
}

data ListedCredit is Json, Row {
  id: Int,
  days: Int,
  reason: Text,
  effective_on: Date,
  entered_by: Int,
}

fn list_credits(viewer: Viewer, edit tx: Tx, id: Int, paging: Paging) -> Page<ListedCredit> {
  case_store.require_visible(edit tx, viewer.scope(), id)
  tx.page<ListedCredit>(viewer.scope().credits_of(id), "id", paging.page())
}
