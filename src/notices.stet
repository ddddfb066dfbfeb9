// The log of notices. Only clerks see it, since it says who the victims are.
import json { Json }
import sql { Row }
import time { Date }
import server/db { Page, Tx }
import server/http
import server/verbs { Verbs }
import ./access { Clerk }
import ./api { Paging }

pub fn add_routes(edit router: http.Router<Text>) { router.query("GET /notices", list_notices) }

type Method = email | phone | post | in_person
Method is Json
Method is Row

// `sent_at` and `sent_on` are null for a try, or if the relay never confirmed the mail. There's no
// `id`, whose gaps would count other units' notices.
data LoggedNotice is Row {
  inmate_id: Int,
  victim_id: Int,
  method: Method,
  email: Text?,
  recorded_by: Int?,
  release_date: Date,
  body: Text,
  logged_at: Moment,
  sent_at: Moment?,
  sent_on: Date?,
}

LoggedNotice is Json { writes_null = true }

data LogFilter is http.Query { inmate_id: Int? = none }

fn list_notices(
  clerk: Clerk,
  edit tx: Tx,
  filter: LogFilter,
  paging: Paging,
) -> Page<LoggedNotice> {
  var rows = clerk.scope().notices().read_only()
  if filter.inmate_id is some(id) { rows = rows.where("inmate_id = {id}") }
  tx.page<LoggedNotice>(rows, "logged_at desc, victim_id desc", paging.page())
}
