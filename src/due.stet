// The due list, of victims who are owed a notice today. Only clerks see it.
import json { Json }
import sql { Row }
import time { Date }
import server/db { Page, Tx }
import server/http
import server/verbs { Verbs }
import ./access { Clerk, Scope }
import ./api { Paging }
import ./cases { Inmate, Status }
import ./holds
import ./letters
import ./mailing { Failure }
import ./office

pub fn add_routes(edit router: http.Router<Text>) { router.query("GET /notices/due", list_due) }

data OwedVictim is Row {
  inmate: Inmate,
  deadline: Date?,
  victim_id: Int,
  victim_name: Text,
  email: Text?,
  phone: Text?,
  address: Text?,
  mail_failure: Failure?,
  last_tried_on: Date?,
}

fn owed_victims(scope: Scope, today: Date) -> sql.Rows<OwedVictim> {
  tries = scope.notices().where("tried_on is not null")
  """
    select person.id, booking_number, person.name, unit, sentence_start, sentence_days,
      release_date, status, left_on, release_date - notice_days as deadline,
      owed.id as victim_id, owed.name as victim_name, email, phone, address, mail_failure,
      (select max(try.tried_on) from {tries} try where try.victim_id = owed.id) as last_tried_on
    from {scope.victims_owed_on(today)} owed
    join {scope.inmates()} person on person.id = owed.inmate_id
    """
}

data DueNotice {
  inmate_id: Int,
  booking_number: Text,
  inmate_name: Text,
  unit: Text,
  status: Status,
  release_date: Date,
  deadline: Date,
  victim_id: Int,
  name: Text,
  email: Text?,
  phone: Text?,
  address: Text?,
  mail_failure: Failure?,
  last_tried_on: Date?,
  text: Text,
}

DueNotice is Json { writes_null = true }

fn OwedVictim.notice(self, today: Date) -> DueNotice {
  DueNotice {
    inmate_id: @inmate.id,
    booking_number: @inmate.booking_number,
    inmate_name: @inmate.name,
    unit: @inmate.unit,
    status: @inmate.status,
    release_date: @inmate.release_date,
    deadline: @deadline else panic("registering a victim saves the days of notice"),
    victim_id: @victim_id,
    name: @victim_name,
    email: @email,
    phone: @phone,
    address: @address,
    mail_failure: @mail_failure,
    last_tried_on: @last_tried_on,
    text: letters.text_for(@inmate, @victim_name, today),
  }
}

fn list_due(clerk: Clerk, edit tx: Tx, paging: Paging) -> Page<DueNotice> {
  claim if succeeds {
    every notice in result.items { clerk.account.sees(notice.unit) }
  }

  claim if succeeds {
    any holds.held_among(_, _, asked) returned held_ids {
      held_ids.size == 0 and asked == result.items.map(notice => notice.inmate_id)
    }
  }

  (scope, today) = (clerk.scope(), office.today())
  found = tx.page<OwedVictim>(owed_victims(scope, today), "deadline, victim_id", paging.page())
  items = found.items.map(victim => victim.notice(today))

  // The list goes by a stored day, so the holds themselves are read before a clerk tells anyone.
  held_ids = holds.held_among(edit tx, scope, items.map(notice => notice.inmate_id))
  if not held_ids.is_empty() or not items.all(notice => scope.has(notice.unit)) {
    panic("listed someone who doesn't belong there")
  }

  Page { items, next: found.next }
}
