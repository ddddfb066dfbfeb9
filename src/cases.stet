// A case is one person's record, with everything that decides their release. Every change to one
// locks the inmate's row first, and recomputes what depends on it before it commits.
import error
import json { Json }
import sql { Row }
import time { Date }
import server/db { Tx }
import ./access { Scope }
import ./custody { Custody, Hold }
import ./office
import ./sentences { Credit, RecordDate, Sentence, SentenceDays }

pub type Status = in_custody | released | transferred
pub Status is Json
pub Status is Row

pub data Inmate is Row {
  id: Int,
  name: Text,
  sentence_start: RecordDate,
  sentence_days: SentenceDays,
  release_date: Date,
  status: Status,
}

// A case as it stands `today`. Its inmate's row is locked.
pub data Case { inmate: Inmate, custody: Custody, today: Date }

// Someone outside the scope gets 404, as if they didn't exist.
fn lock(edit tx: Tx, scope: Scope, id: Int) -> Inmate {
  error.found(tx.find_for_update<Inmate>(scope.inmates(), id))
}

// A case is closed once its person has left.
pub fn lock_open(edit tx: Tx, scope: Scope, id: Int) {
  if lock(edit tx, scope, id).status != :in_custody {
    fail error.conflict("This person has left.", code: "already_left")
  }
}

pub fn require_visible(edit tx: Tx, scope: Scope, id: Int) {
  _ = error.found(tx.find<Inmate>(scope.inmates(), id))
}

// Makes a change to an open case, and brings the rest of it up to date.
pub inline fn change<R>(
  edit tx: Tx,
  scope: Scope,
  id: Int,
  write: fn(edit Tx) -> R fails error.Error,
) -> R {
  lock_open(edit tx, scope, id)
  written = write(edit tx)
  _ = recompute(edit tx, scope, id)
  written
}

fn custody_of(edit tx: Tx, scope: Scope, inmate: Inmate) -> Custody {
  Custody {
    sentence: Sentence { starts_on: inmate.sentence_start, days: inmate.sentence_days },
    credits: tx.all<Credit>("select days, effective_on from {scope.credits_of(inmate.id)}"),
    holds: tx.all<Hold>("select lifted_on from {scope.holds_of(inmate.id)}"),
  }
}

// Saves what follows from the case's facts today. A closed case keeps what it had.
pub fn recompute(edit tx: Tx, scope: Scope, id: Int) -> Case {
  stored = lock(edit tx, scope, id)
  today = office.today()
  custody = custody_of(edit tx, scope, stored)
  if stored.status != :in_custody { return Case { inmate: stored, custody, today } }

  release_date = custody.release_date(today)
  tx.must_change("""
    update {scope.inmates()}
    set release_date = {release_date}, recompute_at = {office.next_morning()} where id = {id}
    """)
  Case { inmate: Inmate { ..stored, release_date }, custody, today }
}
