// Clerks enter people and their sentences, and correct them.
import error
import json { Json }
import sql { Row }
import server/db { Tx }
import server/http { Created }
import server/row
import server/verbs { Verbs }
import ./access { Clerk, Viewer }
import ./api { Added, Line, Unit }
import ./case_store
import ./people { Person }
import ./refusals
import ./sentences { RecordDate, SentenceDays }

pub fn add_routes(edit router: http.Router<Text>) {
  router.change("POST /inmates", add_inmate)
  router.query("GET /inmates/:id", show_inmate)
  router.change("PATCH /inmates/:id", edit_inmate)
}

data Details is Json, Row {
  booking_number: Line,
  name: Line,
  unit: Unit,
  sentence_start: RecordDate,
  sentence_days: SentenceDays,
}

// The database refuses a booking number that's the same as another record's, in any unit. Nothing
// else that a clerk types for an inmate has to be unique.
fn explained(take failure: error.Error) -> error.Error {
  if failure.cause is not :duplicate(_) { return failure }
  refusals.booking_number_taken()
}

fn add_inmate(clerk: Clerk, edit tx: Tx, new: Details) -> Created<Added> {
  claim if succeeds { case_store.recompute returned _ }

  scope = clerk.scope()

  // The release date is a placeholder, until it's computed below.
  inserted = tx.execute_one<Added>("""
    insert into {scope.inmates()}
      (booking_number, name, unit, sentence_start, sentence_days, release_date)
    values ({new.booking_number}, {new.name}, {new.unit}, {new.sentence_start},
      {new.sentence_days}, {new.sentence_start})
    returning id
    """) catch e {
    fail explained(e)
  }

  added = row.required(inserted)
  _ = case_store.recompute(edit tx, scope, added.id)
  Created(added)
}

fn show_inmate(viewer: Viewer, edit tx: Tx, id: Int) -> Person {
  claim if succeeds { viewer.account.sees(result.unit) }

  person = error.found(tx.find<Person>(people.in_scope(viewer.scope()), id))
  if not viewer.scope().has(person.unit) { panic("found someone from another unit") }
  person
}

data Editable is Row { id: Int, details: Details }

fn edit_inmate(clerk: Clerk, edit tx: Tx, id: Int, patch: http.Patch<Details>) {
  scope = clerk.scope()
  case_store.change(edit tx, scope, id, same => {
    before = error.found(same.find<Editable>(scope.inmates(), id))
    after = Editable { id, details: patch.applied_to(before.details) }

    // A save's failure can only be caught in a savepoint.
    same.savepoint(nested => nested.save(scope.inmates(), before, after)) catch e {
      fail explained(e)
    }
  })
}
