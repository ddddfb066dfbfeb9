// No route should be able to break the database's rules, so these send plain statements, as a
// faulty handler or another program might.
import sql
import server/db { Db }
import server/scenarios
import server/test_db
import ./helpers { admin, book_in, give_credit, lift, put_on_hold, with_server }

with scenarios

// Returns why the database refused the statement, or "saved".
fn outcome_of(statement: sql.Statement) -> Text {
  with db.Pool = db.new_pool(), Db = test_db.of_scene() {
    _ = db.must_change(statement) catch e { return "{e}" }
  }

  "saved"
}

fn force_out(status: Str, on_day: Str) -> Text {
  outcome_of("update inmate set status = {status}, left_on = {on_day}::text::date, left_by = 1")
}

test "a transfer needs an active hold, and keeps it" {
  with_server(() => {
    lee = book_in(admin(), "Lee", days: 1)
    expect force_out("transferred", "2027-03-02").contains("no_transfer_without_hold")
    lift(put_on_hold(lee))
    expect force_out("transferred", "2027-03-02").contains("no_transfer_without_hold")

    _ = put_on_hold(lee)
    expect force_out("released", "2027-03-02").contains("no_release_on_hold")
    expect force_out("transferred", "2027-03-02") == "saved"
    expect outcome_of("update hold set lifted_on = placed_on, lifted_by = 1")
      .contains("no_transfer_without_hold")
  })
}

test "nobody leaves with time to serve, even if the stored date says that they may" {
  (credit, from_day, too_early, on_time) = each(
    (0, "2027-03-01", "2027-03-10", "2027-03-11"),
    (3, "2027-03-08", "2027-03-07", "2027-03-08"),
    (9, "2027-03-12", "2027-03-10", "2027-03-11"),  // It isn't in effect yet.
    (-5, "2027-03-01", "2027-03-10", "2027-03-11"),
    (50, "2027-01-01", "2027-02-28", "2027-03-01"),
  )
  with_server(() => {
    give_credit(book_in(admin(), "Lee", days: 10), credit, from_day)
    expect outcome_of("update inmate set release_date = '2027-01-01'") == "saved"
    expect force_out("released", too_early).contains("sentence_is_served")
    expect force_out("released", on_time) == "saved"
  })
}

test "the record of someone who has left can't be changed" {
  with_server(() => {
    _ = book_in(admin(), "Lee", days: 1)
    expect force_out("released", "2027-03-02") == "saved"
    for outcome in [
      outcome_of("update inmate set status = 'in_custody', left_on = null"),
      outcome_of("update inmate set left_on = left_on + 1"),
      outcome_of("update inmate set unit = 'D'"),
      outcome_of("update inmate set late_after = '2027-01-31'"),
    ] {
      expect outcome.contains("closed_case_is_final")
    }
  })
}
