// Turns a search into a query on the people in the caller's units.
import filters { Filter, Sort }
import json
import sql { Row }
import time { Date }
import server/db_query { Query }
import ./access { Scope }
import ./agencies
import ./office
import ./people { Person }
import ./searches { Search }

data Searched is Row {
  person: Person,
  passed: json.AsText<Map<Text, Bool>>?,  // It has the field of each test that the person passes.
  was_due: Bool,  // These two are `notice_due` and `notice_late`, by the calendar of `sorted_on`.
  was_late: Bool,
}

// Postgres drops each left join that a search makes no use of.
fn searched(scope: Scope, tests: agencies.Tests, sorted_on: Date) -> sql.Rows<Searched> {
  """
    select person.*, passed, was_due is true as was_due,
      (stored.late_after < {sorted_on}::date) is true as was_late
    from {people.in_scope(scope)} person
      left join {scope.inmates()} stored on stored.id = person.id
      left join lateral (
        select bool_or(is_due) as was_due from {scope.notice_requests(sorted_on)} request
        where request.inmate_id = person.id) requests on true
      left join lateral (
        select jsonb_object_agg(field, true) as passed from {tests.passes(scope)} pass
        where person.is_held and pass.inmate_id = person.id) tests on true
    """
}

// The fields that staff may name.
fn public_fields() -> List<db_query.FieldOf<Searched>> {
  [
    db_query.column("id", :int),
    db_query.column("booking_number", :text),
    db_query.column("name", :text),
    db_query.column("unit", :text),
    db_query.column("sentence_start", :date),
    db_query.column("sentence_days", :int),
    db_query.column("release_date", :date),
    db_query.column("days_left", :int),
    db_query.column("status", :text),
    db_query.column("left_on", :date),
    db_query.column("is_held", :bool),
    db_query.column("held_for", :text),
    db_query.column("notice_requested", :bool),
    db_query.column("notice_due", :bool),
    db_query.column("notice_late", :bool),
  ]
}

// A cursor holds its last row's sort keys, so none of those may change at midnight.
fn steady(key: Sort) -> Sort {
  match key.path {
    ["days_left"] => Sort { ..key, path: ["release_date"] }
    ["notice_due"] => Sort { ..key, path: ["was_due"] }
    ["notice_late"] => Sort { ..key, path: ["was_late"] }
    else => key
  }
}

pub fn query(search: Search, scope: Scope, rule: Filter, sorted_on: Date) -> Query {
  sort = search.parsed_sort()
  written = search.parsed_filter()
  var tests = agencies.Tests(), fields = public_fields()

  // The search is checked as it was written, so it can't name a field that's added below.
  _ = db_query.build("people", written, sort, _ => {
    db_query.table(searched(scope, tests, sorted_on), fields, rule)
  })

  filter = tests.extract_from(written)
  fields += [db_query.column("was_due", :bool), db_query.column("was_late", :bool)]
  for name in tests.fields() {
    fields.push(db_query.json_member(name, :bool, "passed", name))
  }

  db_query.build("people", filter, sort.map(steady), _ => {
    db_query.table(searched(scope, tests, sorted_on), fields, rule)
  })
}

// Fails with a 400 that says what's wrong, if the search can't be run.
pub fn validate(search: Search, scope: Scope) {
  _ = query(search, scope, filters.everything(), office.today())
}
