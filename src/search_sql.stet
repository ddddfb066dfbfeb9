// Turns a search into a query on the people in the caller's units.
import filters { Filter, Sort }
import json
import sql { Row }
import time { Date }
import server/db_query { Query }
import ./access { Scope }
import ./agencies
import ./office
import ./people { Person }
import ./searches { Search }

data Searched is Row {
  person: Person,
  // The fields of the conditions on agencies that they meet.
  matched: json.AsText<Map<Text, Bool>>?,
  was_due: Bool,  // These two are `notice_due` and `notice_late`, by the calendar of `sorted_on`.
  was_late: Bool,
}

// Postgres drops each left join that a search makes no use of.
fn searched(scope: Scope, conditions: agencies.Conditions, sorted_on: Date) -> sql.Rows<Searched> {
  """
    select person.*, matched, was_due is true as was_due,
      {people.notice_late(sorted_on)} as was_late
    from {people.in_scope(scope)} person
      left join {scope.inmates()} stored on stored.id = person.id
      left join lateral (
        select {people.notice_due()} as was_due from {scope.notice_requests(sorted_on)} request
        where request.inmate_id = person.id) requests on true
      left join lateral (
        select jsonb_object_agg(field, true) as matched from {conditions.matches(scope)} met
        where person.is_held and met.inmate_id = person.id) conditions on true
    """
}

// The fields that staff may name.
fn public_fields<T: sql.Named>() -> List<db_query.FieldOf<T>> {
  [
    db_query.column("id", :int),
    db_query.column("booking_number", :text),
    db_query.column("name", :text),
    db_query.column("unit", :text),
    db_query.column("sentence_start", :date),
    db_query.column("sentence_days", :int),
    db_query.column("release_date", :date),
    db_query.column("days_left", :int),
    db_query.column("status", :text),
    db_query.column("left_on", :date),
    db_query.column("is_held", :bool),
    db_query.column("held_for", :text),
    db_query.column("notice_requested", :bool),
    db_query.column("notice_due", :bool),
    db_query.column("notice_late", :bool),
  ]
}

// The fields that only a rewritten search names.
fn private_fields(conditions: agencies.Conditions) -> List<db_query.FieldOf<Searched>> {
  flags: List<db_query.FieldOf<Searched>> = [
    db_query.column("was_due", :bool),
    db_query.column("was_late", :bool),
  ]
  flags
    + conditions.fields().map(name => db_query.json_member<Searched>(name, :bool, "matched", name))
}

// A cursor holds its last row's sort keys, so none of those may change at midnight.
fn steady(key: Sort) -> Sort {
  match key.path {
    ["days_left"] => Sort { ..key, path: ["release_date"] }
    ["notice_due"] => Sort { ..key, path: ["was_due"] }
    ["notice_late"] => Sort { ..key, path: ["was_late"] }
    else => key
  }
}

// Checks a search as it was written, against a person as staff are shown them. So it can't name a
// private field, and a 400 is about what they typed. db_query only checks a search by building it.
fn check_as_written(filter: Filter, sort: [Sort], scope: Scope) {
  _ = db_query.build("people", filter, sort, _ => {
    db_query.table(people.in_scope(scope), public_fields<Person>(), filters.everything())
  })
}

// The query selects the people who meet both `rule` and the search's filter.
pub fn query(search: Search, scope: Scope, rule: Filter, sorted_on: Date) -> Query {
  (sort, written) = (search.parsed_sort(), search.parsed_filter())
  check_as_written(written, sort, scope)

  (filter, conditions) = agencies.extract(written)
  fields = public_fields<Searched>() + private_fields(conditions)
  db_query.build("people", filter, sort.map(steady), _ => {
    db_query.table(searched(scope, conditions, sorted_on), fields, rule)
  })
}

// Fails with a 400 that says what's wrong, if the search can't be run.
pub fn validate(search: Search, scope: Scope) {
  _ = query(search, scope, filters.everything(), office.today())
}
