// The release list, the transfer list and the roster, narrowed by a staff member's filter.
import filters { Filter, Sort }
import json
import sql { Row }
import time { Date }
import server/db { Page, Tx }
import server/db_query { Query }
import server/http
import server/verbs { Verbs }
import ./access { Scope, Viewer }
import ./agencies
import ./api { Paging }
import ./office
import ./people { Person }
import ./sentences

pub fn add_routes(edit router: http.Router<Text>) {
  router.query("GET /releases", list_releases)
  router.query("GET /transfers", list_transfers)
  router.query("GET /inmates", list_roster)
}

// Everyone in custody is on exactly one of the first two. The roster has those who have left too.
pub type Listing = releases | transfers | roster

// A filter can only narrow this, since it's applied apart from the filter.
fn Listing.rule(self) -> Filter {
  match self {
    :releases => filters.parse("status = 'in_custody' and not is_held")
    :transfers => filters.parse("status = 'in_custody' and is_held")
    :roster => filters.everything()
  }
}

pub type SearchText = Text where it.size <= 8_000

// A blank filter selects everyone, and a blank sort puts the earliest release date first.
pub data Search is http.Query { filter: SearchText = "", sort: SearchText = "" }

// The dates are filled in at each use, so that a saved "this week" moves with the calendar.
fn Search.parsed_filter(self) -> Filter {
  if @filter.is_blank() { return filters.everything() }
  today = office.today()
  monday = today.monday()
  filters.parse(@filter, parameters: [
    ("today", :date(today)),
    ("week_start", :date(monday)),
    ("week_end", :date(sentences.days_after(monday, 6))),
  ])
}

data Searched is Row {
  person: Person,
  passed: json.AsText<Map<Text, Bool>>?,  // It has the field of each test that the person passes.
  was_due: Bool,  // These two are `notice_due` and `notice_late`, by the calendar of `sorted_on`.
  was_late: Bool,
}

// Postgres drops each left join that a search makes no use of.
fn searched(scope: Scope, tests: agencies.Tests, sorted_on: Date) -> sql.Rows<Searched> {
  """
    select person.*, passed, was_due is true as was_due,
      (stored.late_after < {sorted_on}::date) is true as was_late
    from {people.in_scope(scope)} person
      left join {scope.inmates()} stored on stored.id = person.id
      left join lateral (
        select bool_or(is_due) as was_due from {scope.notice_requests(sorted_on)} request
        where request.inmate_id = person.id) requests on true
      left join lateral (
        select jsonb_object_agg(field, true) as passed from {tests.passes(scope)} pass
        where person.is_held and pass.inmate_id = person.id) tests on true
    """
}

// The fields that staff may name.
fn public_fields() -> List<db_query.FieldOf<Searched>> {
  [
    db_query.column("id", :int),
    db_query.column("booking_number", :text),
    db_query.column("name", :text),
    db_query.column("unit", :text),
    db_query.column("sentence_start", :date),
    db_query.column("sentence_days", :int),
    db_query.column("release_date", :date),
    db_query.column("days_left", :int),
    db_query.column("status", :text),
    db_query.column("left_on", :date),
    db_query.column("is_held", :bool),
    db_query.column("held_for", :text),
    db_query.column("notice_requested", :bool),
    db_query.column("notice_due", :bool),
    db_query.column("notice_late", :bool),
  ]
}

// A cursor holds its last row's sort keys, so none of those may change at midnight.
fn steady(key: Sort) -> Sort {
  match key.path {
    ["days_left"] => Sort { ..key, path: ["release_date"] }
    ["notice_due"] => Sort { ..key, path: ["was_due"] }
    ["notice_late"] => Sort { ..key, path: ["was_late"] }
    else => key
  }
}

fn Search.query(self, scope: Scope, listing: Listing, sorted_on: Date) -> Query {
  sort = filters.parse_sort(if @sort.is_blank() { "release_date" } else { @sort })
  written = @parsed_filter()
  var tests = agencies.Tests(), fields = public_fields()

  // The search is checked as it was written, so it can't name a field that's added below.
  _ = db_query.build("people", written, sort, _ => {
    db_query.table(searched(scope, tests, sorted_on), fields, listing.rule())
  })

  filter = tests.extract_from(written)
  fields += [db_query.column("was_due", :bool), db_query.column("was_late", :bool)]
  for name in tests.fields() {
    fields.push(db_query.json_member(name, :bool, "passed", name))
  }

  db_query.build("people", filter, sort.map(steady), _ => {
    db_query.table(searched(scope, tests, sorted_on), fields, listing.rule())
  })
}

// A list keeps the order that it had on the day of its first page, so `next` is that day, a dot and
// db_query's own cursor. One from an earlier build has no day.
fn resume(paging: Paging) -> (Date, db.PageRequest) {
  (request, today) = (paging.page(), office.today())
  if request.after is some(after)
      and after.cut('.') is (prefix, some(rest))
      and Date.parse(prefix) is some(day) {
    // A viewer mustn't see tomorrow's flags by making up a cursor.
    return (min(day, today), db.PageRequest { after: rest, limit: request.limit })
  }

  (today, request)
}

// Fails with a 400 that says what's wrong, if the search can't be run.
pub fn Search.validate(self, scope: Scope) { _ = @query(scope, :roster, office.today()) }

// Returns which of these people have an active hold. This must share no SQL with people.in_scope,
// whose `is_held` it's there to check.
pub fn held_among(edit tx: Tx, scope: Scope, ids: [Int]) -> List<Int> {
  tx.all<Int>("""
    select inmate_id from {scope.holds()} where inmate_id = any({ids})
    group by inmate_id having count(lifted_on) < count(*)
    """)
}

fn Listing.may_show(self, person: Person, scope: Scope, held_ids: [Int]) -> Bool {
  is_held = held_ids.has(person.id)
  fits_list = match self {
    :releases => person.status == :in_custody and not is_held
    :transfers => person.status == :in_custody and is_held
    :roster => true
  }

  fits_list and scope.has(person.unit) and person.is_held == is_held
}

pub fn page(
  edit tx: Tx,
  scope: Scope,
  listing: Listing,
  search: Search,
  paging: Paging,
) -> Page<Person> {
  claim if succeeds {
    every person in result.items { scope.has(person.unit) }
  }

  claim if succeeds and listing == :releases {
    every person in result.items { person.status == :in_custody and not person.is_held }
  }

  claim if succeeds and listing == :transfers {
    every person in result.items { person.status == :in_custody and person.is_held }
  }

  claim if succeeds {
    any held_among(_, _, asked) returned held_ids {
      asked == result.items.map(person => person.id)
        and every person in result.items { person.is_held == held_ids.has(person.id) }
    }
  }

  // Postgres can spend longer compiling a wide filter than running it, and can't be stopped there.
  _ = tx.one<Text>("select set_config('jit', 'off', true)")
  (sorted_on, request) = resume(paging)
  found = search.query(scope, listing, sorted_on).page_in<Person>(edit tx, request)

  // The SQL is made from staff's own text, so its rows are checked before anyone sees them.
  held_ids = held_among(edit tx, scope, found.items.map(person => person.id))
  if not found.items.all(person => listing.may_show(person, scope, held_ids)) {
    panic("listed someone who doesn't belong there")
  }

  Page { items: found.items, next: found.next.map(next => "{sorted_on}.{next}") }
}

fn list_releases(viewer: Viewer, edit tx: Tx, search: Search, paging: Paging) -> Page<Person> {
  page(edit tx, viewer.scope(), :releases, search, paging)
}

fn list_transfers(viewer: Viewer, edit tx: Tx, search: Search, paging: Paging) -> Page<Person> {
  page(edit tx, viewer.scope(), :transfers, search, paging)
}

fn list_roster(viewer: Viewer, edit tx: Tx, search: Search, paging: Paging) -> Page<Person> {
  page(edit tx, viewer.scope(), :roster, search, paging)
}
