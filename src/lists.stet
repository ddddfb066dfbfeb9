// The release list, the transfer list and the roster, narrowed by a staff member's filter.
import filters { Filter }
import server/db { Page, Tx }
import server/http
import server/verbs { Verbs }
import ./access { Scope, Viewer }
import ./api { Paging }
import ./cursors
import ./holds
import ./people { Person }
import ./search_sql
import ./searches { Search }

pub fn add_routes(edit router: http.Router<Text>) {
  router.query("GET /releases", list_releases)
  router.query("GET /transfers", list_transfers)
  router.query("GET /inmates", list_roster)
}

// Everyone in custody is on exactly one of the first two. The roster has those who have left too.
pub type Listing = releases | transfers | roster

// A filter can only narrow this, since it's applied apart from the filter.
fn Listing.rule(self) -> Filter {
  match self {
    :releases => filters.parse("status = 'in_custody' and not is_held")
    :transfers => filters.parse("status = 'in_custody' and is_held")
    :roster => filters.everything()
  }
}

fn Listing.may_show(self, person: Person, scope: Scope, held_ids: [Int]) -> Bool {
  is_held = held_ids.has(person.id)
  fits_list = match self {
    :releases => person.status == :in_custody and not is_held
    :transfers => person.status == :in_custody and is_held
    :roster => true
  }

  fits_list and scope.has(person.unit) and person.is_held == is_held
}

pub fn page(
  edit tx: Tx,
  scope: Scope,
  listing: Listing,
  search: Search,
  paging: Paging,
) -> Page<Person> {
  claim if succeeds {
    every person in result.items { scope.has(person.unit) }
  }

  claim if succeeds and listing == :releases {
    every person in result.items { person.status == :in_custody and not person.is_held }
  }

  claim if succeeds and listing == :transfers {
    every person in result.items { person.status == :in_custody and person.is_held }
  }

  claim if succeeds {
    any holds.held_among(_, _, asked) returned held_ids {
      asked == result.items.map(person => person.id)
        and every person in result.items { person.is_held == held_ids.has(person.id) }
    }
  }

  // Postgres can spend longer compiling a wide filter than running it, and can't be stopped there.
  _ = tx.one<Text>("select set_config('jit', 'off', true)")
  (sorted_on, request) = cursors.decode(paging)
  query = search_sql.query(search, scope, listing.rule(), sorted_on)
  found = query.page_in<Person>(edit tx, request)

  // The SQL is made from staff's own text, so its rows are checked before anyone sees them.
  held_ids = holds.held_among(edit tx, scope, found.items.map(person => person.id))
  if not found.items.all(person => listing.may_show(person, scope, held_ids)) {
    panic("listed someone who doesn't belong there")
  }

  Page { items: found.items, next: found.next.map(next => cursors.encode(sorted_on, next)) }
}

fn list_releases(viewer: Viewer, edit tx: Tx, search: Search, paging: Paging) -> Page<Person> {
  page(edit tx, viewer.scope(), :releases, search, paging)
}

fn list_transfers(viewer: Viewer, edit tx: Tx, search: Search, paging: Paging) -> Page<Person> {
  page(edit tx, viewer.scope(), :transfers, search, paging)
}

fn list_roster(viewer: Viewer, edit tx: Tx, search: Search, paging: Paging) -> Page<Person> {
  page(edit tx, viewer.scope(), :roster, search, paging)
}
