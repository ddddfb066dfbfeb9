// Saved views. A view is only the text of a filter and a sort order. It runs with the units of
// whoever opens it, and the people that it selects are split into releases and transfers.
import error
import json { Json }
import sql { Row }
import server/db { Page, Tx }
import server/http { Created }
import server/verbs { Verbs }
import ./access { Viewer }
import ./api { Added, Line, Paging }
import ./lists { Listing }
import ./people { Person }
import ./refusals
import ./search_sql
import ./searches { Search, SearchText }

pub fn add_routes(edit router: http.Router<Text>) {
  router.query("GET /views", list_views)
  router.change("POST /views", add_view)
  router.query("GET /views/:id", show_view)
  router.change("PUT /views/:id", replace_view)
  router.change("DELETE /views/:id", delete_view)
  router.query("GET /views/:id/releases", list_releases)
  router.query("GET /views/:id/transfers", list_transfers)
}

const max_per_account = 500

data View is Json {
  id: Int,
  owner_id: Int,
  name: Text,
  filter: SearchText,
  sort: SearchText,
  is_shared: Bool,
}

View is Row {
  filter as "filter_text"
  sort as "sort_text"
}

fn list_views(viewer: Viewer, edit tx: Tx, paging: Paging) -> Page<View> {
  tx.page<View>(viewer.readable_views(), "id", paging.page())
}

fn show_view(viewer: Viewer, edit tx: Tx, id: Int) -> View {
  error.found(tx.find<View>(viewer.readable_views(), id))
}

data ViewInput is Json {
  name: Line,
  filter: SearchText,
  sort: SearchText = "",
  is_shared: Bool = false,
}

fn ViewInput.validate(self, viewer: Viewer) {
  search_sql.validate(Search { filter: @filter, sort: @sort }, viewer.scope())
}

fn add_view(viewer: Viewer, edit tx: Tx, new: ViewInput) -> Created<Added> {
  new.validate(viewer)
  (views, owner_id) = (viewer.writable_views(), viewer.account.id)
  count = tx.one<Int>("select count(*) from {views} where owner_id = {owner_id}")
  api.require_room(count, max_per_account)
  added = tx.execute_one<Added>("""
    insert into {views} (owner_id, name, filter_text, sort_text, is_shared)
    values ({owner_id}, {new.name}, {new.filter}, {new.sort}, {new.is_shared})
    on conflict (owner_id, name) do nothing returning id
    """)
  Created(added else fail refusals.name_taken())
}

fn replace_view(viewer: Viewer, edit tx: Tx, id: Int, new: ViewInput) {
  new.validate(viewer)
  tx.must_change("""
    update {viewer.writable_views()}
    set name = {new.name}, filter_text = {new.filter}, sort_text = {new.sort},
      is_shared = {new.is_shared}
    where id = {id}
    """)
}

fn delete_view(viewer: Viewer, edit tx: Tx, id: Int) {
  tx.must_change("delete from {viewer.writable_views()} where id = {id}")
}

fn run(viewer: Viewer, edit tx: Tx, id: Int, listing: Listing, paging: Paging) -> Page<Person> {
  view = show_view(viewer, edit tx, id)
  search = Search { filter: view.filter, sort: view.sort }
  lists.page(edit tx, viewer.scope(), listing, search, paging)
}

fn list_releases(viewer: Viewer, edit tx: Tx, id: Int, paging: Paging) -> Page<Person> {
  run(viewer, edit tx, id, :releases, paging)
}

fn list_transfers(viewer: Viewer, edit tx: Tx, id: Int, paging: Paging) -> Page<Person> {
  run(viewer, edit tx, id, :transfers, paging)
}
