// Paging across midnight.
import json
import server/scenarios
import ./helpers {
  add_phone_victim, admin, book_in, column, contact, pass, put_on_hold, with_server,
}

with scenarios

fn ids_on(path: Str) -> Text { column(admin(), path, "id").join(" ") }

// Gets each list one row at a time, with the first page today and the rest tomorrow. Returns this
// field of each list's rows, with spaces between them.
fn paged_overnight(lists: [(Text, Text)]) -> List<Text> {
  first_pages = lists.map(((path, _)) => admin().get("{path}&limit=1"))
  pass(1)
  List.filled_by(lists.size, at => {
    (path, field) = lists[at]
    var page = copy first_pages[at], shown = page.json_at("items.0.{field}")
    while json.parse(page.body).at("next").opt_text() is some(next) {
      page = admin().get("{path}&limit=1&after={next}")
      if page.int_at("items.size") > 0 { shown += " {page.json_at("items.0.{field}")}" }
    }

    shown
  })
}

test "a list that's sorted by days_left gives each person once, across midnight" {
  list = each("releases", "transfers")
  with_server(() => {
    for at, days in [5, 5, 5, 6, 7] {
      inmate = book_in(admin(), "P{at}", days: days)
      if list == "transfers" { _ = put_on_hold(inmate) }
    }

    var lists = List<(Text, Text)>(), expected = List<Text>()
    for (sort, field, shown) in [
      ("days_left", "id", "1 2 3 4 5"),
      ("days_left", "days_left", "5 4 4 5 6"),
      ("unit,days_left", "id", "1 2 3 4 5"),
      ("-days_left", "id", "5 4 3 2 1"),
      ("days_left,release_date", "id", "1 2 3 4 5"),
      ("-days_left,release_date,name", "id", "5 4 1 2 3"),
    ] {
      view = json.object().put("name", "{lists.size}").put("filter", "").put("sort", sort).finish()
      id = admin().post("/views", view).int_at("id")
      for path in ["/{list}?sort={sort}", "/inmates?sort={sort}", "/views/{id}/{list}?"] {
        lists.push((path, field))
        expected.push(shown)
      }
    }

    expect paged_overnight(lists) == expected
  })
}

// The three are alike, so they keep their order as they all turn late, fall due, or stay due. The
// fields come from a reply, so this covers any that's added later.
test "whatever a list is sorted by, an order that lasts overnight is paged in full" {
  (days, has_wrong_date) = (each(30, 38, 100), each(false, true))
  with_server(() => {
    for name in ["Kim", "Lee", "Max"] {
      victim = add_phone_victim(book_in(admin(), name, days: days), "pat")
      if has_wrong_date { expect contact(victim, 1, other_date: true) == "done" }
    }

    var lists = List<(Text, Text)>()
    for field, _ in json.decode<Map<Text, json.Tree>>(admin().get("/inmates/1").body) {
      for sort in [copy field, "-{field}"] { lists.push(("/releases?sort={sort}", "id")) }
    }

    before = lists.map(((path, _)) => ids_on(path))
    for at, paged in paged_overnight(lists) {
      path = lists[at].0
      expect ids_on(path) == before[at]
      expect "{path}: {paged}" == "{path}: {before[at]}"
    }
  })
}

test "a list keeps its first day's order, though its rows show today's flags" {
  with_server(() => {
    for at, days in [30, 31, 30] {
      _ = add_phone_victim(book_in(admin(), "P{at}", days: days), "pat")
    }

    path = "/releases?sort=notice_late"
    next = admin().get("{path}&limit=1").text_at("next")
    expect ids_on("{path}&after={next.replace("2027-03-01", "2027-03-02")}") == "2 3"
    expect ids_on("{path}&after={next.trim_prefix("2027-03-01.")}") == "2 3"

    expect paged_overnight([(path, "id"), (path, "notice_late")]) == ["1 2 3", "false false true"]
    expect ids_on(path) == "2 1 3"
  })
}
