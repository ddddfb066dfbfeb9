import json
import server/scenarios { day, move_clock }
import ./helpers {
  add_phone_victim, add_staff, admin, book_in, column, contact, filtered, give_credit, lift, names,
  pass, put_on_hold, save_view, with_server,
}

with scenarios

test "a hold moves a person from the release list to the transfer list, until it's lifted" {
  with_server(() => {
    (lee, _) = (book_in(admin(), "Lee", days: 20), book_in(admin(), "Kim", days: 10))
    expect names(admin(), "/releases") == "Kim Lee" and names(admin(), "/transfers") == ""

    hold = put_on_hold(lee)
    expect names(admin(), "/releases") == "Kim" and names(admin(), "/transfers") == "Lee"
    expect admin().get("/transfers").text_at("items.0.held_for") == "Pine County"

    lift(hold)
    expect names(admin(), "/releases") == "Kim Lee" and names(admin(), "/transfers") == ""
  })
}

test "someone who has left is only on the roster" {
  with_server(() => {
    (lee, kim) = (book_in(admin(), "Lee", days: 1), book_in(admin(), "Kim", days: 1))
    _ = put_on_hold(kim)
    for inmate in [lee, kim] { give_credit(inmate, 1) }
    _ = admin().post("{lee}/release", "")
    _ = admin().post("{kim}/transfer", "")
    expect names(admin(), "/releases") == "" and names(admin(), "/transfers") == ""
    expect names(admin(), filtered("/inmates", "left_on = $today")) == "Lee Kim"
  })
}

test "a week runs from Monday to Sunday" {
  with_server(() => {
    for days in [6, 7, 13, 14] { _ = book_in(admin(), "In{days}", days: days) }
    this_week = filtered("/releases", "release_date >= $week_start and release_date <= $week_end")
    move_clock(day * 6)
    expect names(admin(), this_week) == "In6"
    move_clock(day)
    expect names(admin(), this_week) == "In7 In13"
  })
}

test "a list is sorted and paged" {
  with_server(() => {
    for name in ["Kim", "Max", "Lee"] { _ = book_in(admin(), name) }
    first = "/releases?sort=-name&limit=2"
    expect names(admin(), first) == "Max Lee"
    expect names(admin(), "{first}&after={admin().get(first).text_at("next")}") == "Kim"
  })
}

test "a filter that can't be run is refused" {
  with_server(() => {
    for filter in ["unit =", "left_by = 1", "days_left = 'x'", "name = $me", "true) or (true"] {
      expect admin().get(filtered("/releases", filter)).status() == 400
    }

    expect admin().get(filtered("/releases", "(".repeat(4_000))).status() == 400
    expect admin().get("/releases?sort=token_hash").status() == 400
    for query in ["sort=was_late", "filter=was_due", "after=2027-03-01.x", "after=2027-03-01"] {
      expect admin().get("/releases?{query}").status() == 400
    }
  })
}

test "a search ignores the case of A to Z only, and a misspelled status matches nobody" {
  with_server(() => {
    _ = book_in(admin(), "MUÑOZ, JOSÉ")
    expect names(admin(), filtered("/inmates", `name contains "muÑoz"`)) == "MUÑOZ, JOSÉ"
    for filter in [`name contains "Muñoz"`, `status = "in custody"`] {
      reply = admin().get(filtered("/inmates", filter))
      expect reply.status() == 200 and reply.int_at("items.size") == 0
    }
  })
}

// Each of these tests is given with the people who pass it.
const tests: [(Str, Str)] = [
  ("true", "FreeC HeldC FreeD HeldD"),
  ("is_held", "HeldC HeldD"),
  ("unit = 'D'", "FreeD HeldD"),
  ("held_for contains 'pine'", "HeldC HeldD"),
  ("held_for = null", "FreeC FreeD"),
  (`name = "x' or 1=1 --"`, ""),
]

test "no filter lists a held person for release, or anyone from another unit" {
  set_time_limit(120s)
  with_server(() => {
    for unit in ["C", "D"] {
      _ = book_in(admin(), "Free{unit}", unit)
      _ = put_on_hold(book_in(admin(), "Held{unit}", unit))
    }

    ann = add_staff("ann", "viewer", ["C"])
    for (left, in_left) in tests {
      for (right, in_right) in tests {
        filter = "{left} or not {right}"
        for (path, only) in [("/releases", "FreeC"), ("/transfers", "HeldC")] {
          is_selected = in_left.contains(only) or not in_right.contains(only)
          expect names(ann, filtered(path, filter)) == if is_selected { only } else { "" }
        }
      }
    }

    expect names(ann, "/inmates") == "FreeC HeldC"
    expect names(add_staff("bo", "viewer", []), "/inmates") == ""
  })
}

test "a person with lifted holds is a transfer as long as any other is active" {
  with_server(() => {
    lee = book_in(admin(), "Lee")
    (first, second, third) = (put_on_hold(lee), put_on_hold(lee), put_on_hold(lee))
    for hold in [first, third] { lift(hold) }
    expect names(admin(), "/releases") == "" and names(admin(), "/transfers") == "Lee"
    lift(second)
    expect names(admin(), "/releases") == "Lee" and names(admin(), "/transfers") == ""
  })
}

// ## Filters on agencies

test "a filter for an agency finds everyone whom it holds, whoever else does" {
  with_server(() => {
    a = book_in(admin(), "A")
    for agency in ["Pine County", "ICE"] { _ = put_on_hold(a, agency) }
    _ = put_on_hold(book_in(admin(), "B"), "Pine County")
    _ = put_on_hold(book_in(admin(), "C"), "Oak City Police")
    lift(put_on_hold(book_in(admin(), "D"), "ICE"))
    for (filter, expected) in [
      (`held_for = "Pine County"`, "A B"),
      (`held_for starts_with "pine"`, "A B"),
      (`held_for = "ICE"`, "A"),
      (`held_for = "ice"`, ""),
      (`held_for != "ICE"`, "B C D"),
      (`held_for in ("ICE", "Oak City Police")`, "A C"),
      (`held_for contains "ICE"`, "A C"),
      (`held_for = null`, "D"),
      (`held_for = "ICE" and held_for = "Pine County"`, "A"),
      (`held_for = "ICE; Pine County"`, ""),
      (`held_for like "ice; pine%"`, "A"),
      (`held_for >= "Pine County"`, "B"),
    ] {
      expect names(admin(), filtered("/inmates", filter)) == expected
    }

    expect names(admin(), "/transfers?sort=-held_for") == "B C A"
    view = save_view(admin(), "ICE", `held_for = "ICE"`, is_shared: true)
    expect names(admin(), "{view}/transfers") == "A" and names(admin(), "{view}/releases") == ""
    expect admin().get("{view}/transfers").text_at("items.0.held_for") == "ICE; Pine County"
    expect names(add_staff("ann", "viewer", ["D"]), "{view}/transfers") == ""
  })
}

test "a person whom one agency holds twice is listed once, until both holds are lifted" {
  with_server(() => {
    lee = book_in(admin(), "Lee")
    for hold in [put_on_hold(lee, "ICE"), put_on_hold(lee, "ICE")] {
      expect admin().get(lee).text_at("held_for") == "ICE" and names(admin(), "/releases") == ""
      expect names(admin(), filtered("/transfers", `held_for = "ICE"`)) == "Lee"
      lift(hold)
    }

    expect admin().get(lee).json_at("held_for") == "null"
    expect names(admin(), "/releases") == "Lee" and names(admin(), "/transfers") == ""
  })
}

// One has the separator of the joined text in its name, and one has what a pattern or JSON escapes.
const agency_names: [Str] = ["ICE", "Pine County", "Pine; ICE", `É_%"\`]

// Person n is held by the agencies whose bits are set in n.
fn holders_of(person: Int) -> List<Str> {
  agency_names.filter(
    agency => agency_names.find(agency) is some(bit) and ((person >> bit) & 1) == 1
  )
}

const texts: [Str] = [
  "ICE",
  "Pine County",
  "Pine; ICE",
  `É_%"\`,
  "ice",
  "",
  "pine",
  "County",
  "ICE; Pine County",
  "É_",
  "é",
  "%",
  "_CE",
  "PINE COUNTY JAIL",
]

type TextIndex = Int where 0 <= it <= 13
type Operator = equals | is_equaled | differs | is_in | is_not_in | starts_with | begins | contains
data Term { operator: Operator, first: TextIndex, second: TextIndex }

fn Term.text(self) -> Text {
  (first, second) = (json.quote(texts[@first]), json.quote(texts[@second]))
  match @operator {
    :equals => "held_for = {first}"
    :is_equaled => "{first} = held_for"
    :differs => "held_for != {first}"
    :is_in => "held_for in ({first}, {second})"
    :is_not_in => "held_for not in ({first}, {second})"
    :starts_with => "held_for starts_with {first}"
    :begins => "{first} starts_with held_for"
    :contains => "held_for contains {first}"
  }
}

fn Term.selects(self, person: Int) -> Bool {
  (holders, first, second) = (holders_of(person), texts[@first], texts[@second])
  folded = first.lower_ascii()
  match @operator {
    :equals | :is_equaled => holders.has(first)
    :differs => not holders.has(first)
    :is_in => holders.has(first) or holders.has(second)
    :is_not_in => not holders.has(first) and not holders.has(second)
    :starts_with => holders.any(agency => agency.lower_ascii().starts_with(folded))
    :begins => holders.any(agency => folded.starts_with(agency.lower_ascii()))
    :contains => not holders.is_empty() and holders.join("; ").lower_ascii().contains(folded)
  }
}

fn expect_to_select(filter: Str, selects: fn(Int) -> Bool) {
  expected = List.filled_by(16, person => person).filter(selects).map(person => "{person}")
  expect names(admin(), filtered("/inmates", filter)) == expected.join(" ")
}

test "any filter on agencies selects the right people, however many hold them" (
  rounds: [[Term; 3]; 12],
) {
  set_time_limit(120s)
  with_server(() => {
    for person in 0..16 {
      inmate = book_in(admin(), "{person}")
      for agency in holders_of(person) { _ = put_on_hold(inmate, agency) }
    }

    // Lifted holds don't count, for person 0 who isn't held, or for person 1 who is.
    for agency in agency_names {
      for inmate in ["/inmates/1", "/inmates/2"] { lift(put_on_hold(inmate, agency)) }
    }

    for terms in rounds {
      for term in terms {
        expect_to_select(term.text(), person => term.selects(person))
      }

      [a, b, c] = terms
      expect_to_select("{a.text()} and not ({b.text()} or {c.text()})", person => {
        a.selects(person) and not (b.selects(person) or c.selects(person))
      })
    }
  })
}

test "a filter on agencies is checked as it was written" {
  with_server(() => {
    for filter in [
      "held_for in ('ICE', 1)",
      "held_for = '\u{0}'",
      "^held_for = 'ICE'",
      "held_for = 'ICE' or `#0`",
    ] {
      expect admin().get(filtered("/inmates", filter)).status() == 400
    }

    _ = put_on_hold(book_in(admin(), "Lee"), "I")
    expect names(admin(), filtered("/inmates", "held_for not in ()")) == "Lee"

    // The sort key counts as the 500th comparison.
    widest = "held_for='I'or ".repeat(498) + "held_for='I'"
    expect names(admin(), filtered("/inmates", widest)) == "Lee"
    expect admin().get(filtered("/inmates", "{widest} or held_for='I'")).status() == 400
  })
}

// ## Paging across midnight

fn ids_on(path: Str) -> Text { column(admin(), path, "id").join(" ") }

// Gets each list one row at a time, with the first page today and the rest tomorrow. Returns this
// field of each list's rows, with spaces between them.
fn paged_overnight(lists: [(Text, Text)]) -> List<Text> {
  first_pages = lists.map(((path, _)) => admin().get("{path}&limit=1"))
  pass(1)
  List.filled_by(lists.size, at => {
    (path, field) = lists[at]
    var page = copy first_pages[at], shown = page.json_at("items.0.{field}")
    while json.parse(page.body).at("next").opt_text() is some(next) {
      page = admin().get("{path}&limit=1&after={next}")
      if page.int_at("items.size") > 0 { shown += " {page.json_at("items.0.{field}")}" }
    }

    shown
  })
}

test "a list that's sorted by days_left gives each person once, across midnight" {
  list = each("releases", "transfers")
  with_server(() => {
    for at, days in [5, 5, 5, 6, 7] {
      inmate = book_in(admin(), "P{at}", days: days)
      if list == "transfers" { _ = put_on_hold(inmate) }
    }

    var lists = List<(Text, Text)>(), expected = List<Text>()
    for (sort, field, shown) in [
      ("days_left", "id", "1 2 3 4 5"),
      ("days_left", "days_left", "5 4 4 5 6"),
      ("unit,days_left", "id", "1 2 3 4 5"),
      ("-days_left", "id", "5 4 3 2 1"),
      ("days_left,release_date", "id", "1 2 3 4 5"),
      ("-days_left,release_date,name", "id", "5 4 1 2 3"),
    ] {
      view = json.object().put("name", "{lists.size}").put("filter", "").put("sort", sort).finish()
      id = admin().post("/views", view).int_at("id")
      for path in ["/{list}?sort={sort}", "/inmates?sort={sort}", "/views/{id}/{list}?"] {
        lists.push((path, field))
        expected.push(shown)
      }
    }

    expect paged_overnight(lists) == expected
  })
}

// The three are alike, so they keep their order as they all turn late, fall due, or stay due. The
// fields come from a reply, so this covers any that's added later.
test "whatever a list is sorted by, an order that lasts overnight is paged in full" {
  (days, has_wrong_date) = (each(30, 38, 100), each(false, true))
  with_server(() => {
    for name in ["Kim", "Lee", "Max"] {
      victim = add_phone_victim(book_in(admin(), name, days: days), "pat")
      if has_wrong_date { expect contact(victim, 1, other_date: true) == "done" }
    }

    var lists = List<(Text, Text)>()
    for field, _ in json.decode<Map<Text, json.Tree>>(admin().get("/inmates/1").body) {
      for sort in [copy field, "-{field}"] { lists.push(("/releases?sort={sort}", "id")) }
    }

    before = lists.map(((path, _)) => ids_on(path))
    for at, paged in paged_overnight(lists) {
      path = lists[at].0
      expect ids_on(path) == before[at]
      expect "{path}: {paged}" == "{path}: {before[at]}"
    }
  })
}

test "a list keeps its first day's order, though its rows show today's flags" {
  with_server(() => {
    for at, days in [30, 31, 30] {
      _ = add_phone_victim(book_in(admin(), "P{at}", days: days), "pat")
    }

    path = "/releases?sort=notice_late"
    next = admin().get("{path}&limit=1").text_at("next")
    expect ids_on("{path}&after={next.replace("2027-03-01", "2027-03-02")}") == "2 3"
    expect ids_on("{path}&after={next.trim_prefix("2027-03-01.")}") == "2 3"

    expect paged_overnight([(path, "id"), (path, "notice_late")]) == ["1 2 3", "false false true"]
    expect ids_on(path) == "2 1 3"
  })
}
