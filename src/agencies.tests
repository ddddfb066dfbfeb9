import server/scenarios
import ./helpers {
  add_staff, admin, book_in, filtered, lift, names, put_on_hold, save_view, with_server,
}

with scenarios

test "a filter for an agency finds everyone whom it holds, whoever else does" {
  with_server(() => {
    a = book_in(admin(), "A")
    for agency in ["Pine County", "ICE"] { _ = put_on_hold(a, agency) }
    _ = put_on_hold(book_in(admin(), "B"), "Pine County")
    _ = put_on_hold(book_in(admin(), "C"), "Oak City Police")
    lift(put_on_hold(book_in(admin(), "D"), "ICE"))
    for (filter, expected) in [
      (`held_for = "Pine County"`, "A B"),
      (`held_for starts_with "pine"`, "A B"),
      (`held_for = "ICE"`, "A"),
      (`held_for = "ice"`, ""),
      (`held_for != "ICE"`, "B C D"),
      (`held_for in ("ICE", "Oak City Police")`, "A C"),
      (`held_for contains "ICE"`, "A C"),
      (`held_for = null`, "D"),
      (`held_for = "ICE" and held_for = "Pine County"`, "A"),
      (`held_for = "ICE; Pine County"`, ""),
      (`held_for like "ice; pine%"`, "A"),
      (`held_for >= "Pine County"`, "B"),
    ] {
      expect names(admin(), filtered("/inmates", filter)) == expected
    }

    expect names(admin(), "/transfers?sort=-held_for") == "B C A"
    view = save_view(admin(), "ICE", `held_for = "ICE"`, is_shared: true)
    expect names(admin(), "{view}/transfers") == "A" and names(admin(), "{view}/releases") == ""
    expect admin().get("{view}/transfers").text_at("items.0.held_for") == "ICE; Pine County"
    expect names(add_staff("ann", "viewer", ["D"]), "{view}/transfers") == ""
  })
}

test "a person whom one agency holds twice is listed once, until both holds are lifted" {
  with_server(() => {
    lee = book_in(admin(), "Lee")
    for hold in [put_on_hold(lee, "ICE"), put_on_hold(lee, "ICE")] {
      expect admin().get(lee).text_at("held_for") == "ICE" and names(admin(), "/releases") == ""
      expect names(admin(), filtered("/transfers", `held_for = "ICE"`)) == "Lee"
      lift(hold)
    }

    expect admin().get(lee).json_at("held_for") == "null"
    expect names(admin(), "/releases") == "Lee" and names(admin(), "/transfers") == ""
  })
}

// One has the separator of the joined text in its name, and one has what a pattern or JSON escapes.
const agency_names: [Str] = ["ICE", "Pine County", "Pine; ICE", `É_%"\`]

// Person n is held by the agencies whose bits are set in n.
fn holders_of(person: Int) -> List<Str> {
  agency_names.filter(
    agency => agency_names.find(agency) is some(bit) and ((person >> bit) & 1) == 1
  )
}

const texts: [Str] = [
  "ICE",
  "Pine County",
  "Pine; ICE",
  `É_%"\`,
  "ice",
  "",
  "pine",
  "County",
  "ICE; Pine County",
  "É_",
  "é",
  "%",
  "_CE",
  "PINE COUNTY JAIL",
]

type TextIndex = Int where 0 <= it <= 13
type Operator = equals | is_equaled | differs | is_in | is_not_in | starts_with | begins | contains
data Term { operator: Operator, first: TextIndex, second: TextIndex }

fn Term.text(self) -> Text {
  (first, second) = (json.quote(texts[@first]), json.quote(texts[@second]))
  match @operator {
    :equals => "held_for = {first}"
    :is_equaled => "{first} = held_for"
    :differs => "held_for != {first}"
    :is_in => "held_for in ({first}, {second})"
    :is_not_in => "held_for not in ({first}, {second})"
    :starts_with => "held_for starts_with {first}"
    :begins => "{first} starts_with held_for"
    :contains => "held_for contains {first}"
  }
}

fn Term.selects(self, person: Int) -> Bool {
  (holders, first, second) = (holders_of(person), texts[@first], texts[@second])
  folded = first.lower_ascii()
  match @operator {
    :equals | :is_equaled => holders.has(first)
    :differs => not holders.has(first)
    :is_in => holders.has(first) or holders.has(second)
    :is_not_in => not holders.has(first) and not holders.has(second)
    :starts_with => holders.any(agency => agency.lower_ascii().starts_with(folded))
    :begins => holders.any(agency => folded.starts_with(agency.lower_ascii()))
    :contains => not holders.is_empty() and holders.join("; ").lower_ascii().contains(folded)
  }
}

fn expect_to_select(filter: Str, selects: fn(Int) -> Bool) {
  expected = List.filled_by(16, person => person).filter(selects).map(person => "{person}")
  expect names(admin(), filtered("/inmates", filter)) == expected.join(" ")
}

test "any filter on agencies selects the right people, however many hold them" (
  rounds: [[Term; 3]; 12],
) {
  set_time_limit(120s)
  with_server(() => {
    for person in 0..16 {
      inmate = book_in(admin(), "{person}")
      for agency in holders_of(person) { _ = put_on_hold(inmate, agency) }
    }

    // Lifted holds don't count, for person 0 who isn't held, or for person 1 who is.
    for agency in agency_names {
      for inmate in ["/inmates/1", "/inmates/2"] { lift(put_on_hold(inmate, agency)) }
    }

    for terms in rounds {
      for term in terms {
        expect_to_select(term.text(), person => term.selects(person))
      }

      [a, b, c] = terms
      expect_to_select("{a.text()} and not ({b.text()} or {c.text()})", person => {
        a.selects(person) and not (b.selects(person) or c.selects(person))
      })
    }
  })
}

test "a filter on agencies is checked as it was written" {
  with_server(() => {
    for filter in [
      "held_for in ('ICE', 1)",
      "held_for = '\u{0}'",
      "^held_for = 'ICE'",
      "held_for = 'ICE' or `#0`",
    ] {
      expect admin().get(filtered("/inmates", filter)).status() == 400
    }

    _ = put_on_hold(book_in(admin(), "Lee"), "I")
    expect names(admin(), filtered("/inmates", "held_for not in ()")) == "Lee"

    // The sort key counts as the 500th comparison.
    widest = "held_for='I'or ".repeat(498) + "held_for='I'"
    expect names(admin(), filtered("/inmates", widest)) == "Lee"
    expect admin().get(filtered("/inmates", "{widest} or held_for='I'")).status() == 400
  })
}
