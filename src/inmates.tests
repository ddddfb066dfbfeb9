import json
import sql { Sql }
import tasks
import server/scenarios { TestClient, move_clock }
import server/test_db
import ./helpers {
  account_json, add_staff, admin, book_in, column, filtered, give_credit, inmate_json, names,
  put_on_hold, send_out, with_server, with_upgraded_server,
}

with scenarios

test "a sentence gives the release date, and a correction moves it" {
  with_server(() => {
    ann = add_staff("ann", "clerk", ["C"])
    path = book_in(ann, "Lee", days: 30)
    expect ann.get(path).text_at("release_date") == "2027-03-31"
    expect ann.patch(path, `{"sentence_days":10}`).status() == 204
    expect ann.get(path).text_at("release_date") == "2027-03-11"
    expect ann.patch(path, `{"release_date":"2027-03-02"}`).status() == 400
  })
}

test "days are counted by the office's clock" {
  with_server(() => {
    path = book_in(admin(), "Lee", days: 30)
    move_clock(20h)  // 23:00 in Chicago, and the next day in UTC
    expect admin().get(path).int_at("days_left") == 30
    move_clock(1h)
    expect admin().get(path).int_at("days_left") == 29
  })
}

test "a sentence out of range or a booking number in use is refused" {
  with_server(() => {
    (lee, _) = (book_in(admin(), "Lee"), book_in(admin(), "Kim"))
    expect admin().post("/inmates", inmate_json("Lee")).status() == 409
    expect admin().patch(lee, `{"booking_number":"B-Kim"}`).status() == 409
    expect admin().post("/inmates", inmate_json("Max", days: 0)).status() == 400
    expect admin().patch(lee, `{"sentence_days":365001}`).status() == 400
    expect admin().patch(lee, `{"sentence_start":"0027-03-01"}`).status() == 400
  })
}

test "staff reach only their own units, and viewers change nothing" {
  with_server(() => {
    (ann, bo) = (add_staff("ann", "clerk", ["C"]), add_staff("bo", "viewer", ["C"]))
    (in_c, in_d) = (book_in(ann, "Lee"), book_in(admin(), "Kim", unit: "D"))
    expect ann.get(in_d).status() == 404 and ann.patch(in_d, `{"unit":"C"}`).status() == 404
    expect ann.post("/inmates", inmate_json("Max", unit: "D")).status() == 403
    expect ann.patch(in_c, `{"unit":"D"}`).status() == 403
    expect bo.get(in_c).status() == 200 and bo.patch(in_c, `{"name":"Max"}`).status() == 403

    expect admin().put("/accounts/2", account_json("ann", "clerk", [])).status() == 204
    expect ann.get(in_c).status() == 404
  })
}

// ## Booking numbers

// These two return "done", or the code of a 409.
fn enter(clerk: TestClient, number: Str, unit: Str = "C") -> Text {
  reply = clerk.post(
    "/inmates",
    json.object()
      .put("booking_number", number)
      .put("name", "Lee")
      .put("unit", unit)
      .put("sentence_start", "2027-03-01")
      .put("sentence_days", 100)
      .finish(),
  )
  if reply.status() == 201 { return "done" }
  expect reply.status() == 409
  reply.text_at("code")
}

fn renumber(clerk: TestClient, id: Int, number: Str) -> Text {
  reply = clerk.patch("/inmates/{id}", json.object().put("booking_number", number).finish())
  if reply.status() == 204 { return "done" }
  expect reply.status() == 409
  reply.text_at("code")
}

const taken: Str = "booking_number_taken"

// A refused entry uses up an id, so ids have gaps.
fn id_at(position: Int) -> Int {
  admin().get("/inmates?sort=id").int_at("items.{position}.id")
}

// Every record's number, as it's shown.
fn numbers() -> List<Text> { column(admin(), "/inmates?sort=id", "booking_number") }

test "a number that differs only in case or white space is taken, in every unit" {
  with_server(() => {
    (ann, bo) = (add_staff("ann", "clerk", ["C"]), add_staff("bo", "clerk", ["D"]))
    expect enter(ann, "B-1") == "done"
    for twin in ["B-1 ", "b-1", " B-1", "B - 1", "B-1\u{a0}"] {
      expect enter(ann, twin) == taken and enter(bo, twin, unit: "D") == taken
    }

    expect enter(bo, "B1", unit: "D") == "done" and renumber(bo, id_at(1), "b-1") == taken
    expect renumber(ann, 1, "b-1") == "done"
    expect numbers() == ["b-1", "B1"]
  })
}

test "a number is filtered as it was typed, and stays taken once its person has left" {
  with_server(() => {
    expect enter(admin(), "b 1") == "done"
    for (number, found) in [("b 1", "Lee"), ("B1", "")] {
      expect names(admin(), filtered("/inmates", "booking_number = '{number}'")) == found
    }

    give_credit("/inmates/1", 100)
    expect send_out("/inmates/1", "release") == "done"
    expect enter(admin(), "B1") == taken

    kim = book_in(admin(), "Kim")
    expect admin().patch(kim, `{"booking_number":"B1","name":"Max"}`).text_at("code") == taken
    expect admin().get(kim).text_at("name") == "Kim" and numbers() == ["b 1", "B-Kim"]
  })
}

const stored_twins: Sql = """
  insert into inmate (booking_number, name, unit, sentence_start, sentence_days, release_date)
  values ('B-1', 'Lee', 'C', '2027-03-01', 1, '2027-03-02'),
    ('B-1 ', 'Lee', 'C', '2027-03-01', 1, '2027-03-02'),
    ('B1', 'Kim', 'C', '2027-03-01', 1, '2027-03-02')
  """

// This is README.md's query.
fn twins() -> List<List<Text?>> {
  test_db.rows("""
    select array_agg(id order by id), array_agg(booking_number order by id) from inmate
    group by booking_key(booking_number) having count(*) > 1
    """)
}

test "twins that an earlier build stored can be found and corrected, and never get a third" {
  with_upgraded_server(stored_twins, () => {
    expect numbers() == ["B-1", "B-1 ", "B1"]
    expect twins() == [["\{1,2\}", `{B-1,"B-1 "}`]]
    for id in [1, 2] {
      expect admin().patch("/inmates/{id}", `{"name":"Max"}`).status() == 204
    }

    expect renumber(admin(), 2, "B-1 ") == "done" and renumber(admin(), 2, "b-1") == taken
    expect enter(admin(), "b-1") == taken

    expect renumber(admin(), 1, "B-2") == "done" and twins().is_empty()
    expect enter(admin(), "b-1") == taken
  })
}

test "stored twins stay separate records, and each can leave" {
  with_upgraded_server(stored_twins, () => {
    _ = put_on_hold("/inmates/1")
    for id in [1, 2] { give_credit("/inmates/{id}", 1) }
    expect send_out("/inmates/1", "transfer") == "done"
    expect send_out("/inmates/2", "release") == "done"
  })
}

fn plain_spelling(number: Str) -> List<Char> {
  number.char_list().filter(char => not char.is_space()).map(char => char.lower_ascii())
}

// There are few of these, so that numbers often meet. Unicode's own case rules would join more.
table Letter | spelled: Str {
  small_k    | "k"
  capital_k  | "K"
  kelvin     | "\u{212a}"
  small_e    | "é"
  capital_e  | "É"
}

table Gap    | spelled: Str {
  nothing    | ""
  space      | " "
  no_break   | "\u{a0}"
  mixed      | "\u{202f} \u{3000}"
  hyphen     | "-"
  zero_width | "\u{200b}"
}

type Position = Int where 0 <= it <= 2

// An entry, or a correction of the record at that position in the roster, if there's one.
data Typing { corrects: Position?, letter: Letter, gap: Gap, gap_at: Position }

fn Typing.number(self) -> Text {
  var parts: List<Text> = [@letter.spelled, "1"]
  parts.insert(@gap_at, @gap.spelled)
  parts.join("")
}

test "a number is refused exactly when another record has the same one" (typings: [Typing; 12]) {
  set_time_limit(120s)
  with_server(() => {
    var stored = List<Text>()
    for typing in typings {
      number = typing.number()
      holder = stored.find_where(other => plain_spelling(other) == plain_spelling(number))
      if typing.corrects is some(at) and at < stored.size {
        is_free = holder is none or holder == some(at)
        expect renumber(admin(), id_at(at), number) == if is_free { "done" } else { taken }
        if is_free { stored[at] = number }
      } else {
        expect enter(admin(), number) == if holder is none { "done" } else { taken }
        if holder is none { stored.push(number) }
      }

      expect numbers() == stored
    }
  })
}

test "of clerks who enter or correct to the same number at once, only one succeeds" {
  set_time_limit(120s)
  (second, corrections) = (each("B-1", "b-1 "), each(0..=2))
  with_server(() => {
    clerks = [(add_staff("ann", "clerk", ["C"]), "C"), (add_staff("bo", "clerk", ["D"]), "D")]
    for (clerk, unit) in clerks { expect enter(clerk, "{unit}-9", unit) == "done" }
    outcomes = simulate(only: [], () => tasks.map_index(2, i => {
      ((clerk, unit), number) = (clerks[i], if i == 0 { "B-1" } else { second })
      if i < corrections { renumber(clerk, i + 1, number) } else { enter(clerk, number, unit) }
    }))

    expect outcomes.sorted() == [taken, "done"]
    expect numbers().count(number => plain_spelling(number) == plain_spelling("B-1")) == 1
  })
}
