import json
import server/scenarios { TestClient, move_clock }
import ./helpers { account_json, book_in, add_staff, admin, inmate_json, with_server }

with scenarios

test "a sentence gives the release date, and a correction moves it" {
  with_server(() => {
    ann = add_staff("ann", "clerk", ["C"])
    path = book_in(ann, "Lee", days: 30)
    expect ann.get(path).text_at("release_date") == "2027-03-31"
    expect ann.patch(path, `{"sentence_days":10}`).status() == 204
    expect ann.get(path).text_at("release_date") == "2027-03-11"
    expect ann.patch(path, `{"release_date":"2027-03-02"}`).status() == 400
  })
}

test "days are counted by the office's clock" {
  with_server(() => {
    path = book_in(admin(), "Lee", days: 30)
    move_clock(20h)  // 23:00 in Chicago, and the next day in UTC
    expect admin().get(path).int_at("days_left") == 30
    move_clock(1h)
    expect admin().get(path).int_at("days_left") == 29
  })
}

test "a sentence out of range or a booking number in use is refused" {
  with_server(() => {
    (lee, _) = (book_in(admin(), "Lee"), book_in(admin(), "Kim"))
    expect admin().post("/inmates", inmate_json("Lee")).status() == 409
    expect admin().patch(lee, `{"booking_number":"B-Kim"}`).status() == 409
    expect admin().post("/inmates", inmate_json("Max", days: 0)).status() == 400
    expect admin().patch(lee, `{"sentence_days":365001}`).status() == 400
    expect admin().patch(lee, `{"sentence_start":"0027-03-01"}`).status() == 400
  })
}

test "staff reach only their own units, and viewers change nothing" {
  with_server(() => {
    (ann, bo) = (add_staff("ann", "clerk", ["C"]), add_staff("bo", "viewer", ["C"]))
    (in_c, in_d) = (book_in(ann, "Lee"), book_in(admin(), "Kim", unit: "D"))
    expect ann.get(in_d).status() == 404 and ann.patch(in_d, `{"unit":"C"}`).status() == 404
    expect ann.post("/inmates", inmate_json("Max", unit: "D")).status() == 403
    expect ann.patch(in_c, `{"unit":"D"}`).status() == 403
    expect bo.get(in_c).status() == 200 and bo.patch(in_c, `{"name":"Max"}`).status() == 403

    expect admin().put("/accounts/2", account_json("ann", "clerk", [])).status() == 204
    expect ann.get(in_c).status() == 404
  })
}

// ## Booking numbers

// These two return "done", or the code of a 409.
fn enter(clerk: TestClient, number: Str, unit: Str = "C") -> Text {
  reply = clerk.post(
    "/inmates",
    json.object()
      .put("booking_number", number)
      .put("name", "Lee")
      .put("unit", unit)
      .put("sentence_start", "2027-03-01")
      .put("sentence_days", 100)
      .finish(),
  )
  if reply.status() == 201 { return "done" }
  expect reply.status() == 409
  reply.text_at("code")
}

fn correct(clerk: TestClient, id: Int, number: Str) -> Text {
  reply = clerk.patch("/inmates/{id}", json.object().put("booking_number", number).finish())
  if reply.status() == 204 { return "done" }
  expect reply.status() == 409
  reply.text_at("code")
}

const taken: Str = "booking_number_taken"

// Every record's number, as it's shown.
fn numbers() -> List<Text> {
  roster = admin().get("/inmates?sort=id")
  List.filled_by(roster.int_at("items.size"), i => roster.text_at("items.{i}.booking_number"))
}

test "a number that differs only in case or white space is taken, in every unit" {
  with_server(() => {
    (ann, bo) = (add_staff("ann", "clerk", ["C"]), add_staff("bo", "clerk", ["D"]))
    expect enter(ann, "B-1") == "done"
    for twin in ["B-1 ", "b-1", " B-1", "B - 1", "B-1\u{a0}"] {
      expect enter(ann, twin) == taken and enter(bo, twin, unit: "D") == taken
    }

    expect enter(bo, "B1", unit: "D") == "done" and correct(bo, 2, "b-1") == taken
    expect correct(ann, 1, "b-1") == "done"
    expect numbers() == ["b-1", "B1"]
  })
}
