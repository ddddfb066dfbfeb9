import tasks
import server/scenarios { becomes_true, day, kill, move_clock, start }
import ./helpers { add_staff, admin, book_in, give_credit, with_server }

with scenarios

fn release_date(path: Str) -> Text { admin().get(path).text_at("release_date") }

test "a credit moves the release date at once, and an opposite one moves it back" {
  with_server(() => {
    lee = book_in(admin(), "Lee", days: 30)
    give_credit(lee, 5)
    expect release_date(lee) == "2027-03-26"
    give_credit(lee, -5)
    expect release_date(lee) == "2027-03-31"
    expect admin().get("{lee}/credits").int_at("items.1.days") == -5
  })
}

test "credits that are entered at the same time all count" {
  with_server(() => {
    lee = book_in(admin(), "Lee", days: 30)
    simulate(only: [], () => { _ = tasks.map_index(3, i => give_credit(lee, i + 1)) })
    expect release_date(lee) == "2027-03-25"
  })
}

test "each morning's recomputation counts the credits that have come into effect" {
  with_server(() => {
    lee = book_in(admin(), "Lee", days: 30)
    give_credit(lee, 1, from_day: "2027-03-02")
    give_credit(lee, 2, from_day: "2027-03-03")
    for expected in ["2027-03-31", "2027-03-30", "2027-03-28"] {
      move_clock(2h)  // to 05:00
      expect becomes_true(1m, () => release_date(lee) == expected)
      move_clock(22h)
    }
  })
}

test "a morning that was missed is made up when the server starts" {
  with_server(() => {
    lee = book_in(admin(), "Lee", days: 30)
    give_credit(lee, 4, from_day: "2027-03-03")
    kill()
    move_clock(day * 5)
    start([])
    expect becomes_true(1m, () => release_date(lee) == "2027-03-27")
  })
}

test "only a clerk of the unit adds a credit" {
  with_server(() => {
    (lee, body) = (book_in(admin(), "Lee"), `{"days":5,"reason":"work"}`)
    (ann, bo) = (add_staff("ann", "clerk", ["D"]), add_staff("bo", "viewer", ["C"]))
    expect ann.post("{lee}/credits", body).status() == 404
    expect ann.get("{lee}/credits").status() == 404
    expect bo.post("{lee}/credits", body).status() == 403
    expect bo.get("{lee}/credits").int_at("items.size") == 0
  })
}
