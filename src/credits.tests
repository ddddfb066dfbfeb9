import tasks
import server/scenarios { becomes_true, checkpoint, day, kill, move_clock, start, wait }
import ./helpers {
  add_staff, add_victim, admin, book_in, date_of, give_credit, is_late, mails, names_day, send_out,
  with_server,
}

with scenarios

fn release_date(path: Str) -> Text { admin().get(path).text_at("release_date") }

test "a credit moves the release date at once, and an opposite one moves it back" {
  with_server(() => {
    lee = book_in(admin(), "Lee", days: 30)
    give_credit(lee, 5)
    expect release_date(lee) == "2027-03-26"
    give_credit(lee, -5)
    expect release_date(lee) == "2027-03-31"
    expect admin().get("{lee}/credits").int_at("items.1.days") == -5
  })
}

test "credits that are entered at the same time all count" {
  with_server(() => {
    lee = book_in(admin(), "Lee", days: 30)
    simulate(only: [], () => { _ = tasks.map_index(3, i => give_credit(lee, i + 1)) })
    expect release_date(lee) == "2027-03-25"
  })
}

test "each morning's recomputation counts the losses that have come into effect" {
  with_server(() => {
    lee = book_in(admin(), "Lee", days: 30)
    give_credit(lee, 30)
    give_credit(lee, -2, from_day: "2027-03-02")
    give_credit(lee, -5, from_day: "2027-03-04")
    for expected in ["2027-03-01", "2027-03-03", "2027-03-03", "2027-03-08"] {
      move_clock(2h)  // to 05:00
      expect becomes_true(1m, () => release_date(lee) == expected)
      move_clock(22h)
    }
  })
}

test "a morning that was missed is made up when the server starts" {
  with_server(() => {
    lee = book_in(admin(), "Lee", days: 30)
    give_credit(lee, 30)
    give_credit(lee, -26, from_day: "2027-03-03")
    expect release_date(lee) == "2027-03-01"
    kill()
    move_clock(day * 5)
    start([])
    expect becomes_true(1m, () => release_date(lee) == "2027-03-27")
  })
}

test "only a clerk of the unit adds a credit" {
  with_server(() => {
    (lee, body) = (book_in(admin(), "Lee"), `{"days":5,"reason":"work"}`)
    (ann, bo) = (add_staff("ann", "clerk", ["D"]), add_staff("bo", "viewer", ["C"]))
    expect ann.post("{lee}/credits", body).status() == 404
    expect ann.get("{lee}/credits").status() == 404
    expect bo.post("{lee}/credits", body).status() == 403
    expect bo.get("{lee}/credits").int_at("items.size") == 0
  })
}

// ## Credits that are dated ahead

// Each credit is a number of days, and the day that it's effective on. The victim has the person's
// name.
fn book_in_with(name: Str, credits: [(Int, Int)], days: Int = 100) -> Text {
  inmate = book_in(admin(), name, days: days)
  for (credit, from_day) in credits { give_credit(inmate, credit, "{date_of(from_day)}") }
  _ = add_victim(inmate, name)
  inmate
}

fn is_due_on(inmate: Str, day_count: Int) -> Bool { release_date(inmate) == "{date_of(day_count)}" }

// Begins at noon on day 0, so that each day that's passed to has had its recomputation.
fn from_noon(scene: fn()) {
  with_server(() => {
    move_clock(9h)
    scene()
  })
}

fn pass(days: Int) {
  move_clock(day * days)
  wait(3s)
}

test "a credit that's dated ahead sets the date at once, and the victim is warned in time" {
  from_noon(() => {
    (since, lee) = (checkpoint(), book_in_with("lee", [(60, 40)]))
    for today in 0..40 {
      expect is_due_on(lee, 40) and admin().get(lee).int_at("days_left") == 40 - today
      expect mails(since, "lee").size == if today < 3 { 0 } else { 1 }
      expect send_out(lee, "release") == "not_due" and not is_late(lee)
      pass(1)
    }

    expect send_out(lee, "release") == "done" and not is_late(lee)
    expect mails(since, "lee") is [only] and names_day(only, 40)
  })
}
