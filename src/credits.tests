import json
import tasks
import server/scenarios { becomes_true, checkpoint, day, kill, move_clock, start, wait }
import ./helpers {
  add_staff, add_victim, admin, book_in, date_of, give_credit, is_late, let_jobs_run, lift, mails,
  names, names_day, pass, put_on_hold, send_out, with_server, with_upgraded_server,
}

with scenarios

fn release_date(path: Str) -> Text { admin().get(path).text_at("release_date") }

test "a credit moves the release date at once, and an opposite one moves it back" {
  with_server(() => {
    lee = book_in(admin(), "Lee", days: 30)
    give_credit(lee, 5)
    expect release_date(lee) == "2027-03-26"
    give_credit(lee, -5)
    expect release_date(lee) == "2027-03-31"
    expect admin().get("{lee}/credits").int_at("items.1.days") == -5
  })
}

test "credits that are entered at the same time all count" {
  with_server(() => {
    lee = book_in(admin(), "Lee", days: 30)
    simulate(only: [], () => { _ = tasks.map_index(3, i => give_credit(lee, i + 1)) })
    expect release_date(lee) == "2027-03-25"
  })
}

test "a credit that's repeated with its Idempotency-Key counts once" {
  with_server(() => {
    (lee, clerk) = (book_in(admin(), "Lee"), admin().with_header("idempotency-key", "one"))
    [first, second, other] = [5, 5, 6].map(days => clerk.post("{lee}/credits", undated_json(days)))
      else panic("three were sent")
    expect first.status() == 201 and second.status() == 201
    expect first.int_at("id") == second.int_at("id")
    expect other.status() == 409 and other.text_at("code") == "key_reused"
    expect admin().get("{lee}/credits").int_at("items.size") == 1 and days_left(lee) == 95
  })
}

test "each morning's recomputation counts the losses that have come into effect" {
  with_server(() => {
    lee = book_in(admin(), "Lee", days: 30)
    give_credit(lee, 30)
    give_credit(lee, -2, from_day: "2027-03-02")
    give_credit(lee, -5, from_day: "2027-03-04")
    for expected in ["2027-03-01", "2027-03-03", "2027-03-03", "2027-03-08"] {
      move_clock(2h)  // to 05:00
      expect becomes_true(1m, () => release_date(lee) == expected)
      move_clock(22h)
    }
  })
}

test "a morning that was missed is made up when the server starts" {
  with_server(() => {
    lee = book_in(admin(), "Lee", days: 30)
    give_credit(lee, 30)
    give_credit(lee, -26, from_day: "2027-03-03")
    expect release_date(lee) == "2027-03-01"
    kill()
    move_clock(day * 5)
    start([])
    expect becomes_true(1m, () => release_date(lee) == "2027-03-27")
  })
}

test "only a clerk of the unit adds a credit" {
  with_server(() => {
    (lee, body) = (book_in(admin(), "Lee"), `{"days":5,"reason":"work"}`)
    (ann, bo) = (add_staff("ann", "clerk", ["D"]), add_staff("bo", "viewer", ["C"]))
    expect ann.post("{lee}/credits", body).status() == 404
    expect ann.get("{lee}/credits").status() == 404
    expect bo.post("{lee}/credits", body).status() == 403
    expect bo.get("{lee}/credits").int_at("items.size") == 0
  })
}

// ## Credits that are dated ahead

// Each credit is a number of days, and the day that it's effective on. The victim has the person's
// name.
fn book_in_with(name: Str, credits: [(Int, Int)], days: Int = 100) -> Text {
  inmate = book_in(admin(), name, days: days)
  for (credit, from_day) in credits { give_credit(inmate, credit, "{date_of(from_day)}") }
  _ = add_victim(inmate, name)
  inmate
}

fn is_due_on(inmate: Str, day_count: Int) -> Bool { release_date(inmate) == "{date_of(day_count)}" }

// Begins at noon on day 0, so that each day that's passed to has had its recomputation.
fn from_noon(scene: fn()) {
  with_server(() => {
    move_clock(9h)
    scene()
  })
}

test "a credit that's dated ahead sets the date at once, and the victim is warned in time" {
  from_noon(() => {
    (since, lee) = (checkpoint(), book_in_with("lee", [(60, 40)]))
    for today in 0..40 {
      expect is_due_on(lee, 40) and admin().get(lee).int_at("days_left") == 40 - today
      expect mails(since, "lee").size == if today < 3 { 0 } else { 1 }
      expect send_out(lee, "release") == "not_due" and not is_late(lee)
      pass(1)
    }

    expect send_out(lee, "release") == "done" and not is_late(lee)
    expect mails(since, "lee") is [only] and names_day(only, 40)
  })
}

test "the date is never before a credit that it relies on, and ignores one that comes too late" {
  from_noon(() => {
    (lee, kim) = (book_in_with("lee", [(70, 40)]), book_in_with("kim", [(5, 98)]))
    expect is_due_on(lee, 40) and is_due_on(kim, 98)
    expect is_due_on(book_in_with("max", [(5, 120)]), 100)
    pass(45)
    expect is_due_on(lee, 40)
  })
}

test "credits that come month by month give one date, and one mail" {
  set_time_limit(120s)
  from_noon(() => {
    since = checkpoint()
    lee = book_in_with("lee", [(5, 30), (5, 60), (5, 90), (5, 120)], days: 120)
    for today in 0..=105 {
      if today > 0 { pass(1) }
      expect is_due_on(lee, 105) and mails(since, "lee").size == if today < 68 { 0 } else { 1 }
    }

    expect send_out(lee, "release") == "done" and not is_late(lee)
  })
}

test "a loss on the date moves it from the start, and a later one only when it comes" {
  from_noon(() => {
    since = checkpoint()
    expect is_due_on(book_in_with("max", [(20, 0), (-10, 80)]), 90)
    lee = book_in_with("lee", [(20, 0), (-10, 81)])
    kim = book_in_with("kim", [(20, 0), (-10, 81)])
    expect is_due_on(lee, 80) and is_due_on(kim, 80)
    pass(43)
    pass(37)
    expect send_out(lee, "release") == "done" and not is_late(kim)

    pass(1)
    expect is_due_on(lee, 80) and not is_late(lee) and mails(since, "lee").size == 1
    expect is_due_on(kim, 90) and is_late(kim) and send_out(kim, "release") == "not_due"
    expect mails(since, "kim") is [first, second] and names_day(first, 80) and names_day(second, 90)
  })
}

test "a credit that's undone before its day moves the date back, and the victim is told at once" {
  from_noon(() => {
    (since, lee) = (checkpoint(), book_in_with("lee", [(60, 40)]))
    pass(10)
    give_credit(lee, -60, "{date_of(40)}")
    expect is_due_on(lee, 100)
    let_jobs_run()
    expect mails(since, "lee") is [first, second]
      and names_day(first, 40)
      and names_day(second, 100)
  })
}

test "a held person's date looks ahead too, until a hold that's lifted after it sets it" {
  from_noon(() => {
    (since, lee) = (checkpoint(), book_in_with("lee", [(60, 40)]))
    pass(1)
    hold = put_on_hold(lee)
    expect names(admin(), "/transfers") == "lee" and names(admin(), "/releases") == ""
    expect admin().get("/transfers").text_at("items.0.release_date") == "{date_of(40)}"
    pass(38)
    expect send_out(lee, "transfer") == "not_due"

    pass(11)
    expect mails(since, "lee").is_empty()
    lift(hold)
    let_jobs_run()
    expect is_due_on(lee, 50) and is_late(lee)
    expect mails(since, "lee") is [only] and names_day(only, 50)
  })
}

fn undated_json(days: Int) -> Text {
  json.object().put("days", days).put("reason", "work").finish()
}

// Enters a credit with no `effective_on`.
fn undated(inmate: Str, days: Int) -> scenarios.Reply {
  admin().post("{inmate}/credits", undated_json(days))
}

fn needs_date(inmate: Str, days: Int, named_day: Int) -> Bool {
  reply = undated(inmate, days)
  reply.status() == 409
    and reply.text_at("code") == "date_needed"
    and reply.contains("{date_of(named_day)}")
}

fn days_left(inmate: Str) -> Int { admin().get(inmate).int_at("days_left") }

test "a loss beyond what was earned uses up later credits" {
  with_server(() => {
    lee = book_in(admin(), "Lee")
    for (days, from_day, left) in [(10, 0, 90), (-30, 1, 100), (20, 30, 100), (1, 30, 99)] {
      give_credit(lee, days, "{date_of(from_day)}")
      expect days_left(lee) == left
    }
  })
}

test "a loss that's dated ahead is only undone by a credit with a date" {
  (from_day, left, outcome) = each((77, 15, "not_due"), (70, 0, "done"))
  from_noon(() => {
    lee = book_in_with("lee", [(15, 0)])
    pass(70)
    give_credit(lee, -15, "{date_of(77)}")
    expect needs_date(lee, 15, named_day: 77) and needs_date(lee, 10, named_day: 77)
    expect days_left(lee) == 30 and admin().get("{lee}/credits").int_at("items.size") == 2

    give_credit(lee, 15, "{date_of(from_day)}")
    expect days_left(lee) == left and send_out(lee, "release") == outcome
  })
}

test "a loss needs a date until a credit that's dated ahead has taken effect" {
  from_noon(() => {
    lee = book_in_with("lee", [(25, 0), (15, 90)])
    pass(70)
    expect needs_date(lee, -15, named_day: 90) and days_left(lee) == 5
    give_credit(lee, 2)
    expect days_left(lee) == 3
    pass(19)
    move_clock(10h)  // 23:00 by daylight time in Chicago, and day 90 in UTC
    expect needs_date(lee, -15, named_day: 90)
    move_clock(1h)
    give_credit(lee, -15)
  })
}

test "the earliest opposite credit is named, unless there's another reason to refuse" {
  from_noon(() => {
    lee = book_in_with("lee", [(-1, 9), (101, 0), (-1, 0), (0, 2), (1, 3), (-1, 5), (-1, 7)])
    expect needs_date(lee, 1, named_day: 5) and needs_date(lee, -1, named_day: 3)
    give_credit(lee, 0)

    outsider = add_staff("ann", "clerk", ["D"])
    expect outsider.post("{lee}/credits", `{"days":1,"reason":"work"}`).status() == 404
    expect send_out(lee, "release") == "done" and undated(lee, 1).text_at("code") == "already_left"
  })
}

test "a credit with no date that races a loss that's dated ahead is stored only if it came first" {
  with_server(() => {
    lee = book_in(admin(), "Lee")
    simulate(only: [], () => {
      (is_refused, _) = tasks.all(
        () => needs_date(lee, 15, named_day: 7),
        () => give_credit(lee, -15, "{date_of(7)}"),
      )
      stored = admin().get("{lee}/credits")
      expect stored.int_at("items.size") == if is_refused { 1 } else { 2 }
      expect stored.int_at("items.0.days") == if is_refused { -15 } else { 15 }
    })
  })
}

type Days = Int where -20 <= it <= 20

// The mistake comes among any other credits, and the clerk only gives a date if they're asked for
// one. The sentence is short, so that it matters which credit takes effect first.
test "undoing any credit or loss puts the release date back" (
  others: [(Days, Days); 2],
  mistake: Days,
  from_day: Days,
) {
  set_time_limit(120s)
  with_server(() => {
    lee = book_in_with("lee", [(20, 0), others[0], others[1]], days: 25)
    before = days_left(lee)
    give_credit(lee, mistake, "{date_of(from_day)}")
    if undated(lee, -mistake).status() != 201 { give_credit(lee, -mistake, "{date_of(from_day)}") }
    expect days_left(lee) == before
  })
}

// Both dates are as the build that only counted today's credits left them.
const dated_by_earlier_build: Sql = """
  with added as (
    insert into inmate (booking_number, name, unit, sentence_start, sentence_days, release_date,
      notice_days, recompute_at, status, left_on)
    values
      ('B-1', 'Lee', 'C', '2027-03-01', 100, '2027-06-09', 30, '2027-03-01 11:00Z', 'in_custody', null),
      ('B-2', 'Kim', 'C', '2027-01-01', 100, '2027-01-31', 30, null, 'released', '2027-02-10'))
  insert into credit (inmate_id, days, reason, effective_on, entered_by)
  values (1, 60, 'work', '2027-04-10', 1), (2, 70, 'work', '2027-02-10', 1)
  """

test "people who were in custody get the new date by morning, and those who left keep theirs" {
  with_upgraded_server(dated_by_earlier_build, () => {
    move_clock(2h)  // to 05:00
    expect becomes_true(1m, () => is_due_on("/inmates/1", 40))
    expect release_date("/inmates/2") == "2027-01-31"
  })
}
