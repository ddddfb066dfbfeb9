// Tests of the whole service, against rules that are written here from the spec's words.
import time { Date }
import zone
import server/access_test { Customer }
import server/scenarios { Checkpoint, checkpoint, day, move_clock, set_peer, wait }
import server/test_db
import ./helpers {
  add_staff, add_victim, admin, book_in, give_credit, is_late, lift, mails, names, put_on_hold,
  save_view, with_server,
}

with scenarios

type Credit = Int where -20 <= it <= 20
type Days = Int where 1 <= it <= 20
type Step = credit(Credit) | hold | lift | register | pass(Days) | toggle_relay | release

// A victim, with how many mails they've had, and the day on which the last one came.
data Told { name: Text, count: Int = 0, on_day: Int = 0 }

// What someone outside the server knows of Lee's 45-day sentence. Days count from 1 March.
data Story {
  since: Checkpoint,
  lee: Text,
  today: Int = 0,
  credit: Int = 0,
  holds: List<Text> = [],
  last_lifted: Int = 0,
  victims: List<Told> = [],
  is_relay_down: Bool = false,
  is_released: Bool = false,
}

fn Story.release_day(self) -> Int { max(45 - @credit.clamp(0, 45), @last_lifted) }

fn date_of(day_count: Int) -> Date {
  Date { year: 2027, month: 3, day: 1 }.plus_days(day_count) else panic("off the calendar")
}

fn Story.play(edit self, step: Step) {
  match step {
    :credit(days) => {
      give_credit(@lee, days)
      @credit += days
    }
    :hold => @holds.push(put_on_hold(@lee))
    :lift => if @holds.pop() is some(hold) {
      lift(hold)
      @last_lifted = @today
    }
    :register => {
      name = "victim{@victims.size}"
      _ = add_victim(@lee, name)
      @victims.push(Told { name })
    }
    :pass(days) => {
      move_clock(day * days)
      @today += days
    }
    :toggle_relay => {
      @is_relay_down = not @is_relay_down
      set_peer("smtp", if @is_relay_down { :down } else { :ok })
      move_clock(5m)  // A mail that failed is due again by now.
    }
    :release => {
      @is_released = admin().post("{@lee}/release", "").status() == 204
      expect @is_released == (@holds.is_empty() and @today >= @release_day())
    }
  }

  wait(4s)
}

fn Story.read_mail(edit self) {
  for edit victim in @victims {
    count = mails(@since, victim.name).size
    if count > victim.count {
      expect @holds.is_empty()
      victim.count = count
      victim.on_day = @today
    }
  }
}

fn Story.knows_date(self, victim: Told) -> Bool {
  words = zone.format("%B %-d, %Y", date_of(@release_day()).start_of_day())
  mails(@since, victim.name).last() is some(text) and text.contains(words)
}

fn Story.check_rules(self) {
  is_held = not @holds.is_empty()
  expect admin().get(@lee).text_at("release_date") == "{date_of(@release_day())}"
  expect (names(admin(), "/releases") == "Lee") == (not is_held and not @is_released)
  expect (names(admin(), "/transfers") == "Lee") == is_held
  expect admin().get("/notices").int_at("items.size") == @victims.sum(victim => victim.count)

  deadline = @release_day() - 30
  are_all_told = @victims.all(victim => @knows_date(victim) and victim.on_day <= deadline)
  expect is_late(@lee) == (not is_held and @today > deadline and not are_all_told)
  if not is_held and not @is_relay_down and not @is_released and @today >= deadline {
    expect @victims.all(victim => @knows_date(victim))
  }
}

test "in any story, the lists, the mails and the late flag follow the rules" (steps: [Step; 10]) {
  set_time_limit(10m)
  with_server(() => {
    var story = Story { since: checkpoint(), lee: book_in(admin(), "Lee", days: 45) }
    story.play(:register)
    for step in steps {
      story.play(step)
      story.read_mail()
      story.check_rules()
      if story.is_released { break }
    }
  })
}

// A unit, with its own staff and a record of every kind.
fn set_up_unit(name: Str) -> Customer {
  clerk = add_staff("{name}-clerk", "clerk", [name])
  viewer = add_staff("{name}-viewer", "viewer", [name])
  for staff in [clerk, viewer] { _ = save_view(staff, "{name}'s view", "true") }

  for kind in ["free", "held"] {
    inmate = book_in(clerk, "{name}-{kind}", unit: name, days: 1)
    _ = clerk.post("{inmate}/credits", `{"days":1,"reason":"work"}`)
    _ = clerk.post(
      "{inmate}/victims",
      `{"name":"Vi the victim","email":"` + "{name}@example.org" + `"}`,
    )
    if kind == "held" {
      _ = clerk.post("{inmate}/holds", `{"agency":"Pine","reason":"warrant"}`)
    }
  }

  for list in ["/inmates", "/releases", "/transfers"] { _ = clerk.get("{list}?sort=-name") }
  sorted = `{"name":"Sorted","filter":"true","sort":"-name"}`
  _ = clerk.put("/views/{clerk.post("/views", sorted).int_at("id")}", sorted)

  wait(3s)
  Customer {
    people: [clerk, viewer],
    staff: [admin()],
    staff_only: ["/accounts/*"],
    refused: [(viewer, "POST PUT PATCH DELETE /inmates/*")],
    never_changes: [([clerk, viewer], "select account::text from account")],
    never_sees: [
      ([viewer], "select name, email from victim"),
      ([viewer], "select body from notice"),
    ],
  }
}

// This finds each route by itself, including any that's added later.
test "each route keeps units and roles apart" {
  set_time_limit(10m)
  access_test.run(with_server, set_up_unit, read_rows: test_db.rows, except: [
    // Whoever saves a view may share its name and filter with every unit. views.tests shows that
    // the others stay private, and that a shared one lists only the reader's own units.
    :shared_reply("GET /views"),
  ])
}
