// Tests of the whole service, against rules that are written here from the spec's words.
import json
import server/access_test { Customer }
import server/scenarios {
  Checkpoint, TestClient, checkpoint, day, kill, move_clock, set_peer, start, wait,
}
import server/test_db
import ./helpers {
  add_staff, admin, book_in, contact_json, date_of, is_late, let_jobs_run, log_size, mails, names,
  names_day, pass, register, save_view, with_server, with_stopped_server, withdraw,
}

with scenarios

type Credit = Int where -20 <= it <= 20
type Days = Int where 1 <= it <= 20
type Length = Int where 1 <= it <= 70
type Shift = Int where -20 <= it <= 20
type Position = Int where 0 <= it <= 3

type Step =
  | credit(Credit)
  | credit_ahead(Credit, Days)
  | correct_sentence(Length)
  | hold
  | lift
  | register
  | register_by_phone
  | call(Position)
  | call_in_vain(Position)
  | misinform(Position, Shift)
  | misinform_in_vain(Position, Shift)
  | correct_name(Position)
  | correct_email(Position)
  | remove_email(Position)
  | withdraw
  | change_unit
  | pass(Days)
  | serve_out
  | toggle_relay
  | restart
  | release
  | transfer

// A mail or a call reached a victim `on_day`, and was about a release on `release_day`.
data Told { release_day: Int, on_day: Int }

data Registered {
  name: Text,
  path: Text,
  mailbox: Text?,  // Their email is this, at example.org.
  told: List<Told> = [],
  tried_on: List<Int> = [],
  has_withdrawn: Bool = false,
}

fn Registered.email_json(self) -> Text {
  @mailbox.map(mailbox => json.quote("{mailbox}@example.org")) else "null"
}

// What's fixed when Lee leaves.
data Ending { status: Text, on_day: Int, release_day: Int, is_late: Bool }

// What someone outside the server knows of Lee's case. Days count from 1 March.
data Story {
  since: Checkpoint,
  lee: Text,
  view: Text,
  clerk: TestClient,     // of Lee's unit
  outsider: TestClient,  // the other unit's clerk
  is_in_c: Bool = true,
  today: Int = 0,
  length: Int = 45,
  credits: List<(Int, Int)> = [],  // Each is a number of days, and the day that it counts from.
  holds: List<Text> = [],
  last_lifted: Int = 0,
  victims: List<Registered> = [],
  corrections: Int = 0,
  mail_counts: Map<Text, Int> = Map(),  // for each mailbox that has been a victim's
  is_relay_down: Bool = false,
  ending: Ending? = none,
}

fn Story.is_held(self) -> Bool { not @holds.is_empty() }

fn Story.is_served(self, on_day: Int) -> Bool {
  earned = @credits.sum(((days, from_day)) => if from_day <= on_day { days } else { 0 })
  @length - earned.clamp(0, @length) <= on_day
}

fn Story.release_day(self) -> Int {
  if @ending is some(ending) { return ending.release_day }
  var first = @today
  while not @is_served(first) { first += 1 }
  while @is_served(first - 1) { first -= 1 }
  max(first, @last_lifted)
}

// Returns none unless the victim knows the date.
fn Story.told_on(self, victim: Registered) -> Int? {
  last_wrong = victim.told.find_last_where(told => told.release_day != @release_day()) else -1
  victim.told[last_wrong + 1..].map(told => told.on_day).min()
}

fn Story.is_late(self) -> Bool {
  if @ending is some(ending) { return ending.is_late }
  deadline = @release_day() - 30
  are_all_told = @victims.all(victim => {
    victim.has_withdrawn or (@told_on(victim) is some(on_day) and on_day <= deadline)
  })

  not @is_held() and @today > deadline and not are_all_told
}

fn Story.is_owed_notice(self, victim: Registered) -> Bool {
  if @is_held() or victim.has_withdrawn or @told_on(victim) is not none { return false }
  @today >= @release_day() - 37 or not victim.told.is_empty()
}

// Sends a change, which only Lee's own clerk can make, and only until Lee leaves. If it was made,
// this returns the path of what it added, if anything.
fn Story.send(self, method: Str, path: Str, body: Str = "") -> Text? {
  expect @outsider.call(method, path, body).status() == 404
  reply = @clerk.call(method, path, body)
  if @ending is not none {
    expect reply.text_at("code") == "already_left"
    return none
  }

  if reply.status() == 204 { "" } else { "{path}/{reply.int_at("id")}" }
}

fn Story.add_credit(edit self, days: Int, days_ahead: Int) {
  var body = json.object().put("days", days).put("reason", "work")
  if days_ahead > 0 {
    body = body.put("effective_on", "{date_of(@today + days_ahead)}")
  }

  is_opposed = @credits.any(((other, from_day)) => {
    from_day > @today and (other < 0 < days or days < 0 < other)
  })

  if days_ahead == 0 and is_opposed and @ending is none {
    expect @outsider.post("{@lee}/credits", body.finish()).status() == 404
    expect @clerk.post("{@lee}/credits", body.finish()).text_at("code") == "date_needed"
  } else if @send("POST", "{@lee}/credits", body.finish()) is not none {
    @credits.push((days, @today + days_ahead))
  }
}

fn Story.pass(edit self, days: Int) {
  move_clock(day * days)
  @today += days
}

fn Story.send_out(edit self, how: Str, status: Str) {
  expect @outsider.post("{@lee}/{how}", "").status() == 404
  may_leave = @ending is none and @is_served(@today) and @is_held() == (how == "transfer")
  expect @clerk.post("{@lee}/{how}", "").status() == if may_leave { 204 } else { 409 }
  if may_leave {
    @ending = Ending { status, on_day: @today, release_day: @release_day(), is_late: @is_late() }
  }
}

fn Story.register(edit self, has_email: Bool) {
  name = "victim{@victims.size}"
  way = if has_email { ("email", "{name}@example.org") } else { ("phone", "555-0100") }
  body = json.object().put("name", name).put(way.0, way.1).finish()
  if @send("POST", "{@lee}/victims", body) is some(path) {
    @victims.push(Registered { name, path, mailbox: if has_email { name } else { none } })
  }
}

// Position 0 is the victim who registered last.
fn Story.index_of(self, position: Int) -> Int { @victims.size - 1 - position % @victims.size }

// Gives a victim a phone, and whatever `change` makes of their name and mailbox. It's given a word
// that's new to the story.
fn Story.correct_details(edit self, position: Int, change: fn(edit Registered, Text)) {
  at = @index_of(position)
  var victim = copy @victims[at]
  @corrections += 1
  change(edit victim, "corrected{@corrections}")
  body =
    "\{\"name\":{json.quote(victim.name)},\"email\":{victim.email_json()},\"phone\":\"555-0100\"}"

  was_late = is_late(@lee)
  expect @outsider.patch(victim.path, body).status() == 404
  reply = @clerk.patch(victim.path, body)
  if victim.has_withdrawn {
    expect reply.text_at("code") == "already_withdrawn"
  } else {
    expect reply.status() == 204
    @victims[at] = victim
  }

  expect is_late(@lee) == was_late
}

// The call names the release date, moved by `shift` days. With a shift, it has `other_date`.
fn Story.call(edit self, position: Int, reached: Bool, shift: Int? = none) {
  at = @index_of(position)
  named_day = @release_day() + (shift else 0)
  is_wrong = named_day != @release_day()
  path = "{@victims[at].path}/notices"
  body = contact_json(named_day, reached, other_date: shift.map(_ => true))
  was_late = is_late(@lee)
  expect @outsider.post(path, body).status() == 404
  reply = @clerk.post(path, body)
  if was_late or not (reached and is_wrong) { expect is_late(@lee) == was_late }

  if @is_held() or @victims[at].has_withdrawn {
    expect reply.text_at("code") == if @is_held() { "held" } else { "already_withdrawn" }
    return
  }

  if is_wrong and @ending is not none {
    expect reply.text_at("code") == "date_changed"
    return
  }

  expect reply.status() == 204
  if reached {
    @victims[at].told.push(Told { release_day: named_day, on_day: @today })
  } else {
    @victims[at].tried_on.push(@today)
  }
}

fn Story.play(edit self, step: Step) {
  match step {
    :credit(days) => @add_credit(days, 0)
    :credit_ahead(days, days_ahead) => @add_credit(days, days_ahead)
    :correct_sentence(length) => {
      body = json.object().put("sentence_days", length).finish()
      if @send("PATCH", @lee, body) is not none { @length = length }
    }
    :hold => if @send("POST", "{@lee}/holds", `{"agency":"Pine","reason":"warrant"}`)
        is some(hold) {
      @holds.push(hold)
    }
    :lift => if @holds.last() is some(hold) and @send("POST", "{hold}/lift") is not none {
      _ = @holds.pop()
      @last_lifted = @today
    }
    :register => @register(has_email: true)
    :register_by_phone => @register(has_email: false)
    :call(position) => @call(position, reached: true)
    :call_in_vain(position) => @call(position, reached: false)
    :misinform(position, shift) => @call(position, reached: true, shift: shift)
    :misinform_in_vain(position, shift) => @call(position, reached: false, shift: shift)
    :correct_name(position) => @correct_details(position, (victim, word) => victim.name = word)
    :correct_email(position) => @correct_details(position, (victim, word) => victim.mailbox = word)
    :remove_email(position) => @correct_details(position, (victim, _) => victim.mailbox = none)
    :withdraw => if @victims.find_where(victim => not victim.has_withdrawn) is some(first) {
      expect @outsider.post("{@victims[first].path}/withdraw", "").status() == 404
      withdraw(@victims[first].path, @clerk)
      @victims[first].has_withdrawn = true
    }
    :change_unit => {
      status = admin().patch(@lee, if @is_in_c { `{"unit":"D"}` } else { `{"unit":"C"}` }).status()
      expect status == if @ending is none { 204 } else { 409 }
      if @ending is none {
        @is_in_c = not @is_in_c
        swap(edit @clerk, edit @outsider)
      }
    }
    :pass(days) => @pass(days)
    :serve_out => @pass(max(@release_day() - @today, 0))
    :toggle_relay => {
      @is_relay_down = not @is_relay_down
      set_peer("smtp", if @is_relay_down { :down } else { :ok }, optional: true)
      move_clock(5m)  // A mail that failed is due again by now.
    }
    :restart => {
      kill()
      start([])
    }
    :release => @send_out("release", "released")
    :transfer => @send_out("transfer", "transferred")
  }

  wait(3s + 600ms * @victims.size)
}

// Each victim who was owed a mail has had just one, with the right name and day, and no other
// mailbox has had any.
fn Story.check_mail(edit self) {
  named_day = @ending.map(ending => ending.on_day) else @release_day()
  for at in 0..@victims.size {
    mailbox = @victims[at].mailbox else continue
    _ = @mail_counts.get_or_insert(mailbox, 0)
    if @is_owed_notice(@victims[at]) and not @is_relay_down {
      text = mails(@since, mailbox).last() else panic("no mail came")
      expect names_day(text, named_day) and text.contains("Dear {@victims[at].name},")
      @mail_counts.increment(mailbox)
      @victims[at].told.push(Told { release_day: @release_day(), on_day: @today })
    }
  }

  for mailbox, count in @mail_counts { expect mails(@since, mailbox).size == count }

  expect log_size(@clerk) == @victims.sum(victim => victim.told.size + victim.tried_on.size)
}

fn Story.check_due_list(self) {
  (list, owed) = (@clerk.get("/notices/due"), @victims.filter(victim => @is_owed_notice(victim)))
  expect list.int_at("items.size") == owed.size
  for at, victim in owed {
    expect list.text_at("items.{at}.name") == victim.name
    expect list.json_at("items.{at}.email") == victim.email_json()
    expect list.text_at("items.{at}.deadline") == "{date_of(@release_day() - 30)}"
    expect list.json_at("items.{at}.last_tried_on")
      == (victim.tried_on.last().map(on_day => "\"{date_of(on_day)}\"") else "null")
  }

  expect names(@outsider, "/notices/due") == ""
}

fn Story.check_record(self) {
  shown = @clerk.get(@lee)
  expect shown.text_at("release_date") == "{date_of(@release_day())}"
  expect shown.text_at("status") == (@ending.map(ending => copy ending.status) else "in_custody")
  expect shown.json_at("notice_late") == "{@is_late()}"
  expect shown.json_at("notice_due") == "{@victims.any(victim => @is_owed_notice(victim))}"
  expect shown.json_at("notice_requested") == "{@victims.any(victim => not victim.has_withdrawn)}"

  for (list, is_on_it) in [("releases", not @is_held()), ("transfers", @is_held())] {
    expect names(@clerk, "{@view}/{list}") == if is_on_it and @ending is none { "Lee" } else { "" }
    expect names(@outsider, "{@view}/{list}") == ""
  }

  expect log_size(@outsider) == 0
}

// Lee begins in unit C, with 45 days to serve and one victim. Returns how the story ended.
fn tell(steps: [Step]) -> Ending? {
  var ending: Ending? = none
  with_server(() => {
    move_clock(9h)  // to noon, so that each day has had its recomputation
    var story = Story {
      since: checkpoint(),
      lee: book_in(admin(), "Lee", days: 45),
      view: save_view(admin(), "Everyone", "", is_shared: true),
      clerk: add_staff("ann", "clerk", ["C"]),
      outsider: add_staff("bo", "clerk", ["D"]),
    }

    story.play(:register)
    story.check_mail()
    for step in steps {
      story.play(step)
      story.check_mail()
      story.check_due_list()
      story.check_record()
    }

    ending = story.ending
  })

  ending
}

test "in any story, the lists, the mails and the late flag follow the rules" (steps: [Step; 12]) {
  set_time_limit(10m)
  _ = tell(steps)
}

// Few generated stories get as far as these.

test "a story that ends in a transfer" {
  ending = tell([
    :pass(10),
    :hold,
    :change_unit,
    :credit_ahead(5, 3),
    :transfer,
    :pass(3),
    :serve_out,
    :release,
    :transfer,
    :lift,
    :change_unit,
    :restart,
    :withdraw,
  ])
  expect ending == Ending { status: "transferred", on_day: 40, release_day: 40, is_late: false }
}

test "a story in which a credit that's dated ahead is entered too late for notice" {
  ending = tell([
    :credit_ahead(20, 12),
    :pass(8),
    :register,
    :pass(4),
    :credit_ahead(-20, 20),
    :serve_out,
    :transfer,
    :release,
    :withdraw,
    :withdraw,
    :pass(20),
    :credit(1),
  ])
  expect ending == Ending { status: "released", on_day: 25, release_day: 25, is_late: true }
}

test "a story in which a correction and a withdrawal each clear the flag" {
  ending = tell([
    :toggle_relay,
    :pass(16),
    :correct_sentence(60),
    :toggle_relay,
    :pass(14),
    :change_unit,
    :withdraw,
    :register,
    :pass(1),
    :register,
    :withdraw,
    :withdraw,
    :serve_out,
    :release,
  ])
  expect ending == Ending { status: "released", on_day: 60, release_day: 60, is_late: false }
}

test "a story in which the victim is only reached after a hold and the release" {
  ending = tell([
    :pass(8),
    :hold,
    :serve_out,
    :pass(2),
    :toggle_relay,
    :lift,
    :pass(1),
    :release,
    :register,
    :restart,
    :toggle_relay,
  ])
  expect ending == Ending { status: "released", on_day: 48, release_day: 47, is_late: true }
}

test "a story in which calls alone keep the release in time, as its date moves and moves back" {
  ending = tell([
    :toggle_relay,
    :register_by_phone,
    :call_in_vain(0),
    :call(1),
    :credit(5),
    :call(0),
    :call_in_vain(1),
    :credit(-5),
    :call(0),
    :toggle_relay,
    :hold,
    :call(0),
    :lift,
    :pass(20),
    :call(0),
    :call(1),
    :serve_out,
    :release,
    :call(0),
  ])
  expect ending == Ending { status: "released", on_day: 45, release_day: 45, is_late: false }
}

test "a story in which victims are corrected before and after they're told, and it stays in time" {
  ending = tell([
    :register_by_phone,
    :toggle_relay,
    :pass(8),
    :correct_email(1),
    :correct_name(0),
    :toggle_relay,
    :hold,
    :correct_email(0),
    :lift,
    :correct_email(1),
    :credit(1),
    :pass(20),
    :remove_email(0),
    :correct_email(1),
    :serve_out,
    :release,
    :correct_email(0),
    :withdraw,
    :correct_name(1),
  ])
  expect ending == Ending { status: "released", on_day: 44, release_day: 44, is_late: false }
}

test "a story in which one wrong date comes true, and another is put right too late" {
  ending = tell([
    :register_by_phone,
    :misinform_in_vain(0, 3),
    :misinform(0, -5),
    :misinform(1, 9),
    :credit(5),
    :pass(11),
    :misinform(0, 0),
    :misinform_in_vain(1, 1),
    :misinform(0, 1),
    :call(0),
    :serve_out,
    :release,
    :misinform(1, 1),
  ])
  expect ending == Ending { status: "released", on_day: 40, release_day: 40, is_late: true }
}

test "the service doesn't start if a setting is missing or out of range, and says which" {
  (name, value): (Str, Str?) = each(
    ("TIME_ZONE", none),
    ("MAIL_FROM", none),
    ("ADMIN_TOKEN", "fifteen-bytes.."),
    ("NOTICE_DAYS", "0"),
    ("NOTICE_DAYS", "366"),
  )
  with_stopped_server(unset: name, () => {
    since = checkpoint()
    start(if value is some(text) { ["{name}={text}"] } else { [] })
    expect since.exit_codes() == [2] and since.was_logged(name)
  })
}

// A unit, with its own staff and a record of every kind.
fn set_up_unit(name: Str) -> Customer {
  clerk = add_staff("{name}-clerk", "clerk", [name])
  viewer = add_staff("{name}-viewer", "viewer", [name])
  for staff in [clerk, viewer] { _ = save_view(staff, "{name}'s view", "true") }

  // Each list needs two people to have a second page.
  for kind in ["free", "held", "free-too", "held-too"] {
    inmate = book_in(clerk, "{name}-{kind}", unit: name, days: 1)
    _ = clerk.post("{inmate}/credits", `{"days":1,"reason":"work"}`)
    _ = register(inmate, `{"name":"Vi the victim","email":"` + "{name}@example.org" + `"}`, clerk)
    by_post = `{"name":"Pat the victim","phone":"555-0100 ` + name + `","address":"1 Elm St"}`
    pat = register(inmate, by_post, clerk)
    _ = clerk.post("{pat}/notices", contact_json(0, reached: false, other_date: false))
    _ = clerk.post("{pat}/notices", contact_json(9, other_date: true))
    _ = clerk.patch(pat, `{"address":"2 Elm St"}`)
    if kind.starts_with("held") {
      _ = clerk.post("{inmate}/holds", `{"agency":"Pine","reason":"warrant"}`)
    }
  }

  for list in ["/inmates", "/releases", "/transfers"] { _ = clerk.get("{list}?sort=-name") }
  sorted = `{"name":"Sorted","filter":"true","sort":"-name"}`
  view = "/views/{clerk.post("/views", sorted).int_at("id")}"
  _ = clerk.put(view, sorted)

  let_jobs_run()
  for list in [
    "/releases",
    "/transfers",
    "{view}/releases",
    "{view}/transfers",
    "/notices",
    "/notices/due",
  ] {
    _ = clerk.get("{list}?after={clerk.get("{list}?limit=1").text_at("next")}")
  }

  Customer {
    people: [clerk, viewer],
    staff: [admin()],
    staff_only: ["/accounts/*"],
    refused: [(viewer, "POST PUT PATCH DELETE /inmates/*"), (viewer, "GET /notices/*")],
    never_changes: [([clerk, viewer], "select account::text from account")],
    never_sees: [
      ([viewer], "select name, email, phone, address from victim"),
      ([viewer], "select body from notice"),
    ],
  }
}

// This finds each route by itself, including any that's added later.
test "each route keeps units and roles apart" {
  set_time_limit(10m)
  access_test.run(with_server, set_up_unit, read_rows: test_db.rows, except: [
    // Whoever saves a view may share its name and filter with every unit. views.tests shows that
    // the others stay private, and that a shared one lists only the reader's own units.
    :shared_reply("GET /views"),
  ])
}
