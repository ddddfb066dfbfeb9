import server/scenarios { checkpoint, kill, move_clock, set_peer, start }
import ./helpers {
  add_phone_victim, add_postal_victim, add_staff, add_victim, admin, book_in, contact, contact_json,
  date_of, due_names, filtered, first_due, give_credit, has_notice_due, is_late, let_jobs_run, lift,
  mails, names, names_day, pass, put_on_hold, register, save_view, send_out, with_server,
  with_upgraded_server, withdraw,
}

with scenarios

test "a row says whom to tell, how to reach them, and what a mail would say" {
  with_server(() => {
    _ = book_in(admin(), "Kim")
    (since, lee) = (checkpoint(), book_in(admin(), "Lee", days: 35))
    _ = register(lee, `{"name":"vi","phone":"555-0100","address":"1 Elm St"}`)
    _ = add_victim(lee, "vi")
    let_jobs_run()

    list = admin().get("/notices/due")
    expect list.int_at("items.size") == 1
    for (field, value) in [
      ("inmate_id", "2"),
      ("booking_number", `"B-Lee"`),
      ("inmate_name", `"Lee"`),
      ("unit", `"C"`),
      ("status", `"in_custody"`),
      ("release_date", `"2027-04-05"`),
      ("deadline", `"2027-03-06"`),
      ("victim_id", "1"),
      ("name", `"vi"`),
      ("email", "null"),
      ("phone", `"555-0100"`),
      ("address", `"1 Elm St"`),
      ("mail_failure", "null"),
      ("last_tried_on", "null"),
    ] {
      expect list.json_at("items.0.{field}") == value
    }

    expect first_due("text") == admin().get("/notices").text_at("items.0.body")
    expect mails(since, "vi").size == 1
  })
}

test "the list is paged by deadline and then by victim, within the caller's units" {
  with_server(() => {
    (lee, kim) = (book_in(admin(), "Lee", days: 35), book_in(admin(), "Kim", days: 35))
    (max, al) = (book_in(admin(), "Max", "D", days: 34), book_in(admin(), "Al", days: 20))
    for (inmate, name) in [(kim, "a"), (lee, "b"), (kim, "c"), (max, "d"), (al, "e")] {
      _ = add_phone_victim(inmate, name)
    }

    expect due_names() == "e d a b c"
    ann = add_staff("ann", "clerk", ["C"])
    first = "/notices/due?limit=2"
    expect names(ann, first) == "e a"
    expect names(ann, "{first}&after={ann.get(first).text_at("next")}") == "b c"

    // This cursor is an admin's, and is just before Max's victim.
    after_al = admin().get("/notices/due?limit=1").text_at("next")
    expect names(ann, "/notices/due?after={after_al}") == "a b c"
  })
}

test "a new NOTICE_DAYS moves the deadline of someone in custody, but not of someone who has left" {
  with_server(() => {
    (lee, kim) = (book_in(admin(), "Lee", days: 50), book_in(admin(), "Kim", days: 1))
    (_, sam) = (add_phone_victim(lee, "pat"), add_phone_victim(kim, "sam"))
    pass(1)
    expect send_out(kim, "release") == "done" and due_names() == "sam"

    kill()
    start(["NOTICE_DAYS=60"])
    let_jobs_run()
    expect contact(sam, 1, reached: false) == "done" and due_names() == "sam pat"
    list = admin().get("/notices/due")
    expect list.text_at("items.0.deadline") == "{date_of(-29)}"
    expect list.text_at("items.1.deadline") == "{date_of(-10)}"
  })
}

test "a victim with only a phone is listed a week before the deadline, until a clerk calls" {
  with_server(() => {
    (ann, bo) = (add_staff("ann", "clerk", ["C"]), add_staff("bo", "viewer", ["C"]))
    (since, lee) = (checkpoint(), book_in(ann, "Lee", days: 50))
    pat = add_phone_victim(lee, "pat")
    view = "{save_view(bo, "To be told", "notice_due")}/releases"
    expect ann.get(lee).json_at("notice_requested") == "true"
    pass(12)
    expect due_names() == "" and names(bo, view) == ""

    pass(1)
    expect names(ann, "/notices/due") == "pat" and names(bo, view) == "Lee"
    expect first_due("release_date") == "{date_of(50)}" and first_due("deadline") == "{date_of(20)}"
    expect ann.get("/notices/due").json_at("items.0.last_tried_on") == "null"
    expect names_day(first_due("text"), 50)

    pass(7)
    expect ann.post("{pat}/notices", contact_json(50)).status() == 204
    expect due_names() == "" and names(bo, view) == ""

    pass(30)
    expect send_out(lee, "release") == "done" and not is_late(lee)
    expect since.outgoing_calls("MAIL").is_empty()
    log = ann.get("/notices")
    expect log.int_at("items.size") == 1 and log.text_at("items.0.method") == "phone"
    expect log.json_at("items.0.email") == "null"
    expect log.text_at("items.0.sent_on") == "{date_of(20)}"
    expect log.int_at("items.0.recorded_by") == ann.get("/me").int_at("id")
  })
}

test "a viewer can filter and sort by whether a notice is due, from the midnight that it is" {
  with_server(() => {
    (lee, _) = (book_in(admin(), "Lee", days: 38), book_in(admin(), "Kim", days: 10))
    (pat, sam) = (add_phone_victim(lee, "pat"), add_phone_victim(lee, "sam"))
    bo = add_staff("bo", "viewer", ["C"])
    move_clock(20h)  // to 23:00
    expect names(bo, filtered("/releases", "notice_due")) == ""
    move_clock(1h)
    expect names(bo, filtered("/releases", "notice_due")) == "Lee"
    expect names(bo, "/inmates?sort=-notice_due") == "Lee Kim"

    expect contact(pat, 38) == "done" and has_notice_due(lee)
    expect contact(sam, 38) == "done" and not has_notice_due(lee)
  })
}

test "a try is no notice, and a call after the deadline leaves the release late" {
  with_server(() => {
    lee = book_in(admin(), "Lee", days: 50)
    pat = add_phone_victim(lee, "pat")
    pass(5)
    expect contact(pat, 50, reached: false) == "done"
    pass(1)
    expect due_names() == ""

    pass(8)
    expect contact(pat, 50, reached: false) == "done"
    expect due_names() == "pat" and first_due("last_tried_on") == "{date_of(14)}"

    pass(7)
    expect is_late(lee)
    expect contact(pat, 50) == "done" and due_names() == "" and is_late(lee)
    log = admin().get("/notices")
    expect log.int_at("items.size") == 3
    expect List.filled_by(3, i => log.json_at("items.{i}.sent_on"))
      == [`"2027-03-22"`, "null", "null"]
  })
}

test "a victim whose mail is refused is listed, and a call ends the retries" {
  with_server(() => {
    lee = book_in(admin(), "Lee", days: 35)
    pat = add_postal_victim(lee, "pat")
    set_peer("smtp", :status(550))
    noor = add_victim(lee, "noor")
    let_jobs_run()
    set_peer("smtp", :ok)
    since = checkpoint()
    _ = add_victim(lee, "vi")
    let_jobs_run()
    expect mails(since, "vi").size == 1 and due_names() == "pat noor"
    expect admin().get("/notices/due").text_at("items.1.mail_failure") == "refused"

    expect contact(pat, 35, method: "post") == "done" and contact(noor, 35) == "done"
    expect due_names() == ""
    pass(35)
    expect send_out(lee, "release") == "done" and not is_late(lee)
    expect mails(since, "noor").is_empty()
    expect admin().get("{lee}/victims").text_at("items.1.mail_failure") == "refused"
  })
}

test "a date that moves and moves back is still known to a victim who was only tried in between" {
  with_server(() => {
    (since, lee) = (checkpoint(), book_in(admin(), "Lee"))
    (pat, vi) = (add_phone_victim(lee, "pat"), add_victim(lee, "vi"))
    pass(1)
    for victim in [pat, vi] { expect contact(victim, 100, method: "in_person") == "done" }

    pass(1)
    give_credit(lee, 5)
    let_jobs_run()
    expect mails(since, "vi") is [only] and names_day(only, 95)
    expect due_names() == "pat" and first_due("deadline") == "{date_of(65)}"
    expect contact(pat, 95, reached: false) == "done"

    pass(1)
    give_credit(lee, -5)
    let_jobs_run()
    expect due_names() == ""
    expect mails(since, "vi") is [_, second] and names_day(second, 100)

    pass(97)
    expect send_out(lee, "release") == "done" and not is_late(lee)
    expect since.outgoing_calls("MAIL").size == 2
  })
}

test "a hold takes a victim off the list, and they're on it again until they're told of the release" {
  with_server(() => {
    lee = book_in(admin(), "Lee", days: 50)
    pat = add_phone_victim(lee, "pat")
    pass(14)
    hold = put_on_hold(lee)
    expect due_names() == "" and not has_notice_due(lee)
    for reached in [true, false] { expect contact(pat, 50, reached) == "held" }

    pass(41)
    lift(hold)
    expect first_due("release_date") == "{date_of(55)}" and first_due("deadline") == "{date_of(25)}"
    expect send_out(lee, "release") == "done" and is_late(lee)

    pass(1)
    expect due_names() == "pat" and first_due("status") == "released"
    expect first_due("text").contains("was released on Sunday, April 25, 2027.")
    expect contact(pat, 55) == "done" and due_names() == "" and is_late(lee)
  })
}

test "only the unit's clerks see the list and record contacts, for victims who haven't withdrawn" {
  with_server(() => {
    lee = book_in(admin(), "Lee", days: 35)
    expect admin().post("{lee}/victims", `{"name":"pat"}`).status() == 400
    (pat, _) = (add_phone_victim(lee, "pat"), add_phone_victim(lee, "sam"))
    expect due_names() == "pat sam"

    (bo, cy) = (add_staff("bo", "viewer", ["C"]), add_staff("cy", "clerk", ["D"]))
    expect bo.get("/notices/due").status() == 403
    expect bo.post("{pat}/notices", contact_json(35)).status() == 403
    expect names(cy, "/notices/due") == ""
    expect cy.post("{pat}/notices", contact_json(35)).status() == 404
    expect admin().post("{pat}/notices", contact_json(35, method: "email")).status() == 400

    withdraw(pat)
    expect due_names() == "sam" and contact(pat, 35) == "already_withdrawn"
  })
}

// Lee was released. Kim's date has moved since Wu was mailed, Max is held, and Al's notice is owed
// from tomorrow. Every mail that's owed is waiting for a retry.
const stored_by_earlier_build: Sql = """
  with people as (
    insert into inmate (booking_number, name, unit, sentence_start, sentence_days, release_date,
      notice_days, late_after, status, left_on)
    values ('B-1', 'Lee', 'C', '2027-01-01', 40, '2027-02-10', 30, '2027-01-11', 'released', '2027-02-10'),
      ('B-2', 'Kim', 'C', '2027-01-01', 200, '2027-07-20', 30, '2027-06-20', 'in_custody', null),
      ('B-3', 'Max', 'C', '2027-01-01', 40, '2027-02-10', 30, null, 'in_custody', null),
      ('B-4', 'Al', 'C', '2027-03-01', 38, '2027-04-08', 30, '2027-03-09', 'in_custody', null)),
  holds as (
    insert into hold (inmate_id, agency, reason, placed_on, placed_by)
    values (3, 'Pine County', 'warrant', '2027-01-01', 1)),
  victims as (
    insert into victim
      (inmate_id, name, email, registered_on, registered_by, withdrawn_on, mail_failure, retry_at)
    values (1, 'vi', 'vi@example.org', '2027-01-01', 1, null, null, null),
      (1, 'noor', 'noor@example.org', '2027-01-01', 1, null, 'refused', '2027-03-09 00:00Z'),
      (1, 'gone', 'gone@example.org', '2027-01-01', 1, '2027-01-02', null, null),
      (2, 'wu', 'wu@example.org', '2027-01-01', 1, null, 'refused', '2027-03-09 00:00Z'),
      (3, 'xi', 'xi@example.org', '2027-01-01', 1, null, null, null),
      (4, 'yo', 'yo@example.org', '2027-03-01', 1, null, 'refused', '2027-03-09 00:00Z'))
  insert into notice (inmate_id, victim_id, email, release_date, body, logged_at, sent_at, sent_on)
  values (1, 1, 'vi@example.org', '2027-02-10', '', '2027-01-04 12:00Z', '2027-01-04 12:00Z', '2027-01-04'),
    (2, 4, 'wu@example.org', '2027-02-10', '', '2027-01-04 12:00Z', '2027-01-04 12:00Z', '2027-01-04')
  """

test "victims whom an earlier build hadn't told are listed from the start, even after a release" {
  with_upgraded_server(stored_by_earlier_build, () => {
    since = checkpoint()
    expect due_names() == "noor wu" and has_notice_due("/inmates/1") and is_late("/inmates/1")
    list = admin().get("/notices/due")
    expect list.json_at("items.0.phone") == "null" and list.json_at("items.0.address") == "null"

    log = admin().get("/notices?inmate_id=1")
    expect log.text_at("items.0.method") == "email" and log.json_at("items.0.recorded_by") == "null"

    // This has Lee's case recomputed.
    tried = contact_json(-19, reached: false)
    expect admin().post("/inmates/1/victims/2/notices", tried).status() == 204
    pass(1)
    expect due_names() == "noor yo wu" and mails(since, "vi").is_empty()
  })
}
