import tasks
import server/scenarios { becomes_true, checkpoint, move_clock }
import ./helpers {
  add_phone_victim, add_postal_victim, add_staff, add_victim, admin, book_in, contact, contact_json,
  date_of, due_names, first_due, give_credit, is_late, let_jobs_run, log_size, mails, names_day,
  pass, put_on_hold, send_out, wait_for_mail, with_server, withdraw,
}

with scenarios

// Returns the path of a person whose one victim has been mailed.
fn notified(name: Str, victim: Str, unit: Str = "C") -> Text {
  (since, inmate) = (checkpoint(), book_in(admin(), name, unit, days: 30))
  _ = add_victim(inmate, victim)
  wait_for_mail(since, victim, name)
  inmate
}

test "the log has each notice as it was sent, newest first, for the unit's clerks" {
  with_server(() => {
    lee = notified("Lee", "vi")
    _ = notified("Kim", "wu", unit: "D")
    log = admin().get("/notices")
    expect log.int_at("items.size") == 2 and log.text_at("items.0.email") == "wu@example.org"
    expect log.text_at("items.1.release_date") == "2027-03-31"
    expect log.text_at("items.1.sent_on") == "2027-03-01"
    expect log.text_at("items.1.body").contains("Lee (booking number B-Lee)")
    expect log.text_at("items.1.method") == "email" and log.json_at("items.1.recorded_by") == "null"

    about_lee = "/notices?inmate_id={admin().get(lee).int_at("id")}"
    expect admin().get(about_lee).int_at("items.size") == 1

    ann = add_staff("ann", "clerk", ["D"])
    expect log_size(ann) == 1 and not ann.get("/notices").contains("Lee")
    expect ann.get(about_lee).int_at("items.size") == 0
    expect add_staff("bo", "viewer", ["C"]).get("/notices").status() == 403
  })
}

test "a contact is logged with its method, its note and its clerk, and dated by the office's clock" {
  (method, reached) = (each("phone", "post", "in_person"), each(true, false))
  with_server(() => {
    ann = add_staff("ann", "clerk", ["C"])
    pat = add_phone_victim(book_in(ann, "Lee"), "pat")
    move_clock(20h)  // 23:00 in Chicago, and the next day in UTC
    expect ann.post("{pat}/notices", contact_json(100, reached, method)).status() == 204

    log = ann.get("/notices")
    expect log.text_at("items.0.method") == method and log.json_at("items.0.email") == "null"
    expect log.text_at("items.0.body") == "a clerk's note"
    expect log.text_at("items.0.release_date") == "2027-06-09"
    expect log.int_at("items.0.recorded_by") == ann.get("/me").int_at("id")
    expect (log.json_at("items.0.sent_at") != "null") == reached
    expect log.json_at("items.0.sent_on") == if reached { `"2027-03-01"` } else { "null" }
  })
}

test "a contact can't be a mail, be backdated, or leave anything out" {
  with_server(() => {
    (pat, good) = (add_phone_victim(book_in(admin(), "Lee"), "pat"), contact_json(100))
    for body in [
      contact_json(100, method: "email"),
      contact_json(100, method: "fax"),
      good.replace(`"note"`, `"sent_on":"2027-02-01","note"`),
      good.replace(`"reached":true,`, ""),
      good.replace(`,"note":"a clerk's note"`, ""),
      good.replace("clerk's", `two\nline`),
    ] {
      expect admin().post("{pat}/notices", body).status() == 400
    }

    expect log_size() == 0
  })
}

test "a contact is refused for a hold, or else a withdrawal, or else another date" {
  reached = each(true, false)
  with_server(() => {
    lee = book_in(admin(), "Lee")
    pat = add_phone_victim(lee, "pat")
    expect contact(pat, 99, reached) == "date_changed"
    withdraw(pat)
    expect contact(pat, 99, reached) == "already_withdrawn"
    _ = put_on_hold(lee)
    expect contact(pat, 99, reached) == "held"

    // Pat isn't Kim's victim.
    of_kim = "{book_in(admin(), "Kim")}/victims/1/notices"
    expect admin().post(of_kim, contact_json(100, reached)).status() == 404
    expect log_size() == 0
  })
}

test "a contact is checked against a date that a loss has moved, even before the morning" {
  with_server(() => {
    lee = book_in(admin(), "Lee", days: 10)
    pat = add_phone_victim(lee, "pat")
    give_credit(lee, 9)
    give_credit(lee, -9, from_day: "2027-03-04")
    pass(2)
    expect contact(pat, 1) == "done"
    move_clock(22h)  // to 01:00
    expect admin().get(lee).text_at("release_date") == "2027-03-02"
    expect contact(pat, 1) == "date_changed" and contact(pat, 10) == "done"
  })
}

test "contacts that are recorded at the same time are all logged, and each is on a page" {
  with_server(() => {
    pat = add_phone_victim(book_in(admin(), "Lee"), "pat")
    simulate(only: [], () => {
      expect tasks.map_index(3, i => contact(pat, 100, reached: i == 0)).all(end => end == "done")
    })

    var page = admin().get("/notices?limit=1")
    for _ in 0..2 {
      page = admin().get("/notices?limit=1&after={page.text_at("next")}")
    }

    expect page.int_at("items.size") == 1 and log_size() == 3
  })
}

test "a contact that races a hold or a credit is logged only if it came first" {
  is_hold = each(true, false)
  with_server(() => {
    lee = book_in(admin(), "Lee", days: 30)
    pat = add_phone_victim(lee, "pat")
    simulate(only: [], () => {
      (outcome, _) = tasks.all(
        () => contact(pat, 30),
        () => if is_hold { _ = put_on_hold(lee) } else { give_credit(lee, 1) },
      )
      expect outcome == "done" or outcome == if is_hold { "held" } else { "date_changed" }
      expect log_size() == if outcome == "done" { 1 } else { 0 }
    })

    expect is_late(lee) == not is_hold
  })
}

test "a second call doesn't make a timely notice late, but a new date does" {
  with_server(() => {
    (since, lee) = (checkpoint(), book_in(admin(), "Lee", days: 40))
    vi = add_victim(lee, "vi")
    pass(3)
    expect mails(since, "vi") is [only] and names_day(only, 40)
    pass(22)
    expect contact(vi, 40) == "done" and not is_late(lee)

    pass(1)
    give_credit(lee, 2)
    wait_for_mail(since, "vi", "April 8")
    expect is_late(lee) and contact(vi, 40) == "date_changed" and log_size() == 3
  })
}

// ## Contacts that named another date

test "a letter with a date that was then put right is logged, and its victim is owed another" {
  is_called = each(true, false)
  with_server(() => {
    lee = book_in(admin(), "Lee", days: 35)
    pat = add_postal_victim(lee, "Pat")
    expect contact(pat, 35, method: "post") == "done"
    for body in [`{"sentence_days":80}`, `{"sentence_days":35}`] {
      pass(1)
      expect admin().patch(lee, body).status() == 204
    }

    expect contact(pat, 80, method: "post") == "date_changed"
    expect contact(pat, 80, method: "post", other_date: true) == "done"
    expect admin().get("/notices").text_at("items.0.release_date") == "{date_of(80)}"
    expect first_due("release_date") == "{date_of(35)}"
    expect log_size() == 2 and not is_late(lee)

    pass(3)
    if is_called { expect contact(pat, 35) == "done" }
    expect due_names() == if is_called { "" } else { "Pat" }
    expect not is_late(lee)
    pass(1)
    expect is_late(lee) == not is_called
    pass(29)
    expect send_out(lee, "release") == "done" and is_late(lee) == not is_called
  })
}

test "only a contact that reached a victim with another date has them mailed again" {
  with_server(() => {
    (since, lee) = (checkpoint(), book_in(admin(), "Lee", days: 35))
    vi = add_victim(lee, "vi")
    wait_for_mail(since, "vi", "April 5")
    pass(10)
    for (named_day, reached) in [(35, true), (80, false)] {
      expect contact(vi, named_day, reached, other_date: true) == "done"
      let_jobs_run()
      expect mails(since, "vi").size == 1 and not is_late(lee)
    }

    expect contact(vi, 80, other_date: true) == "done" and is_late(lee)
    let_jobs_run()
    expect mails(since, "vi") is [_, second] and names_day(second, 35) and is_late(lee)

    pass(25)
    expect send_out(lee, "release") == "done"
    expect contact(vi, 80, other_date: true) == "date_changed"
  })
}

test "other_date is offered only in custody, and doesn't get past a hold or a withdrawal" {
  reached = each(true, false)
  with_server(() => {
    (lee, kim) = (book_in(admin(), "Lee", days: 1), book_in(admin(), "Kim"))
    (pat, sam) = (add_phone_victim(lee, "pat"), add_phone_victim(kim, "sam"))
    in_custody = admin().post("{pat}/notices", contact_json(80, reached, other_date: false))
    expect in_custody.text_at("code") == "date_changed" and in_custody.contains("other_date")

    pass(1)
    expect send_out(lee, "release") == "done"
    has_left = admin().post("{pat}/notices", contact_json(80, reached, other_date: true))
    expect has_left.text_at("code") == "date_changed" and not has_left.contains("other_date")

    withdraw(sam)
    expect contact(sam, 80, reached, other_date: true) == "already_withdrawn"
    _ = put_on_hold(kim)
    expect contact(sam, 80, reached, other_date: true) == "held"
    expect log_size() == 0 and contact(pat, 1, reached, other_date: true) == "done"
  })
}

test "other_date logs any date on the calendar" {
  with_server(() => {
    pat = add_phone_victim(book_in(admin(), "Lee"), "pat")
    for date in ["0001-01-01", "9999-12-31"] {
      body = contact_json(0, other_date: true).replace("2027-03-01", date)
      expect admin().post("{pat}/notices", body).status() == 204
      expect admin().get("/notices").text_at("items.0.release_date") == date
      expect due_names() == "pat"
    }

    // The database's calendar has no year 0.
    year_zero = contact_json(0, other_date: true).replace("2027", "0000")
    expect admin().post("{pat}/notices", year_zero).status() == 400 and log_size() == 2
  })
}

test "a victim who is told another date while their mail is under way hears the right one last" {
  with_server(() => {
    lee = book_in(admin(), "Lee", days: 35)
    simulate(only: [], () => {
      expect contact(add_victim(lee, "vi"), 80, other_date: true) == "done"
    })

    expect becomes_true(1m, () => due_names() == "")
    expect admin().get("/notices").text_at("items.0.release_date") == "{date_of(35)}"
  })
}
