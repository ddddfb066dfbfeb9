import json
import tasks
import server/scenarios { checkpoint }
import ./helpers {
  add_phone_victim, add_postal_victim, add_staff, add_victim, admin, book_in, column, contact,
  correct_details, date_of, due_names, filtered, give_credit, is_late, let_jobs_run, lift, mails,
  names, names_day, pass, put_on_hold, register, save_view, send_out, wait_for_mail, with_server,
  with_upgraded_server, withdraw,
}

with scenarios

test "a view finds the releases in the next 14 days with victim notice requested" {
  with_server(() => {
    for days in [14, 15] {
      _ = add_victim(book_in(admin(), "In{days}", days: days), "vi")
    }

    _ = book_in(admin(), "Nobody", days: 3)
    withdrawn = add_victim(book_in(admin(), "Withdrawn", days: 3), "vi")
    withdraw(withdrawn)
    expect admin().post("{withdrawn}/withdraw", "").status() == 409

    view = save_view(admin(), "Soon", "days_left <= 14 and notice_requested")
    expect names(admin(), "{view}/releases") == "In14"
  })
}

test "an address has to be valid, and is registered once" {
  with_server(() => {
    lee = book_in(admin(), "Lee")
    _ = add_victim(lee, "vi")
    for email in ["vi", "a@example.org,b@example.org", `a@example.org\r\nBcc: b@example.org`] {
      expect admin().post("{lee}/victims", `{"name":"V","email":"` + email + `"}`).status() == 400
    }

    expect admin().post("{lee}/victims", `{"name":"V","email":"VI@example.org"}`).status() == 409
  })
}

test "a victim needs an email, a phone or an address, and may share the last two" {
  with_server(() => {
    victims = "{book_in(admin(), "Lee")}/victims"
    for body in [`{"name":"V"}`, `{"name":"V","email":null,"phone":null,"address":null}`] {
      expect admin().post(victims, body).status() == 400
    }

    for field in ["phone", "address"] {
      longest = "é".repeat(200)
      for text in ["", " ", "1\n2", "{longest}é", longest, longest] {
        reply = admin().post(victims, json.object().put("name", "V").put(field, text).finish())
        expect reply.status() == if text == longest { 201 } else { 400 }
      }
    }
  })
}

test "the list of victims has each way to reach them, or null" {
  with_server(() => {
    lee = book_in(admin(), "Lee")
    _ = add_postal_victim(lee, "Pat")
    _ = register(lee, `{"name":"Vi","email":"vi@example.org","phone":"555-0100"}`)
    listed = admin().get("{lee}/victims")
    for (field, pats, vis) in [
      ("email", "null", `"vi@example.org"`),
      ("phone", "null", `"555-0100"`),
      ("address", `"1 Elm St"`, "null"),
    ] {
      expect listed.json_at("items.0.{field}") == pats and listed.json_at("items.1.{field}") == vis
    }
  })
}

test "a victim with no email is never mailed, holds up nobody's mail, and counts for the flag" {
  with_server(() => {
    (since, lee) = (checkpoint(), book_in(admin(), "Lee", days: 30))
    _ = add_phone_victim(lee, "pat")
    expect names(admin(), filtered("/releases", "notice_requested")) == "Lee"
    _ = add_victim(lee, "vi")
    wait_for_mail(since, "vi", "March 31")

    pass(1)
    expect is_late(lee) and since.outgoing_calls("MAIL").size == 1
    expect admin().get("{lee}/victims").json_at("items.0.mail_failure") == "null"
  })
}

test "only the unit's clerks see who the victims are" {
  with_server(() => {
    lee = book_in(admin(), "Lee")
    _ = add_victim(lee, "vi")
    expect names(add_staff("ann", "clerk", ["C"]), "{lee}/victims") == "vi"
    expect add_staff("bo", "viewer", ["C"]).get("{lee}/victims").status() == 403
    expect add_staff("cy", "clerk", ["D"]).get("{lee}/victims").status() == 404
  })
}

// The name, email, phone and address of the person's first victim, as JSON.
fn first_details(inmate: Str) -> Text {
  listed = admin().get("{inmate}/victims")
  ["name", "email", "phone", "address"].map(field => listed.json_at("items.0.{field}")).join(" ")
}

test "a correction keeps what it leaves out, and a null removes a way to reach the victim" {
  with_server(() => {
    lee = book_in(admin(), "Lee")
    vi = add_victim(lee, "vi")
    for (body, expected) in [
      (`{}`, `"vi" "vi@example.org" null null`),
      (`{"name":"Vi","address":"1 Elm St"}`, `"Vi" "vi@example.org" null "1 Elm St"`),
      (`{"email":null,"phone":"555-0100"}`, `"Vi" null "555-0100" "1 Elm St"`),
      (`{"address":null}`, `"Vi" null "555-0100" null`),
      (`{"email":"v@example.org","phone":null}`, `"Vi" "v@example.org" null null`),
    ] {
      correct_details(vi, body)
      expect first_details(lee) == expected
    }
  })
}

test "a correction is checked as a new victim would be, and changes nothing if it's refused" {
  with_server(() => {
    lee = book_in(admin(), "Lee")
    (vi, _) = (add_victim(lee, "vi"), add_victim(lee, "wu"))
    before = admin().get("{lee}/victims").body
    for body in [
      `{"name":null}`,
      `{"name":" "}`,
      `{"name":"V","email":null}`,
      `{"name":"V","email":"vi"}`,
      `{"email":"a@example.org\r\nBcc: b@example.org"}`,
      `{"phone":""}`,
      `{"address":"1\n2"}`,
      json.object().put("address", "é".repeat(201)).finish(),
      `{"name":"V","mail_failure":null}`,
      `{"id":2}`,
      `null`,
    ] {
      expect admin().patch(vi, body).status() == 400
    }

    expect admin().patch(vi, `{"name":"V","email":"wu@example.org"}`).status() == 409

    // Vi isn't Kim's victim.
    expect admin().patch("{book_in(admin(), "Kim")}/victims/1", `{"name":"V"}`).status() == 404
    expect admin().get("{lee}/victims").body == before
  })
}

test "a victim who knows the date isn't mailed again, and hears of the next at the new email" {
  with_server(() => {
    (since, lee) = (checkpoint(), book_in(admin(), "Lee", days: 35))
    vi = add_victim(lee, "vi")
    wait_for_mail(since, "vi", "April 5")
    pass(10)
    correct_details(vi, `{"email":"moved@example.org"}`)
    let_jobs_run()
    listed = admin().get("{lee}/victims")
    expect listed.int_at("items.size") == 1 and vi == "{lee}/victims/{listed.int_at("items.0.id")}"
    expect listed.text_at("items.0.email") == "moved@example.org"
    expect since.outgoing_calls("MAIL").size == 1
    expect due_names() == "" and not is_late(lee)

    pass(1)
    give_credit(lee, 2)
    let_jobs_run()
    expect mails(since, "moved") is [only] and names_day(only, 33)
    expect mails(since, "vi").size == 1
  })
}

test "a person's new name tells no victim, but one who is registered again is mailed it" {
  with_server(() => {
    (since, lee) = (checkpoint(), book_in(admin(), "Lee", days: 35))
    vi = add_victim(lee, "vi")
    wait_for_mail(since, "vi", "Lee")
    pass(10)
    expect admin().patch(lee, `{"name":"Lee Roe","booking_number":"X-9"}`).status() == 204
    let_jobs_run()
    expect mails(since, "vi").size == 1 and due_names() == "" and not is_late(lee)

    withdraw(vi)
    expect add_victim(lee, "vi") != vi
    wait_for_mail(since, "vi", "Lee Roe (booking number X-9)")
    expect is_late(lee)
    expect column(admin(), "/notices", "body") is [second, first]
      and second.contains("Lee Roe (booking number X-9)")
      and first.contains("Lee (booking number B-Lee)")
  })
}

test "the log keeps a mail as it was sent, whatever is corrected" {
  with_server(() => {
    since = checkpoint()
    vi = add_victim(book_in(admin(), "Lee", days: 35), "vi")
    wait_for_mail(since, "vi", "April 5")
    before = admin().get("/notices").body
    correct_details(vi, `{"name":"Vi Roe","email":"moved@example.org"}`)
    pass(1)
    expect admin().get("/notices").body == before
  })
}

test "the due list has the corrected details and the earlier tries, and a first email is mailed" {
  with_server(() => {
    (since, lee) = (checkpoint(), book_in(admin(), "Lee", days: 50))
    pat = add_phone_victim(lee, "Pat Poe")
    pass(13)
    expect contact(pat, 50, reached: false) == "done"
    pass(1)
    correct_details(pat, `{"name":"Pat Roe","phone":"555-0199"}`)
    due = admin().get("/notices/due")
    expect due.text_at("items.0.name") == "Pat Roe" and due.text_at("items.0.phone") == "555-0199"
    expect due.text_at("items.0.text").starts_with("Dear Pat Roe")
    expect due.text_at("items.0.last_tried_on") == "{date_of(13)}"

    pass(1)
    correct_details(pat, `{"email":"pat@example.org"}`)
    wait_for_mail(since, "pat", "Dear Pat Roe")
    expect due_names() == ""
    pass(35)
    expect send_out(lee, "release") == "done" and not is_late(lee)
  })
}

test "a victim whose email is removed is never mailed, and keeps their last way to be reached" {
  with_server(() => {
    (since, lee) = (checkpoint(), book_in(admin(), "Lee", days: 50))
    vi = register(lee, `{"name":"Vi","email":"vi@example.org","phone":"555-0100"}`)
    pass(1)
    correct_details(vi, `{"email":null}`)
    expect admin().patch(vi, `{"phone":null,"name":"Vi Roe"}`).status() == 400
    expect first_details(lee) == `"Vi" null "555-0100" null`

    pass(11)
    expect due_names() == ""
    pass(1)
    expect admin().get("/notices/due").json_at("items.0.email") == "null"
    pass(37)
    expect due_names() == "Vi" and since.outgoing_calls("MAIL").is_empty()
  })
}

test "a victim who is given an email under a hold is mailed once it's lifted" {
  with_server(() => {
    (since, lee) = (checkpoint(), book_in(admin(), "Lee", days: 50))
    pat = add_phone_victim(lee, "pat")
    pass(1)
    hold = put_on_hold(lee)
    pass(13)
    correct_details(pat, `{"email":"pat@example.org"}`)
    pass(2)
    expect since.outgoing_calls("MAIL").is_empty() and due_names() == ""

    lift(hold)
    let_jobs_run()
    expect mails(since, "pat") is [only] and names_day(only, 50)
  })
}

test "only the unit's clerks correct a current victim, to an email that no other has" {
  with_server(() => {
    lee = book_in(admin(), "Lee")
    (vi, noor) = (add_victim(lee, "vi"), add_victim(lee, "noor"))
    (ann, capitals) = (add_staff("ann", "clerk", ["C"]), `{"email":"VI@example.org"}`)
    taken = ann.patch(noor, capitals)
    expect taken.status() == 409 and taken.text_at("code") == "registered"
    expect ann.patch(vi, capitals).status() == 204
    expect add_staff("bo", "viewer", ["C"]).patch(vi, capitals).status() == 403
    expect add_staff("cy", "clerk", ["D"]).patch(vi, capitals).status() == 404

    withdraw(vi, ann)
    gone = ann.patch(vi, `{"name":"V"}`)
    expect gone.status() == 409 and gone.text_at("code") == "already_withdrawn"
    correct_details(noor, `{"email":"vi@example.org"}`)

    // Another person's victim may have it too.
    correct_details(add_victim(book_in(admin(), "Kim"), "wu"), `{"email":"vi@example.org"}`)
  })
}

test "of two victims who are given one email at once, only one gets it" {
  with_server(() => {
    lee = book_in(admin(), "Lee")
    victims = [add_victim(lee, "vi"), add_victim(lee, "wu")]
    simulate(only: [], () => {
      replies = tasks.map_index(2, i => admin().patch(victims[i], `{"email":"xi@example.org"}`))
      expect replies.map(reply => reply.status()).sorted() == [204, 409]
      expect replies.any(reply => reply.contains("registered"))
    })
  })
}

test "two clerks who act at once keep each other's corrections, and leave a way to reach a victim" {
  with_server(() => {
    lee = book_in(admin(), "Lee")
    vi = add_victim(lee, "vi")
    simulate(only: [], () => {
      _ = tasks.all(
        () => correct_details(vi, `{"name":"Vi"}`),
        () => correct_details(vi, `{"phone":"555-0100"}`),
      )
      expect first_details(lee) == `"Vi" "vi@example.org" "555-0100" null`

      removals: [Str] = [`{"email":null}`, `{"phone":null}`]
      expect tasks.map_index(2, i => admin().patch(vi, removals[i]).status()).sorted() == [204, 400]
    })
  })
}

// ## Emails that can't exist

fn with_email(email: Str) -> Text {
  json.object().put("name", "Vi").put("email", email).put("phone", "555-0100").finish()
}

test "an email with no dot after its @ is refused, even with a phone" {
  with_server(() => {
    lee = book_in(admin(), "Lee")
    (vi, victims) = (add_victim(lee, "vi"), "{lee}/victims")
    before = admin().get(victims).body
    for body in [with_email("vi@example"), with_email("vi.roe@example")] {
      for reply in [admin().post(victims, body), admin().patch(vi, body)] {
        expect reply.status() == 400 and reply.text_at("field") == "email"
      }
    }

    expect admin().get(victims).body == before
    expect admin().post(victims, with_email("vi@mail.example.org")).status() == 201
  })
}

const local_parts: [Str] = ["vi", "vi.roe", "example.org", "v.i+r.oe"]
const labels: [Str] = ["org", "localhost", "EXAMPLE", "x-1"]

type Pick = Int where 0 <= it <= 3
type LabelCount = Int where 1 <= it <= 3

test "however an email is entered, it's stored and mailed only if its domain has several parts" (
  local_part: Pick,
  picks: [Pick; 3],
  count: LabelCount,
) {
  set_time_limit(120s)
  email = "{local_parts[local_part]}@{picks[..count].map(pick => labels[pick]).join(".")}"
  with_server(() => {
    since = checkpoint()
    inmates = ["Lee", "Kim", "Max"].map(name => book_in(admin(), name, days: 38))
    _ = admin().post("{inmates[0]}/victims", with_email(email))
    _ = admin().patch(add_phone_victim(inmates[1], "pat"), with_email(email))
    _ = admin().patch(add_victim(inmates[2], "wu"), with_email(email))
    for inmate in inmates {
      expect admin().get("{inmate}/victims").contains(email) == (count > 1)
    }

    pass(1)
    expect since.outgoing_calls("MAIL {email}").size == if count > 1 { 3 } else { 0 }
  })
}

// Both victims are due a mail on day 0.
const registered_by_earlier_build: Sql = """
  with added as (
    insert into inmate (booking_number, name, unit, sentence_start, sentence_days, release_date,
      notice_days, late_after, mail_due_at)
    values ('B-1', 'Lee', 'C', '2027-03-01', 35, '2027-04-05', 30, '2027-03-06', '2027-03-01 12:00Z'))
  insert into victim (inmate_id, name, email, registered_on, registered_by)
  values (1, 'Vi', 'vi@example', '2027-03-01', 1), (1, 'Wu', 'wu@example.org', '2027-03-01', 1)
  """

test "such an email that's already stored works, until it's changed" {
  with_upgraded_server(registered_by_earlier_build, () => {
    (since, vi) = (checkpoint(), "/inmates/1/victims/1")
    expect names(admin(), "/inmates/1/victims") == "Vi Wu"
    expect due_names() == "Vi Wu"
    pass(1)
    expect since.outgoing_calls("MAIL vi@example").size == 1 and mails(since, "wu").size == 1

    correct_details(vi, `{"phone":"555-0199"}`)
    correct_details(vi, with_email("vi@example"))
    expect admin().patch(vi, with_email("VI@example")).status() == 400
    expect admin().patch("/inmates/1/victims/2", with_email("vi@example")).status() == 400
    correct_details(vi, `{"email":"vi@example.org"}`)
    expect admin().patch(vi, with_email("vi@example")).status() == 400
  })
}
