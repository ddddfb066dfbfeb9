import json
import server/scenarios { becomes_true, checkpoint, day, kill, move_clock, start, wait }
import ./helpers {
  add_phone_victim, add_staff, add_victim, admin, book_in, contact, give_credit, has_notice_due,
  is_late, lift, names, put_on_hold, save_view, wait_for_mail, with_server,
}

with scenarios

test "a view finds the releases in the next 14 days with victim notice requested" {
  with_server(() => {
    for days in [14, 15] {
      _ = add_victim(book_in(admin(), "In{days}", days: days), "vi")
    }

    _ = book_in(admin(), "Nobody", days: 3)
    withdrawn = add_victim(book_in(admin(), "Withdrawn", days: 3), "vi")
    expect admin().post("{withdrawn}/withdraw", "").status() == 204
    expect admin().post("{withdrawn}/withdraw", "").status() == 409

    view = save_view(admin(), "Soon", "days_left <= 14 and notice_requested")
    expect names(admin(), "{view}/releases") == "In14"
  })
}

test "a victim who registers after the deadline makes the release late, unless it's on hold" {
  with_server(() => {
    (lee, kim) = (book_in(admin(), "Lee", days: 29), book_in(admin(), "Kim", days: 30))
    expect not is_late(lee)
    for inmate in [lee, kim] { _ = add_victim(inmate, "vi") }
    expect names(admin(), "/releases?filter=notice_late") == "Lee"

    hold = put_on_hold(lee)
    expect not is_late(lee)
    lift(hold)
    expect is_late(lee)
  })
}

test "a late release goes ahead, and stays flagged" {
  with_server(() => {
    lee = book_in(admin(), "Lee", days: 1)
    victim = add_victim(lee, "vi")
    move_clock(day)
    expect admin().post("{lee}/release", "").status() == 204
    expect admin().post("{victim}/withdraw", "").status() == 204
    expect is_late(lee)
  })
}

test "a new NOTICE_DAYS applies as soon as the server starts" {
  with_server(() => {
    lee = book_in(admin(), "Lee", days: 50)
    _ = add_victim(lee, "vi")
    expect not is_late(lee)
    kill()
    start(["NOTICE_DAYS=60"])
    expect becomes_true(1m, () => is_late(lee))
  })
}

test "a viewer can filter and sort by whether a notice is due, from the midnight that it is" {
  with_server(() => {
    (lee, _) = (book_in(admin(), "Lee", days: 38), book_in(admin(), "Kim", days: 10))
    (pat, sam) = (add_phone_victim(lee, "pat"), add_phone_victim(lee, "sam"))
    bo = add_staff("bo", "viewer", ["C"])
    move_clock(20h)  // to 23:00
    expect names(bo, "/releases?filter=notice_due") == ""
    move_clock(1h)
    expect names(bo, "/releases?filter=notice_due") == "Lee"
    expect names(bo, "/inmates?sort=-notice_due") == "Lee Kim"

    expect contact(pat, 38) == "done" and has_notice_due(lee)
    expect contact(sam, 38) == "done" and not has_notice_due(lee)
  })
}

test "an address has to be valid, and is registered once" {
  with_server(() => {
    lee = book_in(admin(), "Lee")
    _ = add_victim(lee, "vi")
    for email in ["vi", "a@example.org,b@example.org", `a@example.org\r\nBcc: b@example.org`] {
      expect admin().post("{lee}/victims", `{"name":"V","email":"` + email + `"}`).status() == 400
    }

    expect admin().post("{lee}/victims", `{"name":"V","email":"VI@example.org"}`).status() == 409
  })
}

test "a victim needs an email, a phone or an address, and may share the last two" {
  with_server(() => {
    victims = "{book_in(admin(), "Lee")}/victims"
    for body in [`{"name":"V"}`, `{"name":"V","email":null,"phone":null,"address":null}`] {
      expect admin().post(victims, body).status() == 400
    }

    for field in ["phone", "address"] {
      longest = "é".repeat(200)
      for text in ["", " ", "1\n2", "{longest}é", longest, longest] {
        reply = admin().post(victims, json.object().put("name", "V").put(field, text).finish())
        expect reply.status() == if text == longest { 201 } else { 400 }
      }
    }
  })
}

test "the list of victims has each way to reach them, or null" {
  with_server(() => {
    lee = book_in(admin(), "Lee")
    _ = admin().post("{lee}/victims", `{"name":"Pat","address":"1 Elm St"}`)
    _ = admin().post("{lee}/victims", `{"name":"Vi","email":"vi@example.org","phone":"555-0100"}`)
    listed = admin().get("{lee}/victims")
    for (field, pats, vis) in [
      ("email", "null", `"vi@example.org"`),
      ("phone", "null", `"555-0100"`),
      ("address", `"1 Elm St"`, "null"),
    ] {
      expect listed.json_at("items.0.{field}") == pats and listed.json_at("items.1.{field}") == vis
    }
  })
}

test "a victim with no email is never mailed, holds up nobody's mail, and counts for the flag" {
  with_server(() => {
    (since, lee) = (checkpoint(), book_in(admin(), "Lee", days: 30))
    _ = add_phone_victim(lee, "pat")
    expect names(admin(), "/releases?filter=notice_requested") == "Lee"
    _ = add_victim(lee, "vi")
    wait_for_mail(since, "vi", "March 31")

    move_clock(day)
    wait(3s)
    expect is_late(lee) and since.outgoing_calls("MAIL").size == 1
    expect admin().get("{lee}/victims").json_at("items.0.mail_failure") == "null"
  })
}

test "only the unit's clerks see who the victims are" {
  with_server(() => {
    lee = book_in(admin(), "Lee")
    _ = add_victim(lee, "vi")
    expect names(add_staff("ann", "clerk", ["C"]), "{lee}/victims") == "vi"
    expect add_staff("bo", "viewer", ["C"]).get("{lee}/victims").status() == 403
    expect add_staff("cy", "clerk", ["D"]).get("{lee}/victims").status() == 404
  })
}
