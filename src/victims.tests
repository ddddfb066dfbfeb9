import server/scenarios { becomes_true, day, kill, move_clock, start }
import ./helpers {
  add_staff, add_victim, admin, book_in, give_credit, is_late, lift, names, put_on_hold, save_view,
  with_server,
}

with scenarios

test "a view finds the releases in the next 14 days with victim notice requested" {
  with_server(() => {
    for days in [14, 15] {
      _ = add_victim(book_in(admin(), "In{days}", days: days), "vi")
    }

    _ = book_in(admin(), "Nobody", days: 3)
    withdrawn = add_victim(book_in(admin(), "Withdrawn", days: 3), "vi")
    expect admin().post("{withdrawn}/withdraw", "").status() == 204
    expect admin().post("{withdrawn}/withdraw", "").status() == 409

    view = save_view(admin(), "Soon", "days_left <= 14 and notice_requested")
    expect names(admin(), "{view}/releases") == "In14"
  })
}

test "a victim who registers after the deadline makes the release late, unless it's on hold" {
  with_server(() => {
    (lee, kim) = (book_in(admin(), "Lee", days: 29), book_in(admin(), "Kim", days: 30))
    expect not is_late(lee)
    for inmate in [lee, kim] { _ = add_victim(inmate, "vi") }
    expect names(admin(), "/releases?filter=notice_late") == "Lee"

    hold = put_on_hold(lee)
    expect not is_late(lee)
    lift(hold)
    expect is_late(lee)
  })
}

test "a late release goes ahead, and stays flagged" {
  with_server(() => {
    lee = book_in(admin(), "Lee", days: 1)
    victim = add_victim(lee, "vi")
    move_clock(day)
    expect admin().post("{lee}/release", "").status() == 204
    expect admin().post("{victim}/withdraw", "").status() == 204
    expect is_late(lee)
  })
}

test "a new NOTICE_DAYS applies as soon as the server starts" {
  with_server(() => {
    lee = book_in(admin(), "Lee", days: 50)
    _ = add_victim(lee, "vi")
    expect not is_late(lee)
    kill()
    start(["NOTICE_DAYS=60"])
    expect becomes_true(1m, () => is_late(lee))
  })
}

test "an address has to be valid, and is registered once" {
  with_server(() => {
    lee = book_in(admin(), "Lee")
    _ = add_victim(lee, "vi")
    for email in ["vi", "a@example.org,b@example.org", `a@example.org\r\nBcc: b@example.org`] {
      expect admin().post("{lee}/victims", `{"name":"V","email":"` + email + `"}`).status() == 400
    }

    expect admin().post("{lee}/victims", `{"name":"V","email":"VI@example.org"}`).status() == 409
  })
}

test "only the unit's clerks see who the victims are" {
  with_server(() => {
    lee = book_in(admin(), "Lee")
    _ = add_victim(lee, "vi")
    expect names(add_staff("ann", "clerk", ["C"]), "{lee}/victims") == "vi"
    expect add_staff("bo", "viewer", ["C"]).get("{lee}/victims").status() == 403
    expect add_staff("cy", "clerk", ["D"]).get("{lee}/victims").status() == 404
  })
}
