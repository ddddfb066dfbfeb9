import server/scenarios { becomes_true, checkpoint, consistently, day, move_clock, set_peer, wait }
import ./helpers {
  add_victim, admin, book_in, give_credit, is_late, lift, mails, put_on_hold, wait_for_mail,
  with_server,
}

with scenarios

test "each victim is mailed once, a week before the deadline, and the release isn't late" {
  with_server(() => {
    since = checkpoint()
    lee = book_in(admin(), "Lee", days: 38)
    for name in ["vi", "wu"] { _ = add_victim(lee, name) }
    _ = admin().post("{add_victim(lee, "gone")}/withdraw", "")
    expect consistently(5s, () => since.outgoing_calls("MAIL").is_empty())

    move_clock(day)
    for name in ["vi", "wu"] {
      wait_for_mail(since, name, "released on Thursday, April 8, 2027")
    }

    move_clock(day * 37)
    expect consistently(5s, () => since.outgoing_calls("MAIL").size == 2)
    expect admin().post("{lee}/release", "").status() == 204 and not is_late(lee)
  })
}

test "a new date is mailed at once, and is late if it's too near" {
  with_server(() => {
    since = checkpoint()
    lee = book_in(admin(), "Lee", days: 30)
    _ = add_victim(lee, "vi")
    wait_for_mail(since, "vi", "March 31")
    _ = admin().patch(lee, `{"sentence_days":100}`)
    wait_for_mail(since, "vi", "June 9")
    expect not is_late(lee)

    give_credit(lee, 71)
    expect is_late(lee)
    wait_for_mail(since, "vi", "March 30")
    expect is_late(lee) and mails(since, "vi").size == 3
  })
}

test "nothing is mailed about a held person until the hold is lifted" {
  with_server(() => {
    since = checkpoint()
    lee = book_in(admin(), "Lee", days: 2)
    hold = put_on_hold(lee)
    _ = add_victim(lee, "vi")
    move_clock(day * 4)
    expect consistently(5s, () => mails(since, "vi").is_empty())

    lift(hold)
    wait_for_mail(since, "vi", "became due for release on Friday, March 5")
    expect is_late(lee)
  })
}

test "an outage past the deadline flags the release, and the victim is still told" {
  with_server(() => {
    since = checkpoint()
    set_peer("smtp", :down)
    lee = book_in(admin(), "Lee", days: 30)
    _ = add_victim(lee, "vi")
    expect becomes_true(1m, () => admin().get("{lee}/victims").contains("not_delivered"))
    expect not is_late(lee)

    move_clock(day)
    expect is_late(lee)
    move_clock(day * 30)
    expect admin().post("{lee}/release", "").status() == 204
    wait(5s)
    set_peer("smtp", :ok)
    move_clock(5m)
    wait_for_mail(since, "vi", "was released on Thursday, April 1")
    expect is_late(lee) and not admin().get("{lee}/victims").contains("not_delivered")
    expect since.places_reached("vi@example.org").all(place => place is not :log)
  })
}
