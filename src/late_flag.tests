// When a release is flagged as late, as staff see it. timing.tests has the rule's own cases.
import server/scenarios { becomes_true, day, kill, move_clock, start }
import ./helpers {
  add_victim, admin, book_in, filtered, is_late, lift, names, put_on_hold, with_server, withdraw,
}

with scenarios

test "a victim who registers after the deadline makes the release late, unless it's on hold" {
  with_server(() => {
    (lee, kim) = (book_in(admin(), "Lee", days: 29), book_in(admin(), "Kim", days: 30))
    expect not is_late(lee)
    for inmate in [lee, kim] { _ = add_victim(inmate, "vi") }
    expect names(admin(), filtered("/releases", "notice_late")) == "Lee"

    hold = put_on_hold(lee)
    expect not is_late(lee)
    lift(hold)
    expect is_late(lee)
  })
}

test "a late release goes ahead, and stays flagged" {
  with_server(() => {
    lee = book_in(admin(), "Lee", days: 1)
    victim = add_victim(lee, "vi")
    move_clock(day)
    expect admin().post("{lee}/release", "").status() == 204
    withdraw(victim)
    expect is_late(lee)
  })
}

test "a new NOTICE_DAYS applies as soon as the server starts" {
  with_server(() => {
    lee = book_in(admin(), "Lee", days: 50)
    _ = add_victim(lee, "vi")
    expect not is_late(lee)
    kill()
    start(["NOTICE_DAYS=60"])
    expect becomes_true(1m, () => is_late(lee))
  })
}
