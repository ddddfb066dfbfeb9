import tasks
import server/scenarios { day, move_clock }
import ./helpers {
  add_staff, admin, book_in, give_credit, lift, put_on_hold, send_out, with_server,
}

with scenarios

const warrant: Str = `{"agency":"Pine County","reason":"warrant"}`

test "a person is released on their day and no sooner, and the record is then closed" {
  with_server(() => {
    lee = book_in(admin(), "Lee", days: 2)
    move_clock(day)
    expect send_out(lee, "release") == "not_due"
    move_clock(day)
    expect send_out(lee, "transfer") == "not_held"
    expect add_staff("ann", "clerk", ["D"]).post("{lee}/release", "").status() == 404
    expect send_out(lee, "release") == "done"
    expect admin().get(lee).text_at("status") == "released"
    expect admin().get(lee).text_at("left_on") == "2027-03-03"

    expect send_out(lee, "release") == "already_left"
    expect admin().post("{lee}/holds", warrant).text_at("code") == "already_left"
    expect admin().patch(lee, `{"sentence_days":9}`).text_at("code") == "already_left"
  })
}

test "a held person is transferred, and is released only once every hold is lifted" {
  with_server(() => {
    (lee, kim) = (book_in(admin(), "Lee", days: 1), book_in(admin(), "Kim", days: 1))
    (first, second, _) = (put_on_hold(lee), put_on_hold(lee, "US Marshals"), put_on_hold(kim))
    expect send_out(kim, "transfer") == "not_due"
    move_clock(day)
    expect send_out(kim, "release") == "held" and send_out(kim, "transfer") == "done"
    expect admin().get(kim).text_at("status") == "transferred"

    lift(first)
    expect send_out(lee, "release") == "held"
    lift(second)
    expect send_out(lee, "release") == "done"
  })
}

test "a credit that was lost since the last recomputation stops a release" {
  with_server(() => {
    lee = book_in(admin(), "Lee", days: 10)
    give_credit(lee, 10)
    give_credit(lee, -9, from_day: "2027-03-02")
    move_clock(day)  // to 03:00, which is before the morning's recomputation
    expect admin().get(lee).int_at("days_left") == -1
    expect send_out(lee, "release") == "not_due"
  })
}

test "when a hold and a release race, only one of them happens" {
  with_server(() => {
    lee = book_in(admin(), "Lee", days: 1)
    give_credit(lee, 1)
    (held, released) = simulate(only: [], () => {
      tasks.all(() => admin().post("{lee}/holds", warrant).status(), () => send_out(lee, "release"))
    })

    expect (held == 201 and released == "held") or (held == 409 and released == "done")
  })
}
