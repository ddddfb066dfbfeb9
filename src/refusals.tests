import server/scenarios { Reply }
import ./helpers {
  add_phone_victim, add_victim, admin, book_in, contact_json, give_credit, inmate_json, lift, pass,
  put_on_hold, save_view, send_out, view_json, with_server, withdraw,
}

with scenarios

fn expect_refusal(reply: Reply, code: Str, message: Str) {
  expect reply.status() == 409 and reply.text_at("code") == code
  expect reply.text_at("error") == message
}

const has_hold: Str = "Another agency has a hold on this person."

test "a refused change to a case says why" {
  with_server(() => {
    lee = book_in(admin(), "Lee", days: 1)
    expect_refusal(
      admin().post("/inmates", inmate_json("Lee")),
      "booking_number_taken",
      "That booking number is in use.",
    )
    expect_refusal(admin().post("{lee}/release", ""), "not_due", "The release date hasn't come.")
    expect_refusal(
      admin().post("{lee}/transfer", ""),
      "not_held",
      "No agency has a hold on this person.",
    )

    hold = put_on_hold(lee)
    expect_refusal(admin().post("{lee}/release", ""), "held", has_hold)
    lift(hold)
    expect_refusal(
      admin().post("{hold}/lift", ""),
      "already_lifted",
      "That hold has been lifted already.",
    )

    give_credit(lee, -1, "2027-04-09")
    expect_refusal(
      admin().post("{lee}/credits", `{"days":1,"reason":"work"}`),
      "date_needed",
      "An opposite credit takes effect on 2027-04-09, so this one needs an effective_on.",
    )

    pass(1)
    expect send_out(lee, "release") == "done"
    expect_refusal(admin().post("{lee}/release", ""), "already_left", "This person has left.")
  })
}

test "a refused change to a victim says why, and a withdrawal comes before a bad correction" {
  with_server(() => {
    lee = book_in(admin(), "Lee")
    (vi, wu) = (add_victim(lee, "vi"), add_victim(lee, "wu"))
    expect_refusal(
      admin().patch(wu, `{"email":"vi@example.org"}`),
      "registered",
      "That address is registered.",
    )

    withdraw(vi)
    for reply in [
      admin().post("{vi}/withdraw", ""),
      admin().patch(vi, `{"email":null}`),
      admin().patch(vi, `{"email":"wu@example.org"}`),
    ] {
      expect_refusal(reply, "already_withdrawn", "That victim has withdrawn already.")
    }
  })
}

fn call_about_day_9(victim: Str) -> Reply { admin().post("{victim}/notices", contact_json(9)) }

test "a refused contact says why, and an unknown victim comes before a hold" {
  with_server(() => {
    (lee, kim) = (book_in(admin(), "Lee"), book_in(admin(), "Kim", days: 1))
    (pat, sam) = (add_phone_victim(lee, "pat"), add_phone_victim(kim, "sam"))
    expect_refusal(
      call_about_day_9(pat),
      "date_changed",
      "That isn't this person's release date. If the contact did name it, set other_date to true.",
    )
    withdraw(pat)
    expect_refusal(call_about_day_9(pat), "already_withdrawn", "That victim has withdrawn.")
    _ = put_on_hold(lee)
    expect_refusal(call_about_day_9(pat), "held", has_hold)
    expect call_about_day_9("{lee}/victims/9").status() == 404

    pass(1)
    expect send_out(kim, "release") == "done"
    expect_refusal(call_about_day_9(sam), "date_changed", "That isn't this person's release date.")
  })
}

test "a refused change to an account or a view says why" {
  with_server(() => {
    expect_refusal(
      admin().post("/accounts/1/token", ""),
      "first_admin",
      "The first admin is set by ADMIN_TOKEN.",
    )
    _ = save_view(admin(), "Soon", "")
    expect_refusal(
      admin().post("/views", view_json("Soon", "")),
      "name_taken",
      "You have a view of that name.",
    )
  })
}
