import server/scenarios { checkpoint, kill, start }
import ./helpers {
  add_phone_victim, add_staff, add_victim, admin, book_in, contact, date_of, mails, names, pass,
  send_out, with_server,
}

with scenarios

fn due_names() -> Text { names(admin(), "/notices/due") }

// A field of the list's first row.
fn first_due(field: Str) -> Text { admin().get("/notices/due").text_at("items.0.{field}") }

test "a row says whom to tell, how to reach them, and what a mail would say" {
  with_server(() => {
    _ = book_in(admin(), "Kim")
    (since, lee) = (checkpoint(), book_in(admin(), "Lee", days: 35))
    _ = admin().post("{lee}/victims", `{"name":"vi","phone":"555-0100","address":"1 Elm St"}`)
    _ = add_victim(lee, "vi")
    pass(0)

    list = admin().get("/notices/due")
    expect list.int_at("items.size") == 1
    for (field, value) in [
      ("inmate_id", "2"),
      ("booking_number", `"B-Lee"`),
      ("inmate_name", `"Lee"`),
      ("unit", `"C"`),
      ("status", `"in_custody"`),
      ("release_date", `"2027-04-05"`),
      ("deadline", `"2027-03-06"`),
      ("victim_id", "1"),
      ("name", `"vi"`),
      ("email", "null"),
      ("phone", `"555-0100"`),
      ("address", `"1 Elm St"`),
      ("mail_failure", "null"),
      ("last_tried_on", "null"),
    ] {
      expect list.json_at("items.0.{field}") == value
    }

    expect first_due("text") == admin().get("/notices").text_at("items.0.body")
    expect mails(since, "vi").size == 1
  })
}

test "the list is paged by deadline and then by victim, within the caller's units" {
  with_server(() => {
    (lee, kim) = (book_in(admin(), "Lee", days: 35), book_in(admin(), "Kim", days: 35))
    (max, al) = (book_in(admin(), "Max", "D", days: 34), book_in(admin(), "Al", days: 20))
    for (inmate, name) in [(kim, "a"), (lee, "b"), (kim, "c"), (max, "d"), (al, "e")] {
      _ = add_phone_victim(inmate, name)
    }

    expect due_names() == "e d a b c"
    ann = add_staff("ann", "clerk", ["C"])
    first = "/notices/due?limit=2"
    expect names(ann, first) == "e a"
    expect names(ann, "{first}&after={ann.get(first).text_at("next")}") == "b c"

    // This cursor is an admin's, and is just before Max's victim.
    after_al = admin().get("/notices/due?limit=1").text_at("next")
    expect names(ann, "/notices/due?after={after_al}") == "a b c"
  })
}

test "a new NOTICE_DAYS moves the deadline of someone in custody, but not of someone who has left" {
  with_server(() => {
    (lee, kim) = (book_in(admin(), "Lee", days: 50), book_in(admin(), "Kim", days: 1))
    (_, sam) = (add_phone_victim(lee, "pat"), add_phone_victim(kim, "sam"))
    pass(1)
    expect send_out(kim, "release") == "done" and due_names() == "sam"

    kill()
    start(["NOTICE_DAYS=60"])
    pass(0)
    expect contact(sam, 1, reached: false) == "done" and due_names() == "sam pat"
    list = admin().get("/notices/due")
    expect list.text_at("items.0.deadline") == "{date_of(-29)}"
    expect list.text_at("items.1.deadline") == "{date_of(-10)}"
  })
}
