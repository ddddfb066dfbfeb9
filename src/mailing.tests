import system
import tasks
import tzdata
import server/db { Db }
import server/scenarios {
  PeerResponse, kill, mail_relay_address, start, becomes_true, checkpoint, consistently, day,
  move_clock, set_peer, wait,
}
import server/test_db
import ./hand_relay {
  accept_mail, end_mail, last_line, play_relay_until, reject_mail_after_body, say,
  use_relay_by_hand,
}
import ./helpers {
  add_victim, admin, book_in, contact, correct_details, due_names, give_credit, is_late,
  let_jobs_run, lift, log_size, mails, pass, put_on_hold, send_out, wait_for_mail, with_server,
  withdraw,
}

with scenarios

test "each victim is mailed once, a week before the deadline, and the release isn't late" {
  with_server(() => {
    since = checkpoint()
    lee = book_in(admin(), "Lee", days: 38)
    for name in ["vi", "wu"] { _ = add_victim(lee, name) }
    withdraw(add_victim(lee, "gone"))
    expect consistently(5s, () => since.outgoing_calls("MAIL").is_empty())

    move_clock(day)
    for name in ["vi", "wu"] {
      wait_for_mail(since, name, "released on Thursday, April 8, 2027")
    }

    move_clock(day * 37)
    expect consistently(5s, () => since.outgoing_calls("MAIL").size == 2)
    expect admin().post("{lee}/release", "").status() == 204 and not is_late(lee)
  })
}

test "a new date is mailed at once, and is late if it's too near" {
  with_server(() => {
    since = checkpoint()
    lee = book_in(admin(), "Lee", days: 30)
    _ = add_victim(lee, "vi")
    wait_for_mail(since, "vi", "March 31")
    _ = admin().patch(lee, `{"sentence_days":100}`)
    wait_for_mail(since, "vi", "June 9")
    expect not is_late(lee)

    give_credit(lee, 71)
    expect is_late(lee)
    wait_for_mail(since, "vi", "March 30")
    expect is_late(lee) and mails(since, "vi").size == 3
  })
}

test "a long name with accents reaches the victim intact" {
  with_server(() => {
    (since, name) = (checkpoint(), "José Nguyễn" + "é".repeat(187))
    _ = add_victim(book_in(admin(), name, days: 30), "vi")
    wait_for_mail(since, "vi", name)
  })
}

test "nothing is mailed about a held person until the hold is lifted" {
  with_server(() => {
    since = checkpoint()
    lee = book_in(admin(), "Lee", days: 2)
    hold = put_on_hold(lee)
    _ = add_victim(lee, "vi")
    move_clock(day * 4)
    expect consistently(5s, () => mails(since, "vi").is_empty())

    lift(hold)
    wait_for_mail(since, "vi", "became due for release on Friday, March 5")
    expect is_late(lee)
  })
}

test "an outage past the deadline flags the release, and the victim is still told" {
  with_server(() => {
    since = checkpoint()
    set_peer("smtp", :down)
    lee = book_in(admin(), "Lee", days: 30)
    _ = add_victim(lee, "vi")
    expect has_failure(lee, "not_delivered")
    expect not is_late(lee)

    move_clock(day)
    expect is_late(lee)
    move_clock(day * 30)
    expect admin().post("{lee}/release", "").status() == 204
    wait(5s)
    set_peer("smtp", :ok)
    move_clock(5m)
    wait_for_mail(since, "vi", "was released on Thursday, April 1")
    expect is_late(lee) and not admin().get("{lee}/victims").contains("not_delivered")
    expect since.places_reached("vi@example.org").all(place => place is not :log)
  })
}

fn has_failure(inmate: Str, failure: Str) -> Bool {
  becomes_true(1m, () => admin().get("{inmate}/victims").contains(failure))
}

test "an address that the relay refuses is shown to clerks, and tried again the next day" {
  with_server(() => {
    (since, lee) = (checkpoint(), book_in(admin(), "Lee", days: 33))
    set_peer("smtp", :status(550))
    _ = add_victim(lee, "vi")
    expect has_failure(lee, "refused")

    set_peer("smtp", :ok)
    _ = add_victim(lee, "wu")
    wait_for_mail(since, "wu", "April 3")
    expect mails(since, "vi").is_empty()
    move_clock(day)
    wait_for_mail(since, "vi", "April 3")
  })
}

fn first_failure(inmate: Str) -> Text {
  admin().get("{inmate}/victims").json_at("items.0.mail_failure")
}

test "a correction ends the wait for a retry only if it changes the email" {
  new_name = each("works", "Noor")
  with_server(() => {
    lee = book_in(admin(), "Lee", days: 35)
    set_peer("smtp", :status(550))
    noor = add_victim(lee, "noor")
    expect has_failure(lee, "refused")

    set_peer("smtp", :ok)
    since = checkpoint()
    correct_details(noor, `{"phone":"555-0100","email":"noor@example.org"}`)
    correct_details(noor, `{"name":"Noor Roe","address":"1 Elm St"}`)
    expect consistently(5s, () => since.outgoing_calls("MAIL").is_empty())
    due = admin().get("/notices/due")
    expect due.text_at("items.0.phone") == "555-0100"
    expect due.text_at("items.0.mail_failure") == "refused"

    correct_details(noor, `{"email":"` + new_name + `@example.org"}`)
    expect first_failure(lee) == "null"
    wait_for_mail(since, new_name, "April 5")
    expect first_failure(lee) == "null" and due_names() == ""
    pass(35)
    expect send_out(lee, "release") == "done" and not is_late(lee)
    expect since.outgoing_calls("MAIL").size == 1
  })
}

test "removing an email that failed clears its failure, and ends the retries" {
  with_server(() => {
    (since, lee) = (checkpoint(), book_in(admin(), "Lee", days: 35))
    set_peer("smtp", :status(550))
    noor = add_victim(lee, "noor")
    expect has_failure(lee, "refused")

    set_peer("smtp", :ok)
    correct_details(noor, `{"email":null,"phone":"555-0100"}`)
    pass(2)
    expect first_failure(lee) == "null" and mails(since, "noor").is_empty()
  })
}

test "a victim whose email is corrected after a late release is told of it, and it stays late" {
  with_server(() => {
    (since, lee) = (checkpoint(), book_in(admin(), "Lee", days: 35))
    set_peer("smtp", :status(550))
    noor = add_victim(lee, "noor")
    pass(35)
    expect send_out(lee, "release") == "done" and is_late(lee)
    pass(1)
    expect has_failure(lee, "refused") and due_names() == "noor"

    set_peer("smtp", :ok)
    correct_details(noor, `{"email":"works@example.org"}`)
    wait_for_mail(since, "works", "was released on Monday, April 5")
    expect due_names() == "" and is_late(lee)
  })
}

test "however the relay fails, every victim gets a turn, and is told once it's mended" {
  set_time_limit(120s)
  trouble: PeerResponse = each(:down, :drop, :stall, :status(451), :status(550))
  with_server(() => {
    (since, lee) = (checkpoint(), book_in(admin(), "Lee", days: 35))
    victims: [Str] = ["vi", "wu", "xi"]
    set_peer("smtp", trouble)
    for name in victims { _ = add_victim(lee, name) }

    // These jumps outlast the job's lease, so a stalled attempt is cut short, and never saved.
    for _ in victims { wait(11m, jumps: 10) }
    never_tried = test_db.rows("""
      select name from victim
      where mail_failure is null and not exists (select 1 from notice where victim_id = victim.id)
      """)
    expect never_tried.is_empty()

    set_peer("smtp", :ok)
    move_clock(day)
    expect becomes_true(
      15m,
      () => test_db.rows("select 1 from notice where sent_at is not null").size == 3,
    )
    expect victims.all(name => not mails(since, name).is_empty())
  })
}

test "a victim whose mail is cut short by a crash waits behind the others" {
  with_server(() => {
    (since, lee) = (checkpoint(), book_in(admin(), "Lee", days: 35))
    set_peer("smtp", :stall)
    for name in ["vi", "wu"] { _ = add_victim(lee, name) }
    wait_for_mail(since, "vi", "April 5")
    kill()
    start([])
    wait_for_mail(since, "wu", "April 5")
    expect mails(since, "vi").size == 1
  })
}

test "the earliest and the latest sentence that can be entered don't hold up the mail" {
  with_server(() => {
    (since, lee, kim) = (checkpoint(), book_in(admin(), "Lee"), book_in(admin(), "Kim"))
    _ = admin().patch(lee, `{"sentence_start":"2999-12-31","sentence_days":365000}`)
    _ = admin().patch(kim, `{"sentence_start":"1900-01-01","sentence_days":1}`)
    _ = (add_victim(lee, "vi"), add_victim(kim, "wu"))
    wait_for_mail(since, "wu", "January 2, 1900")
    expect mails(since, "vi").is_empty() and not is_late(lee) and is_late(kim)
  })
}

test "a mail that the relay never confirmed is logged, but doesn't count as notice" {
  with_server(() => {
    lee = book_in(admin(), "Lee", days: 30)
    set_peer("smtp", :drop)
    _ = add_victim(lee, "vi")
    expect has_failure(lee, "unconfirmed")
    expect admin().get("/notices").json_at("items.0.sent_at") == "null"
    move_clock(day)
    expect is_late(lee)
  })
}

// How an attempt ends, once the relay has the mail.
type Ending = confirmed | hung_up | crashed | lease_lost

// Moves the clock on, and lets the mailer work every three hours.
fn pass_days(days: Int, ending: Ending) {
  set_peer("smtp", match ending {
    :confirmed => :ok
    :hung_up => :drop
    :crashed | :lease_lost => :stall
  })

  for _ in 0..days * 8 {
    move_clock(3h)
    let_jobs_run()
    if ending == :lease_lost { wait(11m, jumps: 2) }
    if ending == :crashed {
      kill()
      start([])
    }
  }
}

test "a relay that delivers but never confirms doesn't flood the victim" {
  with_server(() => {
    since = checkpoint()
    set_peer("smtp", :down, optional: true)  // until the trouble begins
    _ = add_victim(book_in(admin(), "Lee", days: 35), "vi")
    pass_days(3, :hung_up)
    expect mails(since, "vi").size <= 10
  })
}

test "trouble that lasts costs a victim one mail a day, and they're told within a day of its end" {
  set_time_limit(120s)
  ending: Ending = each(:hung_up, :crashed, :lease_lost)
  with_server(() => {
    set_peer("smtp", :down, optional: true)  // until the trouble begins
    _ = add_victim(book_in(admin(), "Lee", days: 35), "vi")
    pass_days(3, ending)
    since = checkpoint()
    pass_days(3, ending)
    expect mails(since, "vi").size == 3

    pass_days(1, :confirmed)
    expect admin().get("/notices").json_at("items.0.sent_at") != "null"
  })
}

test "a mail that's rejected after its body is logged once a try, with waits that grow to a day" {
  with_server(() => {
    use_relay_by_hand()
    lee = book_in(admin(), "Lee", days: 35)
    _ = add_victim(lee, "vi")
    expect reject_mail_after_body()

    for retries, pause in [5m, 30m, 1h, 2h, 4h, 8h, 16h, 24h, 24h, 24h] {
      expect has_failure(lee, "not_delivered")
      move_clock(pause - 15s)
      expect not reject_mail_after_body()
      move_clock(15s)
      expect reject_mail_after_body()
      expect test_db.rows("select count(*), count(sent_at) from notice") == [["{retries + 2}", "0"]]
    }
  })
}

test "neither a try nor a call changes the waits between failed mails" {
  with_server(() => {
    use_relay_by_hand()
    lee = book_in(admin(), "Lee", days: 35)
    vi = add_victim(lee, "vi")
    expect reject_mail_after_body()

    // After each call, a credit leaves the victim owed a mail again.
    for credits, pause in [5m, 30m, 1h, 2h] {
      expect has_failure(lee, "not_delivered")
      for reached in [false, false, true] { expect contact(vi, 35 - credits, reached) == "done" }
      expect admin().get("{lee}/victims").text_at("items.0.mail_failure") == "not_delivered"
      give_credit(lee, 1)
      move_clock(pause - 15s)
      expect not reject_mail_after_body()
      move_clock(15s)
      expect reject_mail_after_body()
    }
  })
}

test "a failure at an email that was changed while the relay was slow doesn't count" {
  (slow_at, answer) = each(
    ("RCPT TO", "550 5.1.1 no such user"),
    ("RCPT TO", "451 4.3.0 try later"),
    (last_line, "554 5.7.1 message rejected"),
  )
  final = each("works", "noor")
  with_server(() => {
    use_relay_by_hand()
    lee = book_in(admin(), "Lee", days: 35)
    noor = add_victim(lee, "noor")
    expect play_relay_until(slow_at) is some(heard) and heard.contains("<noor@example.org>")
    for name in ["works", final] {
      correct_details(noor, `{"email":"` + name + `@example.org"}`)
    }

    end_mail(answer)
    wait(1s)
    expect first_failure(lee) == "null"

    expect accept_mail().contains("<{final}@example.org>")
    expect first_failure(lee) == "null" and due_names() == ""
  })
}

test "a mail whose email is changed before its last line is dropped, and goes to the new one" {
  with_server(() => {
    use_relay_by_hand()
    noor = add_victim(book_in(admin(), "Lee", days: 35), "noor")
    expect play_relay_until("DATA") is not none
    correct_details(noor, `{"email":"moved@example.org"}`)
    expect not say("354 go ahead").any(said => said.body.contains(last_line))

    expect accept_mail().contains("<moved@example.org>")
    log = admin().get("/notices")
    expect log.int_at("items.size") == 1 and log.text_at("items.0.email") == "moved@example.org"
  })
}

test "a failure counts if the email was left alone while the relay was slow" {
  with_server(() => {
    use_relay_by_hand()
    lee = book_in(admin(), "Lee", days: 35)
    noor = add_victim(lee, "noor")
    expect play_relay_until("RCPT TO") is not none
    correct_details(noor, `{"name":"Noor Roe","email":"noor@example.org"}`)
    end_mail("550 5.1.1 no such user")
    expect has_failure(lee, "refused") and not reject_mail_after_body()
  })
}

test "a mail that the relay has in full before a correction is a notice once it's accepted" {
  with_server(() => {
    use_relay_by_hand()
    noor = add_victim(book_in(admin(), "Lee", days: 35), "noor")
    expect play_relay_until(last_line) is not none
    correct_details(noor, `{"email":"moved@example.org"}`)
    end_mail("250 queued")
    expect not reject_mail_after_body() and due_names() == ""
    expect admin().get("/notices").text_at("items.0.email") == "noor@example.org"
  })
}

test "the waits between failed mails begin again at a new email, and grow again" {
  final = each("other", "vi")
  with_server(() => {
    use_relay_by_hand()
    lee = book_in(admin(), "Lee", days: 35)
    vi = add_victim(lee, "vi")
    for _ in 0..2 {
      expect reject_mail_after_body()
      for pause in [5m, 30m, 1h] {
        expect has_failure(lee, "not_delivered")
        move_clock(pause - 15s)
        expect not reject_mail_after_body()
        move_clock(15s)
        expect reject_mail_after_body()
      }

      for name in ["between", final] { correct_details(vi, `{"email":"` + name + `@example.org"}`) }
    }
  })
}

test "a wrong date that may have arrived is corrected, even back to the first one" {
  with_server(() => {
    (since, lee) = (checkpoint(), book_in(admin(), "Lee", days: 35))
    _ = add_victim(lee, "vi")
    wait_for_mail(since, "vi", "April 5")

    set_peer("smtp", :stall)
    _ = admin().patch(lee, `{"sentence_days":100}`)
    wait_for_mail(since, "vi", "June 9")
    _ = admin().patch(lee, `{"sentence_days":35}`)
    kill()
    set_peer("smtp", :ok)
    start([])
    wait_for_mail(since, "vi", "April 5")
  })
}

fn in_chicago() -> office.Office {
  office.Office { local: tzdata.load("America/Chicago") else panic("no zone"), notice_days: 30 }
}

fn test_mailer() -> Mailer {
  relay =
    settings.parse_peer(system.any_setting(mail_relay_address("smtp"))) else panic("not a peer")
  sender = smtp.Address.parse("records@example.gov") else panic("not an address")
  Mailer { relay: mail.any_relay(relay), sender }
}

// The test sends the letter itself, so that it can change the case after the letter was written.
test "a letter is dropped if its case changes before the relay takes it" {
  change = each("nothing", "hold", "withdrawal", "credit", "call", "name", "no email")
  with_server(() => {
    (since, lee) = (checkpoint(), book_in(admin(), "Lee", days: 30))
    set_peer("smtp", :down)
    victim = add_victim(lee, "vi")
    expect has_failure(lee, "not_delivered")  // The server won't try again for five minutes.
    set_peer("smtp", :ok)

    with db.Pool = db.new_pool(),
        Db = test_db.of_scene(),
        settings.Given = settings.give(in_chicago()) {
      case = db.transaction(tx => case_store.recompute(edit tx, access.scope_for_jobs(), 1))
      letter = letters.owed_to(case, case.victims[0]) else panic("a letter is owed")
      match change {
        "hold" => _ = put_on_hold(lee)
        "withdrawal" => withdraw(victim)
        "credit" => give_credit(lee, 1)
        "call" => expect contact(victim, 30) == "done"
        "name" => correct_details(victim, `{"name":"Vi Roe"}`)
        "no email" => correct_details(victim, `{"email":null,"phone":"555-0100"}`)
        else => {}
      }

      outcome = test_mailer().send(letter)
      expect if change == "nothing" { outcome is :sent(_, _) } else { outcome is :no_longer_owed }
    }

    expected = if change == "nothing" { 1 } else { 0 }
    expect mails(since, "vi").size == expected
    logged = if change == "call" { 1 } else { expected }
    expect log_size() == logged
  })
}

test "whatever fails, a victim ends up with the right date, and each mail is in the log" {
  set_time_limit(10m)
  with_server(() => {
    (since, lee) = (checkpoint(), book_in(admin(), "Lee", days: 35))
    clerk = admin().with_header("idempotency-key", "credit")
    credit = `{"days":1,"reason":"work"}`
    _ = add_victim(lee, "vi")
    simulate(() => {
      _ = tasks.all(
        () => wait(2s),
        () => {
          wait(500ms)
          clerk.post("{lee}/credits", credit)
        },
      )
    })

    expect clerk.post("{lee}/credits", credit).status() == 201
    expect becomes_true(5m, () => {
      move_clock(1h)
      wait(5s)
      test_db.rows("select 1 from inmate where late_after is null").size == 1
    })

    expect mails(since, "vi").last() is some(text) and text.contains("April 4")
    expect mails(since, "vi").size <= log_size()
  })
}
