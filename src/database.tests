// No route should be able to break the database's rules, so these send plain statements, as a
// faulty handler or another program might.
import sql
import server/db { Db }
import server/scenarios { checkpoint }
import server/test_db
import ./helpers {
  add_phone_victim, add_victim, admin, book_in, contact, correct_details, give_credit, is_late,
  lift, put_on_hold, wait_for_mail, with_server, with_upgraded_server,
}

with scenarios

// If a step adds or drops a rule, change database_rules.stet along with this.
test "the rules in force are the ones in database_rules.stet" {
  with_server(() => {
    in_force = test_db.rows("""
      select distinct regexp_replace(tgname, '^st_rule_|_[0-9]+$', '', 'g') collate "C"
      from pg_trigger where not tgisinternal order by 1
      """)
    expect in_force == [
      ["closed_case_is_final"],
      ["knew_in_time_or_flagged"],
      ["mail_is_to_current_email"],
      ["no_new_twin"],
      ["no_notice_on_hold"],
      ["no_release_on_hold"],
      ["no_transfer_without_hold"],
      ["notice_is_kept"],
      ["notice_is_only_confirmed"],
      ["owed_notice_is_listed"],
      ["sentence_is_served"],
    ]
  })
}

// Returns why the database refused the statement, or "saved".
fn outcome_of(statement: sql.Statement) -> Text {
  with db.Pool = db.new_pool(), Db = test_db.of_scene() {
    _ = db.must_change(statement) catch e { return "{e}" }
  }

  "saved"
}

fn force_out(status: Str, on_day: Str) -> Text {
  outcome_of("update inmate set status = {status}, left_on = {on_day}::text::date, left_by = 1")
}

test "a transfer needs an active hold, and keeps it" {
  with_server(() => {
    lee = book_in(admin(), "Lee", days: 1)
    expect force_out("transferred", "2027-03-02").contains("no_transfer_without_hold")
    lift(put_on_hold(lee))
    expect force_out("transferred", "2027-03-02").contains("no_transfer_without_hold")

    _ = put_on_hold(lee)
    expect force_out("released", "2027-03-02").contains("no_release_on_hold")
    expect force_out("transferred", "2027-03-02") == "saved"
    expect outcome_of("update hold set lifted_on = placed_on, lifted_by = 1")
      .contains("no_transfer_without_hold")
  })
}

test "nobody is released before the stored date" {
  with_server(() => {
    _ = book_in(admin(), "Kim", days: 1)
    expect outcome_of("update inmate set release_date = '2027-03-03'") == "saved"
    expect force_out("released", "2027-03-02") == "a value is invalid"  // A check isn't named.
    expect force_out("released", "2027-03-03") == "saved"
  })
}

test "nobody leaves with time to serve, even if the stored date says that they may" {
  (credit, from_day, too_early, on_time) = each(
    (0, "2027-03-01", "2027-03-10", "2027-03-11"),
    (3, "2027-03-08", "2027-03-07", "2027-03-08"),
    (9, "2027-03-12", "2027-03-10", "2027-03-11"),  // It isn't in effect yet.
    (-5, "2027-03-01", "2027-03-10", "2027-03-11"),
    (50, "2027-01-01", "2027-02-28", "2027-03-01"),
  )
  with_server(() => {
    give_credit(book_in(admin(), "Lee", days: 10), credit, from_day)
    expect outcome_of("update inmate set release_date = '2027-01-01'") == "saved"
    expect force_out("released", too_early).contains("sentence_is_served")
    expect force_out("released", on_time) == "saved"
  })
}

test "the record of someone who has left can't be changed" {
  with_server(() => {
    _ = book_in(admin(), "Lee", days: 1)
    expect force_out("released", "2027-03-02") == "saved"
    for outcome in [
      outcome_of("update inmate set status = 'in_custody', left_on = null"),
      outcome_of("update inmate set left_on = left_on + 1"),
      outcome_of("update inmate set unit = 'D'"),
      outcome_of("update inmate set late_after = '2027-01-31'"),
    ] {
      expect outcome.contains("closed_case_is_final")
    }
  })
}

test "no statement makes a twin of a booking number" {
  with_server(() => {
    _ = (book_in(admin(), "Lee"), book_in(admin(), "Kim"))
    for outcome in [
      outcome_of("update inmate set booking_number = 'b-lee' where id = 2"),
      outcome_of("update inmate set booking_number = 'X' || repeat(' ', id::int)"),
      outcome_of("""
        insert into inmate (booking_number, name, unit, sentence_start, sentence_days, release_date)
        select 'b-lee', name, unit, sentence_start, sentence_days, release_date from inmate where id = 1
        """),
    ] {
      expect outcome == "it already exists"
    }
  })
}

test "of all characters, a booking number's key changes only white space and A to Z" {
  set_time_limit(120s)
  var expected = List<List<Text?>>()
  for code in 1..=0x10ffff {
    char = Char.of(u32(code)) else continue
    if char.is_space() {
      expected.push(["{code}", ""])
    } else if char is 'A'..='Z' {
      expected.push(["{code}", "{char.lower_ascii()}"])
    }
  }

  with_server(() => {
    changed = test_db.rows("""
      select code, booking_key(chr(code)) from generate_series(1, x'10ffff'::int) code
      where case when code not between x'd800'::int and x'dfff'::int
        then booking_key(chr(code)) <> chr(code) end
      order by code
      """)
    expect changed == expected
  })
}

fn leaves_flag_wrong(statement: sql.Statement) -> Bool {
  outcome_of(statement).contains("knew_in_time_or_flagged")
}

test "a write that makes a release late isn't saved without the flag" {
  with_server(() => {
    since = checkpoint()
    _ = add_victim(book_in(admin(), "Lee", days: 30), "vi")
    wait_for_mail(since, "vi", "March 31")  // This is the last day that's in time.

    expect leaves_flag_wrong("""
      insert into victim (inmate_id, name, email, registered_on, registered_by)
      values (1, 'wu', 'wu@example.org', '2027-03-01', 1)
      """)
    expect leaves_flag_wrong("update inmate set release_date = release_date + 1")
    expect leaves_flag_wrong("update inmate set notice_days = 31")
    expect leaves_flag_wrong("update inmate set notice_days = null")
    expect leaves_flag_wrong("""
      insert into notice (inmate_id, victim_id, email, release_date, body)
      values (1, 1, 'vi@example.org', '2027-04-01', 'never confirmed')
      """)
    expect outcome_of("""
      insert into notice (inmate_id, victim_id, email, release_date, body)
      values (1, 1, 'vi@example.org', '2027-03-31', 'never confirmed')
      """)
      == "saved"
    expect outcome_of("update inmate set notice_days = 31, late_after = '2027-02-28'") == "saved"
  })
}

test "a flag can't be dropped, put off, or left on a release that isn't late" {
  with_server(() => {
    lee = book_in(admin(), "Lee", days: 100)
    _ = add_victim(lee, "vi")
    expect leaves_flag_wrong("update inmate set late_after = null")
    expect leaves_flag_wrong("update inmate set late_after = late_after + 1")
    expect leaves_flag_wrong("""
      update inmate set status = 'released', left_on = release_date, late_after = null
      """)

    expect leaves_flag_wrong("update victim set withdrawn_on = registered_on")
    expect leaves_flag_wrong("""
      insert into hold (inmate_id, agency, reason, placed_on, placed_by)
      values (1, 'Pine County', 'warrant', '2027-03-01', 1)
      """)
    _ = put_on_hold(lee)
    expect leaves_flag_wrong("update hold set lifted_on = placed_on, lifted_by = 1")
  })
}

fn leaves_list_wrong(statement: sql.Statement) -> Bool {
  outcome_of(statement).contains("owed_notice_is_listed")
}

test "no write leaves a victim off the due list, or on it when they aren't owed a notice" {
  with_server(() => {
    // The release is late whatever the log says, so the flag's rule refuses none of these.
    lee = book_in(admin(), "Lee", days: 20)
    pat = add_phone_victim(lee, "pat")
    expect leaves_list_wrong("update victim set owed_from = null")
    expect leaves_list_wrong("update victim set owed_from = owed_from + 1")
    expect leaves_list_wrong("update victim set owed_from = owed_from - 1")
    expect leaves_list_wrong("""
      with cleared as (update inmate set late_after = null)
      update victim set withdrawn_on = registered_on
      """)
    expect leaves_list_wrong("""
      update inmate set release_date = release_date + 1, late_after = late_after + 1
      """)

    expect contact(pat, 20) == "done"
    expect leaves_list_wrong("update victim set owed_from = registered_on")
    expect outcome_of("update victim set email = 'pat@example.org'") == "saved"
    expect leaves_list_wrong("""
      insert into notice (inmate_id, victim_id, email, release_date, body, logged_at)
      values (1, 1, 'pat@example.org', '2027-03-22', 'another date', now() + interval '1 second')
      """)

    give_credit(lee, 1)
    expect leaves_list_wrong("update victim set owed_from = owed_from + 1")
    _ = put_on_hold(lee)
    expect leaves_list_wrong("update victim set owed_from = '2027-02-11'")
  })
}

// Each victim was mailed in time, and then again with no answer from the relay. Kim's second mail
// had another date.
const flagged_by_last_notice: Sql = """
  with people as (
    insert into inmate
      (booking_number, name, unit, sentence_start, sentence_days, release_date, notice_days, late_after)
    values ('B-1', 'Lee', 'C', '2027-02-01', 40, '2027-03-13', 30, '2027-02-11'),
      ('B-2', 'Kim', 'C', '2027-02-01', 40, '2027-03-13', 30, '2027-02-11')),
  victims as (
    insert into victim (inmate_id, name, email, registered_on, registered_by)
    values (1, 'vi', 'vi@example.org', '2027-02-01', 1), (2, 'wu', 'wu@example.org', '2027-02-01', 1))
  insert into notice (inmate_id, victim_id, email, release_date, body, logged_at, sent_at, sent_on)
  values (1, 1, 'vi@example.org', '2027-03-13', '', '2027-02-04 12:00Z', '2027-02-04 12:00Z', '2027-02-04'),
    (1, 1, 'vi@example.org', '2027-03-13', '', '2027-02-05 12:00Z', null, null),
    (2, 2, 'wu@example.org', '2027-03-13', '', '2027-02-04 12:00Z', '2027-02-04 12:00Z', '2027-02-04'),
    (2, 2, 'wu@example.org', '2027-03-14', '', '2027-02-05 12:00Z', null, null)
  """

test "a flag that an earlier build set is cleared if only a repeat was unconfirmed" {
  with_upgraded_server(flagged_by_last_notice, () => {
    expect not is_late("/inmates/1") and is_late("/inmates/2")
  })
}

fn log_again() -> Text {
  outcome_of("""
    insert into notice (inmate_id, victim_id, email, release_date, body)
    select inmate_id, victim_id, email, release_date, body from notice where id = 1
    """)
}

test "the log can't be altered, or have a new notice about a held person" {
  with_server(() => {
    // The release is late whatever the log says, so the flag's rule refuses none of these.
    (since, lee) = (checkpoint(), book_in(admin(), "Lee", days: 20))
    _ = add_victim(lee, "vi")
    wait_for_mail(since, "vi", "Lee")
    expect outcome_of("delete from notice").contains("notice_is_kept")
    expect outcome_of("update notice set sent_on = sent_on - 1")
      .contains("notice_is_only_confirmed")

    expect log_again() == "saved"
    expect outcome_of("update notice set body = '' where sent_at is null")
      .contains("notice_is_only_confirmed")
    _ = put_on_hold(lee)
    expect log_again().contains("no_notice_on_hold")
  })
}

test "no mail is logged to an email that was replaced or removed" {
  correction = each(`{"email":"VI@example.org"}`, `{"email":null,"phone":"555-0100"}`)
  with_server(() => {
    since = checkpoint()
    vi = add_victim(book_in(admin(), "Lee", days: 20), "vi")
    wait_for_mail(since, "vi", "Lee")
    correct_details(vi, correction)
    expect log_again().contains("mail_is_to_current_email")
    correct_details(vi, `{"email":"vi@example.org"}`)
    expect log_again() == "saved"
  })
}

test "a logged contact can't be altered, and a mail can't become one" {
  with_server(() => {
    _ = add_phone_victim(book_in(admin(), "Lee", days: 20), "pat")
    expect outcome_of("""
      insert into notice (inmate_id, victim_id, method, recorded_by, release_date, body, tried_on)
      values (1, 1, 'phone', 1, '2027-03-21', 'no answer', '2027-03-01')
      """)
      == "saved"
    expect outcome_of("delete from notice").contains("notice_is_kept")
    for outcome in [
      outcome_of("update notice set tried_on = null, sent_at = now(), sent_on = tried_on"),
      outcome_of("update notice set tried_on = tried_on - 1"),
      outcome_of("update notice set method = 'post'"),
    ] {
      expect outcome.contains("notice_is_only_confirmed")
    }

    expect outcome_of("update victim set email = 'pat@example.org'") == "saved"
    expect outcome_of("""
      insert into notice (inmate_id, victim_id, email, release_date, body, logged_at)
      values (1, 1, 'pat@example.org', '2027-03-21', 'never confirmed', now() + interval '1 second')
      """)
      == "saved"
    expect outcome_of("update notice set method = 'phone', recorded_by = 1 where id = 2")
      == "a value is invalid"
  })
}
