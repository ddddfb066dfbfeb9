import server/scenarios { day, move_clock }
import ./helpers {
  add_staff, admin, book_in, filtered, give_credit, lift, names, put_on_hold, with_server,
}

with scenarios

test "a hold moves a person from the release list to the transfer list, until it's lifted" {
  with_server(() => {
    (lee, _) = (book_in(admin(), "Lee", days: 20), book_in(admin(), "Kim", days: 10))
    expect names(admin(), "/releases") == "Kim Lee" and names(admin(), "/transfers") == ""

    hold = put_on_hold(lee)
    expect names(admin(), "/releases") == "Kim" and names(admin(), "/transfers") == "Lee"
    expect admin().get("/transfers").text_at("items.0.held_for") == "Pine County"

    lift(hold)
    expect names(admin(), "/releases") == "Kim Lee" and names(admin(), "/transfers") == ""
  })
}

test "someone who has left is only on the roster" {
  with_server(() => {
    (lee, kim) = (book_in(admin(), "Lee", days: 1), book_in(admin(), "Kim", days: 1))
    _ = put_on_hold(kim)
    for inmate in [lee, kim] { give_credit(inmate, 1) }
    _ = admin().post("{lee}/release", "")
    _ = admin().post("{kim}/transfer", "")
    expect names(admin(), "/releases") == "" and names(admin(), "/transfers") == ""
    expect names(admin(), filtered("/inmates", "left_on = $today")) == "Lee Kim"
  })
}

test "a week runs from Monday to Sunday" {
  with_server(() => {
    for days in [6, 7, 13, 14] { _ = book_in(admin(), "In{days}", days: days) }
    this_week = filtered("/releases", "release_date >= $week_start and release_date <= $week_end")
    move_clock(day * 6)
    expect names(admin(), this_week) == "In6"
    move_clock(day)
    expect names(admin(), this_week) == "In7 In13"
  })
}

test "a list is sorted and paged" {
  with_server(() => {
    for name in ["Kim", "Max", "Lee"] { _ = book_in(admin(), name) }
    first = "/releases?sort=-name&limit=2"
    expect names(admin(), first) == "Max Lee"
    expect names(admin(), "{first}&after={admin().get(first).text_at("next")}") == "Kim"
  })
}

test "a filter that can't be run is refused" {
  with_server(() => {
    for filter in ["unit =", "left_by = 1", "days_left = 'x'", "name = $me", "true) or (true"] {
      expect admin().get(filtered("/releases", filter)).status() == 400
    }

    expect admin().get(filtered("/releases", "(".repeat(4_000))).status() == 400
    expect admin().get("/releases?sort=token_hash").status() == 400
    for query in ["sort=was_late", "filter=was_due", "after=2027-03-01.x", "after=2027-03-01"] {
      expect admin().get("/releases?{query}").status() == 400
    }
  })
}

test "a search ignores the case of A to Z only, and a misspelled status matches nobody" {
  with_server(() => {
    _ = book_in(admin(), "MUÑOZ, JOSÉ")
    expect names(admin(), filtered("/inmates", `name contains "muÑoz"`)) == "MUÑOZ, JOSÉ"
    for filter in [`name contains "Muñoz"`, `status = "in custody"`] {
      reply = admin().get(filtered("/inmates", filter))
      expect reply.status() == 200 and reply.int_at("items.size") == 0
    }
  })
}

// Each of these tests is given with the people who pass it.
const tests: [(Str, Str)] = [
  ("true", "FreeC HeldC FreeD HeldD"),
  ("is_held", "HeldC HeldD"),
  ("unit = 'D'", "FreeD HeldD"),
  ("held_for contains 'pine'", "HeldC HeldD"),
  ("held_for = null", "FreeC FreeD"),
  (`name = "x' or 1=1 --"`, ""),
]

test "no filter lists a held person for release, or anyone from another unit" {
  set_time_limit(120s)
  with_server(() => {
    for unit in ["C", "D"] {
      _ = book_in(admin(), "Free{unit}", unit)
      _ = put_on_hold(book_in(admin(), "Held{unit}", unit))
    }

    ann = add_staff("ann", "viewer", ["C"])
    for (left, in_left) in tests {
      for (right, in_right) in tests {
        filter = "{left} or not {right}"
        for (path, only) in [("/releases", "FreeC"), ("/transfers", "HeldC")] {
          is_selected = in_left.contains(only) or not in_right.contains(only)
          expect names(ann, filtered(path, filter)) == if is_selected { only } else { "" }
        }
      }
    }

    expect names(ann, "/inmates") == "FreeC HeldC"
    expect names(add_staff("bo", "viewer", []), "/inmates") == ""
  })
}

test "a person with lifted holds is a transfer as long as any other is active" {
  with_server(() => {
    lee = book_in(admin(), "Lee")
    (first, second, third) = (put_on_hold(lee), put_on_hold(lee), put_on_hold(lee))
    for hold in [first, third] { lift(hold) }
    expect names(admin(), "/releases") == "" and names(admin(), "/transfers") == "Lee"
    lift(second)
    expect names(admin(), "/releases") == "Lee" and names(admin(), "/transfers") == ""
  })
}
