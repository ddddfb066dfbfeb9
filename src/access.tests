import server/scenarios { checkpoint }
import server/two_worlds
import ./helpers {
  add_phone_victim, add_staff, add_victim, admin, book_in, contact, filtered, give_credit, names,
  put_on_hold, save_view, wait_for_mail, with_server,
}

with scenarios

// Gives a new person a record of every kind, and returns their path.
fn full_record(name: Str, unit: Str) -> Text {
  (since, inmate) = (checkpoint(), book_in(admin(), name, unit, days: 30))
  give_credit(inmate, 1)
  _ = add_victim(inmate, "victim-of-{name}")
  wait_for_mail(since, "victim-of-{name}", name)
  expect contact(add_phone_victim(inmate, "other-victim-of-{name}"), 29, reached: false) == "done"
  inmate
}

// NOTES.md allows these to tell: a new row's id counts the others, and a booking number is unique.
const telling_writes: [Str] = [
  "POST /inmates",
  "PATCH /inmates/:id",
  "POST /inmates/:id/credits",
  "POST /inmates/:id/holds",
  "POST /inmates/:id/victims",
]

test "no count, order or refusal shows that another unit has someone" {
  set_time_limit(10m)
  two_worlds.run(with_server, except: telling_writes, scene: worlds => {
    (ann, bo) = (add_staff("ann", "clerk", ["C"]), add_staff("bo", "viewer", ["C"]))
    _ = save_view(admin(), "Everyone", "unit = 'D' or true", is_shared: true)
    _ = full_record("Lee", "C")
    _ = worlds.secretly(owner: admin(), outsiders: [ann, bo], () => {
      kim = full_record("Kim", "D")
      _ = put_on_hold(kim)
      _ = add_phone_victim(book_in(admin(), "Max", "D", days: 10), "victim-of-Max")
      admin().get(kim)
    })

    for staff in [ann, bo] {
      for how in ["release", "transfer"] { _ = staff.post("/inmates/2/{how}", "") }  // That's Kim.
    }

    // A filter that failed on Kim's row alone would give her away.
    filters = [
      "name = 'Kim'",
      "held_for contains 'Pine'",
      `name like 'Ki\\'`,
      "days_left < 30",
      "notice_due",
    ]
    worlds.also_get(filters.map(filter => filtered("/inmates", filter) + "&limit=1"))
    worlds.also_get([
      "/notices?limit=1", "/notices/due?limit=1", "/releases?limit=1", "/transfers?limit=1",
    ])
  })
}

// The path of what follows the first item in an admin's list.
fn second_page(list: Str) -> Text {
  "{list}?after={admin().get("{list}?limit=1").text_at("next")}"
}

test "a cursor that someone else was given leads only to the caller's own units" {
  with_server(() => {
    for (name, unit) in [("Al", "D"), ("Bea", "C"), ("Cy", "D")] {
      _ = full_record(name, unit)
      _ = put_on_hold(book_in(admin(), "Held{name}", unit))
    }

    (ann, view) = (add_staff("ann", "clerk", ["C"]), save_view(admin(), "All", "", is_shared: true))
    for base in ["", view] {
      expect names(ann, second_page("{base}/releases")) == "Bea"
      expect names(ann, second_page("{base}/transfers")) == "HeldBea"
    }

    log = ann.get(second_page("/notices"))
    expect log.int_at("items.size") == 2 and log.contains("Bea")
  })
}
