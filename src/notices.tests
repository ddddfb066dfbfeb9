import server/scenarios { checkpoint }
import ./helpers { add_staff, add_victim, admin, book_in, wait_for_mail, with_server }

with scenarios

// Returns the path of a person whose one victim has been mailed.
fn notified(name: Str, victim: Str, unit: Str = "C") -> Text {
  (since, inmate) = (checkpoint(), book_in(admin(), name, unit, days: 30))
  _ = add_victim(inmate, victim)
  wait_for_mail(since, victim, name)
  inmate
}

test "the log has each notice as it was sent, newest first, for the unit's clerks" {
  with_server(() => {
    lee = notified("Lee", "vi")
    _ = notified("Kim", "wu", unit: "D")
    log = admin().get("/notices")
    expect log.int_at("items.size") == 2 and log.text_at("items.0.email") == "wu@example.org"
    expect log.text_at("items.1.release_date") == "2027-03-31"
    expect log.text_at("items.1.sent_on") == "2027-03-01"
    expect log.text_at("items.1.body").contains("Lee (booking number B-Lee)")
    expect log.text_at("items.1.method") == "email" and log.json_at("items.1.recorded_by") == "null"

    about_lee = "/notices?inmate_id={admin().get(lee).int_at("id")}"
    expect admin().get(about_lee).int_at("items.size") == 1

    ann = add_staff("ann", "clerk", ["D"])
    expect ann.get("/notices").int_at("items.size") == 1 and not ann.get("/notices").contains("Lee")
    expect ann.get(about_lee).int_at("items.size") == 0
    expect add_staff("bo", "viewer", ["C"]).get("/notices").status() == 403
  })
}
