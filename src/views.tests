import server/scenarios { day, move_clock }
import ./helpers {
  account_json, add_staff, admin, book_in, names, put_on_hold, save_view, view_json, with_server,
}

with scenarios

test "a view splits its people into releases and transfers, and moves with the calendar" {
  with_server(() => {
    _ = book_in(admin(), "Lee", days: 3)
    _ = put_on_hold(book_in(admin(), "Kim", days: 4))
    _ = book_in(admin(), "Max", days: 8)
    _ = book_in(admin(), "Pat", unit: "D", days: 3)
    view = save_view(
      admin(),
      "Sentences ending this week in unit C",
      `unit = "C" and release_date >= $week_start and release_date <= $week_end`,
    )
    expect names(admin(), "{view}/releases") == "Lee"
    expect names(admin(), "{view}/transfers") == "Kim"

    move_clock(day * 7)
    expect names(admin(), "{view}/releases") == "Max" and names(admin(), "{view}/transfers") == ""
  })
}

test "a view that asks for held people has no releases" {
  with_server(() => {
    _ = put_on_hold(book_in(admin(), "Kim"))
    view = save_view(admin(), "Held", "is_held or name = 'Kim'")
    expect names(admin(), "{view}/releases") == "" and names(admin(), "{view}/transfers") == "Kim"
  })
}

test "a shared view shows each reader only the units that they have now" {
  with_server(() => {
    for unit in ["C", "D"] { _ = book_in(admin(), "In{unit}", unit) }
    view = save_view(admin(), "Everyone", "unit in ('C', 'D')", is_shared: true)
    ann = add_staff("ann", "viewer", ["C"])
    expect names(admin(), "{view}/releases") == "InC InD" and names(ann, "{view}/releases") == "InC"

    _ = admin().put("/accounts/2", account_json("ann", "viewer", ["D"]))
    expect names(ann, "{view}/releases") == "InD"
  })
}

test "a view is private until it's shared, and then only its owner or an admin changes it" {
  with_server(() => {
    (ann, bo) = (add_staff("ann", "viewer", ["C"]), add_staff("bo", "clerk", ["C"]))
    view = save_view(ann, "Soon", "days_left <= 14")
    for other in [bo, admin()] {
      expect names(other, "/views") == "" and other.get("{view}/releases").status() == 404
      expect other.delete(view).status() == 404
    }

    expect ann.put(view, view_json("Sooner", "days_left <= 7", is_shared: true)).status() == 204
    expect names(bo, "/views") == "Sooner" and bo.get(view).text_at("filter") == "days_left <= 7"
    expect bo.put(view, view_json("Mine", "")).status() == 404 and bo.delete(view).status() == 404
    expect admin().delete(view).status() == 204 and ann.get(view).status() == 404
  })
}

test "a view that can't be run, or whose name is taken, isn't saved" {
  with_server(() => {
    view = save_view(admin(), "Soon", "days_left <= 14")
    for filter in ["days_left <=", "shoe_size = 9", "release_date = 5", "name = '\u{0}'"] {
      expect admin().post("/views", view_json("Bad", filter)).status() == 400
      expect admin().put(view, view_json("Bad", filter)).status() == 400
    }

    expect admin().post("/views", `{"name":"Bad","filter":"","sort":"shoe_size"}`).status() == 400
    expect admin().post("/views", view_json("Soon", "")).status() == 409
    expect names(admin(), "/views") == "Soon"
  })
}

test "each account has room for 500 views" {
  set_time_limit(120s)
  with_server(() => {
    ann = add_staff("ann", "viewer", ["C"])
    views = List.filled_by(500, number => save_view(ann, "View {number}", ""))
    refused = ann.post("/views", view_json("Another", ""))
    expect refused.status() == 409 and refused.text_at("code") == "quota"
    expect admin().post("/views", view_json("Another", "")).status() == 201

    expect ann.delete(views[0]).status() == 204
    expect ann.post("/views", view_json("Another", "")).status() == 201
  })
}

test "a view can't be given the name of another of its owner's" {
  with_server(() => {
    (_, later) =
      (save_view(admin(), "Soon", "days_left <= 14"), save_view(admin(), "Later", "true"))
    before = admin().get("/views").body
    expect admin().put(later, view_json("Soon", "false")).status() == 409
    expect admin().get("/views").body == before
  })
}
