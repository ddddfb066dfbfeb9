import server/scenarios { day, move_clock }
import ./helpers { add_staff, admin, book_in, lift, put_on_hold, with_server }

with scenarios

test "a person is held for each agency until its hold is lifted" {
  with_server(() => {
    lee = book_in(admin(), "Lee")
    (first, second) = (put_on_hold(lee, "Pine County"), put_on_hold(lee, "US Marshals"))
    expect admin().get(lee).text_at("held_for") == "Pine County; US Marshals"

    lift(first)
    expect admin().post("{first}/lift", "").status() == 409
    expect admin().get(lee).text_at("held_for") == "US Marshals"
    expect admin().get(lee).json_at("is_held") == "true"

    lift(second)
    expect admin().get(lee).json_at("is_held") == "false"
    expect admin().get(lee).text_at("release_date") == "2027-06-09"
    expect admin().get("{lee}/holds").text_at("items.1.lifted_on") == "2027-03-01"
  })
}

test "a hold that outlasts the sentence puts the release on the day that it's lifted" {
  with_server(() => {
    lee = book_in(admin(), "Lee", days: 2)
    hold = put_on_hold(lee)
    move_clock(day * 9)
    lift(hold)
    expect admin().get(lee).text_at("release_date") == "2027-03-10"
  })
}

test "a hold can't be reached through another person, or from another unit" {
  with_server(() => {
    ann = add_staff("ann", "clerk", ["C"])
    (lee, kim) = (book_in(ann, "Lee"), book_in(admin(), "Kim", unit: "D"))
    hold = put_on_hold(kim)
    expect ann.post("{hold}/lift", "").status() == 404
    expect ann.post("{hold.replace(kim, lee)}/lift", "").status() == 404
    expect ann.get("{kim}/holds").status() == 404
    expect ann.get("{lee}/holds").int_at("items.size") == 0
    expect admin().get(kim).json_at("is_held") == "true"
  })
}
