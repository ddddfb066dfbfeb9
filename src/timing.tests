fn in_march(day: Int) -> Date { Date.of(2027, 3, day) else panic("not a day in March") }

// A release on 30 March, whose notices are due by the 20th.
fn on_the_30th() -> Release { Release { date: in_march(30), notice_days: 10 } }

fn told(release_day: Int, on_day: Int?) -> Notice {
  Notice { release_date: in_march(release_day), sent_on: on_day.map(day => in_march(day)) }
}

test "a notice on the deadline is in time, and one on the next day isn't" {
  expect on_the_30th().late_after([[told(30, 20)]]) is none
  expect on_the_30th().late_after([[told(30, 21)]]) == in_march(20)
}

test "every victim has to have a confirmed notice of the right date" {
  expect on_the_30th().late_after([]) is none
  others: List<List<Notice>> = [[], [told(30, none)], [told(29, 1)], [told(31, 1)]]
  for other in others {
    expect on_the_30th().late_after([[told(30, 1)], other]) == in_march(20)
  }
}

test "a victim was told on the earliest day since they last heard of another date" {
  release = on_the_30th()
  expect release.told_on([told(30, 1), told(30, 25), told(30, none)]) == in_march(1)
  expect release.told_on([told(30, none), told(30, 5), told(30, 4)]) == in_march(4)
  expect release.told_on([told(30, 1), told(29, 2), told(30, 25)]) == in_march(25)
  expect release.told_on([told(30, 1), told(29, none), told(30, none)]) is none
}

test "a first notice waits for its day, and a correction doesn't" {
  today = in_march(2)
  expect on_the_30th().notice_day([], today) == in_march(13)
  expect on_the_30th().notice_day([told(25, 1)], today) == today
  expect on_the_30th().notice_day([told(30, none)], today) == today
  expect on_the_30th().notice_day([told(30, 1)], today) is none
}
