import ./helpers/samples { march }

test "a day ends at the office's midnight, and a new zone doesn't bring it back" {
  late = march(1).start_of_day() + 23h
  expect Calendar {}.today(late) == march(1)
  expect Calendar { zone: "Asia/Tokyo" }.today(late) == march(2)
  expect Calendar { zone: "America/Denver", reached: march(2) }.today(late) == march(2)
}

test "today's plan is closed from the office's 10:00 until its midnight" {
  (zone, midnight) = each(
    ("UTC", march(2).start_of_day()),
    ("Asia/Kolkata", march(2).start_of_day() - 5h - 30m),
    ("America/Denver", march(2).start_of_day() + 7h),
  )
  office = Calendar { zone }
  expect [0s, 10h - 1ms, 10h, 24h - 1ms, 24h].map(it => office.first_open(midnight + it).day)
    == [2, 2, 3, 3, 3]
  expect office.today(midnight + 24h - 1ms) == march(2) and not office.is_closed(midnight + 24h)
}

test "it closes by the wall clock on the day that summer time begins" {
  (denver, ten) = (Calendar { zone: "America/Denver" }, march(14).start_of_day() + 16h)
  expect denver.is_closed(ten) and not denver.is_closed(ten - 1ms)
}

test "last night's clock doesn't close a day that was reached early" {
  office = Calendar { reached: march(2) }
  expect not office.is_closed(march(1).start_of_day() + 23h)
}

type Hour = Int where 0 <= it < 72

test "no zone or clock reopens a day that has been saved as closed" (saved: Hour, asked: Hour) {
  start = march(1).start_of_day()
  was = Calendar { zone: each("UTC", "Asia/Tokyo") }
  moved = Calendar { ..was.advanced_to(start + 1h * saved), zone: each("UTC", "Pacific/Honolulu") }
  expect was.first_open(start + 1h * saved) <= moved.first_open(start + 1h * asked)
}
