import ./allocation { march }

test "a day ends at the office's midnight, and a new zone doesn't bring it back" {
  late = march(1).start_of_day() + 23h
  expect Calendar {}.today(late) == march(1)
  expect Calendar { zone: "Asia/Tokyo" }.today(late) == march(2)
  expect Calendar { zone: "America/Denver", reached: march(2) }.today(late) == march(2)
}
