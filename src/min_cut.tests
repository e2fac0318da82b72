import ./helpers/samples { job, share, slot }

// The first job can use either day, and the second only the first day.
fn two_days() -> Problem {
  Problem {
    jobs: [job("rust", 1, 2, 4), job("rust", 1, 1, 5)],
    slots: [slot("ada", ["rust"], 1, 4), slot("ada", ["rust"], 2, 6)],
  }
}

test "a best allocation is confirmed by its cut" {
  cut = Cut { jobs: [true, false], slots: [true, false] }
  expect confirms(two_days(), [share(0, 1, 4), share(1, 0, 4)], cut)
}

test "no cut confirms an allocation that could be bettered, or that breaks a limit" (
  a: Bool,
  b: Bool,
  c: Bool,
  d: Bool,
) {
  cut = Cut { jobs: [a, b], slots: [c, d] }
  expect not confirms(two_days(), [share(0, 0, 4)], cut)
  expect not confirms(two_days(), [share(0, 0, 4), share(1, 0, 4)], cut)
  expect not confirms(two_days(), [share(0, 0, 4), share(1, 1, 4)], cut)
  expect not confirms(two_days(), [share(0, 1, 5), share(1, 0, 3)], cut)
}
