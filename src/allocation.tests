// Builds small problems for the tests of min_cut and max_flow.

// Scenes begin on Monday, March 1, 2027. A day past 31 runs on into the following months.
pub fn march(day: Int) -> Date {
  Date.of(2027, 3, 1)?.plus_days(day - 1) else panic("that's too far from March")
}

pub fn job(specialty: Str, first: Int, last: Int, hours: Size) -> Job {
  Job { specialty, first_day: march(first), last_day: march(last), hours }
}

pub fn slot(editor_id: Str, specialties: List<Text>, day: Int, hours: Size) -> Slot {
  Slot { editor_id, specialties, day: march(day), hours }
}

pub fn share(job: Size, slot: Size, hours: Size) -> Share { Share { job, slot, hours } }

test "a slot suits a job from its first day through its last, in its specialty" {
  rust = job("rust", 2, 4, 1)
  expect slot("ada", ["go", "rust"], each(2, 3, 4), 1).suits(rust)
  expect not slot("ada", ["rust"], each(1, 5), 1).suits(rust)
  expect not slot("ada", ["go"], 3, 1).suits(rust)
}
