// Plain values for tests, which need no server.
import time { Date }
import ../allocation { Job, Share, Slot }
import ../book { BookHours, Request, Title }
import ../profile { DayHours, Profile, Specialties, Specialty }
import ../state { Editor, State }

// Scenes begin on Monday, March 1, 2027. A day past 31 runs on into the following months.
pub fn march(day: Int) -> Date {
  Date.of(2027, 3, 1)?.plus_days(day - 1) else panic("that's too far from March")
}

// A request for some days in March.
pub fn request(
  title: Title,
  specialty: Specialty,
  hours: BookHours,
  first: Int,
  last: Int,
) -> Request {
  Request { title, specialty, hours, delivery: march(first), deadline: march(last) }
}

pub fn weekdays(specialties: Specialties, daily: DayHours) -> Profile {
  Profile { specialties, usual_week: [daily, daily, daily, daily, daily, 0, 0] }
}

// ## Rows, put straight into a State

pub fn add_editor(edit db: State, id: Str, specialties: Specialties, daily: DayHours) {
  db.roster.put(id, Moment.epoch())
  db.editors.put(id, Editor { profile: Profile { specialties, usual_week: List.filled(7, daily) } })
}

// `lines` has each book's id and hours.
pub fn add_record(edit db: State, editor_id: Str, day: Int, lines: [(Str, DayHours)]) {
  db.recorded_days.put((march(day), editor_id), 1)
  for line in lines {
    db.recorded_shifts.put((march(day), editor_id, line.0), line.1)
  }
}

// ## The parts of a Problem

pub fn job(specialty: Str, first: Int, last: Int, hours: Size) -> Job {
  Job { specialty, first_day: march(first), last_day: march(last), hours }
}

pub fn slot(editor_id: Str, specialties: List<Text>, day: Int, hours: Size) -> Slot {
  Slot { editor_id, specialties, day: march(day), hours }
}

pub fn share(job: Size, slot: Size, hours: Size) -> Share { Share { job, slot, hours } }
