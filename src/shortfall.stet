// Plans again after the editors' hours have changed. People fall ill and leave, so a change may
// break a promise, but only once whoever makes it has been told what it costs.
import calls
import time { Date }
import ../share/planning { hours_text, shortfall_code }
import ./closed_day
import ./office { hours_entered, hours_of_editor, saved_shifts }
import ./planner
import ./state { ShiftKey, State }

// How short a book was before a change.
pub data Standing { book_id: Text, shortage: Int }

pub fn standing_of(db: State, book_id: Str) -> Standing {
  Standing { book_id, shortage: db.shortage_of(book_id) }
}

fn current_standings(db: State, today: Date) -> List<Standing> {
  claim every id: Text {
    office.book_due_from(db, today, id) is none
      or (any it in result {
        it.book_id == id and it.shortage == office.hours_lacking(db, id)
      })
  }

  db.books_due_from(today).keys().map(id => standing_of(db, id))
}

// `own_hours_of` is the editor who has set or reset their own days, if that's what happened.
pub fn replan_or_warn(edit db: State, now: Moment, accepted: Text?, own_hours_of: Text? = none) {
  claim if succeeds and accepted is none { office.no_current_book_is_shorter(old db, db, now) }
  claim identical(db, State { ..old db, calendar: db.calendar, shifts: db.shifts })
  claim office.has_new_plan(old db, db, now)

  // Before the first open day, only that editor's work for today changes, and just until it fits.
  spec day = (old db).calendar.today(now)
  spec first_open = (old db).calendar.first_open(now)
  claim if own_hours_of is some(editor_id) and day < first_open {
    hours_of_editor(saved_shifts(db), editor_id, day) <= hours_entered(db, editor_id, day)
  }

  claim every key: ShiftKey {
    first_open <= key.0
      or db.shifts.row(key) == (old db).shifts.row(key)
      or (key.0 == day
        and own_hours_of == key.1
        and hours_of_editor(saved_shifts(db), key.1, day) == hours_entered(db, key.1, day)
        and (old db).shifts.row(key) is some(was)
        and (db.shifts.row(key) else 0) <= was)
  }

  today = db.calendar.today(now)
  standings = current_standings(db, today)
  former = if own_hours_of is some(editor_id) and db.calendar.is_closed(now) {
    closed_day.trim(edit db, editor_id, today)
  } else {
    []
  }

  spec trimmed = db
  planner.save(edit db, now, planner.plan(db, db.calendar.first_open(now), former))
  proof {
    if own_hours_of is some(editor_id) and trimmed.calendar.is_closed(now) {
      office.editor_has_no_more(saved_shifts(db), saved_shifts(trimmed), editor_id, today)
      office.editor_has_no_more(saved_shifts(trimmed), saved_shifts(db), editor_id, today)
    }
  }

  warn_if_shorter(db, standings, accepted)
}

// Fails with a warning if a book has been left shorter than it was, unless `accepted` is that very
// warning. So if the cost changes while the person reads it, they're asked again.
pub fn warn_if_shorter(db: State, before: [Standing], accepted: Text?) {
  claim if succeeds and accepted is none {
    every was in before { office.hours_lacking(db, was.book_id) <= was.shortage }
  }

  // This reads the new rows, since the plan leaves out a book that has no open day left.
  var losses = List<Text>()
  for was in before {
    shortage = db.shortage_of(was.book_id)
    if shortage > was.shortage {
      losses.push("“{db.saved_book(was.book_id).request.title}” {hours_text(shortage)} short")
    }
  }

  warning: Text = "This would leave {losses.join(" and ")}, even after moving other work."
  if not losses.is_empty() and accepted != warning {
    fail calls.invalid(warning).with_code(shortfall_code)
  }
}
