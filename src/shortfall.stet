// Plans again after the editors' hours have changed. People fall ill and leave, so a change may
// break a promise, but only once whoever makes it has been told what it costs.
import calls
import time { Date }
import ../share/planning { hours_text, shortfall_code }
import ./office
import ./planner
import ./state { Shift, State }

// How short a book was before a change.
pub data Standing { book_id: Text, shortage: Int }

pub fn standing_of(db: State, book_id: Str) -> Standing {
  Standing { book_id, shortage: db.shortage_of(book_id) }
}

pub fn current_standings(db: State, today: Date) -> List<Standing> {
  claim every id: Text {
    office.book_due_from(db, today, id) is none
      or (any it in result {
        it.book_id == id and it.shortage == office.hours_lacking(db, id)
      })
  }

  db.books_due_from(today).keys().map(id => standing_of(db, id))
}

// Ends a change that may leave any current book shorter.
pub fn replan_or_warn(edit db: State, now: Moment, accepted: Text?) {
  claim office.only_open_days_are_replanned(old db, db, now)
  claim if succeeds and accepted is none { office.no_current_book_is_shorter(old db, db, now) }

  standings = current_standings(db, db.calendar.today(now))
  replan_and_compare(edit db, now, standings, accepted)
}

// For a change that has already taken hours from a book, and so took the `standings` before it did.
// `former` is as for `planner.plan`.
pub fn replan_and_compare(
  edit db: State,
  now: Moment,
  standings: [Standing],
  accepted: Text?,
  former: [Shift] = [],
) {
  claim office.only_open_days_are_replanned(old db, db, now)
  claim if succeeds and accepted is none {
    every was in standings { office.hours_lacking(db, was.book_id) <= was.shortage }
  }

  planner.save(edit db, now, planner.plan(db, db.calendar.first_open(now), former))
  warn_if_shorter(db, standings, accepted)
}

// Fails with a warning if a book has been left shorter than it was, unless `accepted` is that very
// warning. So if the cost changes while the person reads it, they're asked again.
fn warn_if_shorter(db: State, before: [Standing], accepted: Text?) {
  claim if succeeds and accepted is none {
    every was in before { office.hours_lacking(db, was.book_id) <= was.shortage }
  }

  // This reads the new rows, since the plan leaves out a book that has no open day left.
  var losses = List<Text>()
  for was in before {
    shortage = db.shortage_of(was.book_id)
    if shortage > was.shortage {
      losses.push("“{db.saved_book(was.book_id).request.title}” {hours_text(shortage)} short")
    }
  }

  warning: Text = "This would leave {losses.join(" and ")}, even after moving other work."
  if not losses.is_empty() and accepted != warning {
    fail calls.invalid(warning).with_code(shortfall_code)
  }
}
