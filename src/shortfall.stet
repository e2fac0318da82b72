// Plans again after the editors' hours have changed. People fall ill and leave, so a change may
// break a promise, but only once whoever makes it has been told what it costs.
import calls
import ../share/planning { hours_text, shortfall_code }
import ./planner
import ./state { State }

// Fails with a warning if a book would be left shorter than it is, unless `accepted` is that very
// warning. So if the cost changes while the person reads it, they're asked again.
pub fn replan_or_warn(edit db: State, now: Moment, accepted: Text?) {
  today = db.calendar.today(now)
  plan = planner.plan(db, today)
  var losses = List<Text>()
  for id, book in db.open_books(today) {
    if plan.shortage_of(id) > db.shortage_of(id) {
      losses.push("“{book.request.title}” {hours_text(plan.shortage_of(id))} short")
    }
  }

  warning: Text = "This would leave {losses.join(" and ")}, even after moving other work."
  if not losses.is_empty() and accepted != warning {
    fail calls.invalid(warning).with_code(shortfall_code)
  }

  planner.save(edit db, now, today, plan)
}
