// Plays out generated weeks of bookings, changes and days off, and asks the rules after each step.
import server/saved_state
import ./helpers/samples { add_editor, march, request }
import ./planner
import ./requests
import ./roles { Role }

type Few = Int where 0 <= it <= 3
type SomeHours = Int where 1 <= it <= 9

// Booking the same `number` again changes that book.
data Booking { number: Few, is_rust: Bool, first: Few, length: Few, hours: SomeHours }
type Step = book(Booking) | set_hours(Few, Few) | next_day

// Books with just the freelance hours that the planner asks for, having seen that fewer won't do.
fn book_whole(edit db: State, day: Int, booking: Booking) {
  (id, today) = (Text("{booking.number}"), march(day))
  specialty = if booking.is_rust { "Rust" } else { "Go" }
  asked = request("A", specialty, booking.hours, booking.first, day + booking.length)
  worked = db.worked_shifts(id, today)
  var wanted = match db.books.get(id) {
    some(saved) => requests.checked_change(saved, asked, worked, today)
    none => requests.checked_book(asked, "ada", today)
  } catch _ {
    return
  }

  shortage = planner.plan_with(db, today, id, wanted).shortage_of(id)
  if shortage > 0 {
    wanted.request.freelance_hours = shortage - 1
    expect planner.plan_with(db, today, id, wanted).shortage_of(id) == 1
  }

  wanted.request.freelance_hours = shortage
  plan = planner.plan_with(db, today, id, wanted)
  db.books.put(id, wanted)
  planner.save(edit db, today.start_of_day(), plan)
  expect db.shortage_of(id) == 0
}

test "whatever happens, the plan keeps the rules and each shortage is exact" (steps: [Step; 12]) {
  var db = State {}, day = 1
  add_editor(edit db, "ada", ["Rust", "Go"], 3)
  add_editor(edit db, "ben", ["Go"], 1)

  for step in steps {
    before = copy db
    match step {
      :book(booking) => book_whole(edit db, day, booking)
      :next_day => day += 1
      :set_hours(ahead, hours) => {
        db.day_hours.put(("ada", march(day + ahead)), hours)
        planner.save(edit db, march(day).start_of_day(), planner.plan(db, march(day)))
      }
    }

    role = if step is :book(_) { Role.manager } else { Role.editor }
    var tx = saved_state.fake_tx("ada", march(day).start_of_day(), role.rank())
    saved_state.run_rules(before, db, edit tx)
    expect tx.broken_rule is none

    // Planning again finds nothing to move or to add.
    again = planner.plan(db, march(day)).shifts.sorted_by(shift => shift.key())
    expect again == db.planned_shifts_from(march(day))
  }
}
