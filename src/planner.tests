import ./helpers/samples { add_editor, add_record, march, request }
import ./promises

// Saves the book if it fits, and returns its shortage.
fn book_if_it_fits(edit db: State, day: Int, wanted: Request) -> Int {
  (id, new_book) = (Text(wanted.title), Book { request: wanted, manager_id: "max" })
  found = plan_with(db, march(day), id, new_book)
  if found.shortage_of(id) == 0 {
    db.books.put(id, new_book)
    save(edit db, march(day).start_of_day(), found)
  }

  found.shortage_of(id)
}

test "hours on a day that has ended count as worked, and can't be booked" {
  var db = State {}
  add_editor(edit db, "ada", ["Rust"], 5)
  expect book_if_it_fits(edit db, 1, request("a", "Rust", 7, 2, 4)) == 0
  expect book_if_it_fits(edit db, 3, request("b", "Rust", 9, 1, 4)) == 1
}

test "a recorded day's hours take the place of its plan, for that editor alone" {
  var db = State {}
  for id in ["ada", "ben"] { add_editor(edit db, id, ["Rust"], 5) }
  expect book_if_it_fits(edit db, 1, request("a", "Rust", 20, 1, 2)) == 0
  add_record(edit db, "ada", 1, [("a", 2)])
  add_record(edit db, "ben", 2, [])
  expect db.worked_shifts("a", march(2)).sum(shift => shift.hours) == 7
  expect db.shortage_of("a") == 8 and db.planned_shifts_of("a").size == 4
  expect db.counted_shifts_between(march(1), march(1))
      .map(it => "{it.editor_id} {it.hours}")
      .sorted()
    == ["ada 2", "ben 5"]
}

test "a book stays with an editor who was planned for it, or recorded work on it" {
  var db = State {}
  add_editor(edit db, "ada", ["Rust"], 6)
  expect book_if_it_fits(edit db, 1, request("a", "Rust", 6, 1, 5)) == 0
  add_editor(edit db, "ben", ["Rust"], 7)
  add_editor(edit db, "cy", ["Rust"], 8)
  add_record(edit db, "ada", 1, [])
  expect plan(db, march(2)).shifts.map(shift => shift.editor_id) == ["ada"]
  add_record(edit db, "ben", 1, [("a", 1)])
  expect plan(db, march(2)).shifts.map(shift => shift.editor_id) == ["ben"]
}

test "the latest booking loses its hours first, and the earliest gets them back first" {
  var db = State {}
  add_editor(edit db, "ada", ["Rust"], 6)
  for title in ["a", "b"] {
    expect book_if_it_fits(edit db, 1, request(title, "Rust", 3, 2, 2)) == 0
  }

  for step in [(4, 0, 2), (0, 3, 3), (2, 1, 3)] {
    (hours, a_lacks, b_lacks) = step
    db.day_hours.put(("ada", march(2)), hours)
    save(edit db, march(1).start_of_day(), plan(db, march(1)))
    expect db.shortage_of("a") == a_lacks and db.shortage_of("b") == b_lacks
  }
}

test "more hours go to the editor who has worked on the book, though another has more time" {
  var db = State {}
  add_editor(edit db, "ada", ["Rust"], 6)
  expect book_if_it_fits(edit db, 1, request("a", "Rust", 6, 1, 5)) == 0
  add_editor(edit db, "ben", ["Rust"], 7)
  expect book_if_it_fits(edit db, 2, request("a", "Rust", 10, 1, 5)) == 0
  expect db.counted_shifts_of("a").map(shift => shift.editor_id) == ["ada", "ada"]
}

test "an editor who takes a day off keeps its book, if they have time on another" {
  var db = State {}
  add_editor(edit db, "ada", ["Rust"], 6)
  expect book_if_it_fits(edit db, 1, request("a", "Rust", 6, 2, 5)) == 0
  add_editor(edit db, "ben", ["Rust"], 6)
  db.day_hours.put(("ada", march(2)), 0)
  expect plan(db, march(1)).shifts
    == [Shift { day: march(3), editor_id: "ada", book_id: "a", hours: 6 }]
}

test "a day off leaves other days' work alone, if its own fits in free hours" {
  var db = State {}
  add_editor(edit db, "ada", ["Rust"], 3)
  db.day_hours.put(("ada", march(2)), 0)
  db.day_hours.put(("ada", march(4)), 6)
  for wanted in [
    request("a", "Rust", 3, 2, 3), request("b", "Rust", 3, 4, 6), request("c", "Rust", 3, 3, 5),
  ] {
    expect book_if_it_fits(edit db, 1, wanted) == 0
  }

  // Ada works on the 2nd in place of the 4th, which had b and c.
  db.day_hours.remove(("ada", march(2)))
  db.day_hours.put(("ada", march(4)), 0)
  expect plan(db, march(1)).shifts.map(shift => "{shift.book_id} {shift.day.day}")
    == ["a 3", "c 5", "b 6"]
}

test "a plan may move another book's hours, but not take them" {
  shift = Shift { day: march(1), editor_id: "ada", book_id: "a", hours: 3 }
  expect others_keep_their_hours("b", [shift], [Shift { ..shift, editor_id: "ben" }])
  expect others_keep_their_hours("a", [shift], [])
  expect not others_keep_their_hours("b", [shift], [Shift { ..shift, hours: 2 }])
}

// ## Against a model

type Day = Int where 1 <= it <= 4
type SomeHours = Int where 1 <= it <= 12
data Wish { is_rust: Bool, one_end: Day, other_end: Day, hours: SomeHours }

fn Wish.covers(self, day: Int) -> Bool {
  min(@one_end, @other_end) <= day <= max(@one_end, @other_end)
}

// Ada has 3 hours a day for Rust or Go, but none on the 2nd, and Ben has 2 for Go. This is the most
// by which any set of the wishes asks for more hours than it could use.
fn hall_shortage(wishes: [Wish]) -> Int {
  var worst = 0
  for bits in 0..(1 << wishes.size) {
    var chosen = List<Wish>(), usable = 0
    for at, wish in wishes {
      if (bits >> at) & 1 == 1 { chosen.push(wish) }
    }

    for day in 1..=4 {
      if day != 2 and chosen.any(wish => wish.covers(day)) { usable += 3 }
      if chosen.any(wish => wish.covers(day) and not wish.is_rust) { usable += 2 }
    }

    worst = max(worst, chosen.sum(wish => wish.hours) - usable)
  }

  worst
}

test "each booking in turn is short by just what no allocation could place" (wishes: [Wish; 6]) {
  var db = State {}, accepted = List<Wish>()
  add_editor(edit db, "ada", ["Rust", "go"], 3)
  add_editor(edit db, "ben", ["GO"], 2)
  db.day_hours.put(("ada", march(2)), 0)

  for at, wish in wishes {
    (first, last) = (min(wish.one_end, wish.other_end), max(wish.one_end, wish.other_end))
    wanted = request("{at}", if wish.is_rust { "Rust" } else { "Go" }, wish.hours, first, last)
    shortage = book_if_it_fits(edit db, 1, wanted)
    expect shortage == hall_shortage(accepted + [wish])
    if shortage == 0 { accepted.push(wish) }
  }

  expect db.planned_shifts_from(march(1)).sum(shift => shift.hours)
    == accepted.sum(wish => wish.hours)
  expect promises.nobody_is_overbooked(db, march(1))
    and promises.editors_are_qualified(db, march(1))
  expect promises.books_keep_to_their_requests(db, db, march(1), march(1))
}
