// These tests break each rule in `State.rules` on purpose. The mutations never do, so nothing else
// would notice if a rule were weakened or removed.
import ./helpers/samples { add_editor, add_record, march, request }

// It's March 2. Ada and Ben have 6 hours a day, and Ada has 4 on each of two days for Max's book.
fn sample_state() -> State {
  var db = State { calendar: Calendar { reached: march(2) } }
  add_editor(edit db, "ada", ["Rust"], 6)
  add_editor(edit db, "ben", ["Go"], 6)
  db.books.put("book", rust_book(8))
  for day in 1..=2 { db.shifts.put((march(day), "ada", "book"), 4) }
  db
}

fn rust_book(hours: book.BookHours, manager_id: Str = "max") -> Book {
  Book { request: request("Ownership", "rust", hours, 1, 3), manager_id }
}

fn move_todays_shift(edit db: State, day: Int, editor_id: Str) {
  db.shifts.remove((march(2), "ada", "book"))
  db.shifts.put((march(day), editor_id, "book"), 4)
}

// Returns the name of the rule that stops this edit, or "" if none does.
fn broken_rule(user_id: Str, role: Role, make_edit: fn(edit State)) -> Text {
  broken_rule_from(sample_state(), user_id, role, make_edit)
}

// Like `broken_rule`, once today's plan has closed.
fn broken_rule_if_closed(user_id: Str, role: Role, make_edit: fn(edit State)) -> Text {
  var before = sample_state()
  before.calendar.had_closed = true
  broken_rule_from(before, user_id, role, make_edit)
}

fn broken_rule_from(before: State, user_id: Str, role: Role, make_edit: fn(edit State)) -> Text {
  var after = copy before, tx = saved_state.fake_tx(user_id, march(2).start_of_day(), role.rank())
  make_edit(edit after)
  saved_state.run_rules(before, after, edit tx)
  if tx.broken_rule is some(rule) { "{rule.text()}" } else { "" }
}

test "only an admin can set someone else's name" {
  expect broken_rule("ada", :editor, db => db.names.put("ada", "Ada")) == ""
  expect broken_rule("boss", :admin, db => db.names.put("ada", "Ada")) == ""
  expect broken_rule("max", :manager, db => db.names.put("ada", "Ada"))
    == "only an admin can set someone else's name"
}

test "only an admin can change the roster or the time zone" {
  rule = "only an admin can change the roster or the time zone"
  expect broken_rule("boss", :admin, db => db.roster.remove("ben")) == ""
  expect broken_rule("max", :manager, db => db.roster.remove("ben")) == rule
  expect broken_rule("max", :manager, db => { db.calendar.zone = "Asia/Tokyo" }) == rule
}

test "only an editor can change their own availability" {
  rule = "only an editor can change their own availability"
  idle = Editor { profile: Profile {} }
  (other, role) = each(("ada", Role.editor), ("max", Role.manager), ("boss", Role.admin))
  expect broken_rule("ben", :editor, db => db.editors.put("ben", idle)) == ""
  expect broken_rule(other, role, db => db.editors.put("ben", idle)) == rule
  expect broken_rule("ben", :editor, db => db.day_hours.put(("ben", march(3)), 9)) == ""
  expect broken_rule(other, role, db => db.day_hours.put(("ben", march(3)), 9)) == rule

  note = Private("ben", DayNote { text: "Flu" })
  expect broken_rule("ben", :editor, db => db.notes.put(("ben", march(3)), note)) == ""
  expect broken_rule(other, role, db => db.notes.put(("ben", march(3)), note)) == rule
}

test "only its manager or an admin can change a booking" {
  rule = "only its manager or an admin can change a booking"
  var renamed = rust_book(8)
  renamed.request.title = "Borrowing"
  expect broken_rule("max", :manager, db => db.books.put("book", renamed)) == ""
  expect broken_rule("boss", :admin, db => db.books.put("book", renamed)) == ""
  expect broken_rule("mia", :manager, db => db.books.put("book", renamed)) == rule
  expect broken_rule("max", :manager, db => db.books.put("book", rust_book(8, "mia"))) == rule
}

test "a book is never removed" {
  expect broken_rule("max", :manager, db => db.books.remove("book")) == "a book is never removed"
}

test "a canceled booking never changes" {
  var before = sample_state()
  before.books.put("old", Book { ..rust_book(1), is_canceled: true })
  changed = each(rust_book(1), Book { ..rust_book(2), is_canceled: true })
  (user_id, role) = each(("max", Role.manager), ("boss", Role.admin))
  expect broken_rule_from(before, user_id, role, db => db.books.put("old", changed))
    == "a canceled booking never changes"
}

test "only editors enter hours" {
  (rule, role) = ("only editors enter hours", each(Role.newcomer, Role.manager, Role.admin))
  expect broken_rule("ben", role, db => db.day_hours.put(("ben", march(3)), 9)) == rule
  expect broken_rule("ben", role, db => db.editors.remove("ben")) == rule
}

test "only managers and admins book" {
  var renamed = rust_book(8)
  renamed.request.title = "Borrowing"
  expect broken_rule("max", each(:newcomer, :editor), db => db.books.put("book", renamed))
    == "only managers and admins book"
}

test "the office's day never goes back" {
  (rule, west) = ("the office's day never goes back", Calendar { zone: "America/Denver" })
  expect broken_rule("boss", :admin, db => { db.calendar.zone = west.zone }) == ""
  expect broken_rule("boss", :admin, db => { db.calendar = west }) == rule

  // The clock has been set back by a day.
  before = State { calendar: Calendar { reached: march(3) } }
  expect broken_rule_from(before, "max", :manager, db => { db.calendar.reached = march(2) }) == rule
}

test "a closed day never reopens" {
  expect broken_rule_if_closed("boss", :admin, db => { db.calendar.zone = "America/Denver" }) == ""
  expect broken_rule_if_closed("boss", :admin, db => { db.calendar.had_closed = false })
    == "a closed day never reopens"
}

test "a new plan or zone advances the calendar" {
  rule = "a new plan or zone advances the calendar"
  expect broken_rule("max", :manager, db => { db.calendar.had_closed = true }) == rule

  // It's past 10:00 in Sydney.
  sydney = State {
    ..sample_state(),
    calendar: Calendar { zone: "Australia/Sydney", reached: march(2) },
  }

  expect broken_rule_from(sydney, "boss", :admin, db => { db.calendar.zone = "Asia/Kamchatka" })
    == rule

  wrong: Date? = each(none, march(1), march(3))
  expect broken_rule("max", :manager, db => { db.calendar.reached = wrong }) == rule

  before = State { ..sample_state(), calendar: Calendar { reached: march(1) } }
  expect broken_rule_from(before, "max", :manager, db => move_todays_shift(edit db, 3, "ada"))
    == rule
  expect broken_rule_from(before, "boss", :admin, db => { db.calendar.zone = "Asia/Tokyo" }) == rule
}

test "the plan for a day that has ended never changes" {
  expect broken_rule("max", :manager, db => move_todays_shift(edit db, 3, "ada")) == ""
  expect broken_rule("max", :manager, db => db.shifts.remove((march(1), "ada", "book")))
    == "the plan for a day that has ended never changes"
}

test "a closed day gains no work" {
  rule = "a closed day gains no work"
  for day in [2, 3] {
    expect broken_rule_if_closed("mia", :manager, db => {
      db.books.put("second", rust_book(2, "mia"))
      db.shifts.put((march(day), "ada", "second"), 2)
    }) == if day == 2 { rule } else { "" }
  }

  expect rule == broken_rule_if_closed("max", :manager, db => {
    db.books.put("book", rust_book(9))
    db.shifts.put((march(2), "ada", "book"), 5)
  })
}

test "a closed day loses only what no longer fits its editor" {
  rule = "a closed day loses only what no longer fits its editor"
  expect broken_rule_if_closed("ada", :editor, db => go_home(edit db, hours: 3, kept: 3)) == ""
  expect broken_rule_if_closed("ada", :editor, db => go_home(edit db, hours: 3, kept: 2)) == rule
  expect broken_rule_if_closed("ada", :editor, db => go_home(edit db, hours: 3, kept: 4))
    == "nobody is planned for more hours than they have"

  (user_id, role) = each(("max", Role.manager), ("boss", Role.admin), ("ben", Role.editor))
  expect broken_rule_if_closed(user_id, role, db => move_todays_shift(edit db, 3, "ada")) == rule
}

fn go_home(edit db: State, hours: DayHours, kept: DayHours) {
  db.day_hours.put(("ada", march(2)), hours)
  db.shifts.put((march(2), "ada", "book"), kept)
}

test "a usual week takes no work off a closed day" {
  week: profile.UsualWeek = [6, 3, 6, 6, 6, 6, 6]
  expect "" == broken_rule_if_closed("ada", :editor, db => {
    set_adas_week(edit db, week)
    go_home(edit db, hours: 6, kept: 4)
  })

  expect "a usual week takes no work off a closed day"
    == broken_rule_if_closed("ada", :editor, db => {
      set_adas_week(edit db, week)
      db.shifts.put((march(2), "ada", "book"), 3)
    })
}

test "a closed day keeps the work of a leaver, a dropped specialty and a canceled book" {
  canceled = Book { ..rust_book(8), is_canceled: true }
  only_go = Editor { profile: Profile { specialties: ["Go"], usual_week: List.filled(7, 6) } }
  expect broken_rule_if_closed("boss", :admin, db => db.roster.remove("ada")) == ""
  expect broken_rule_if_closed("ada", :editor, db => db.editors.put("ada", only_go)) == ""
  expect broken_rule_if_closed("max", :manager, db => db.books.put("book", canceled)) == ""
}

test "nobody is planned for more hours than they have" {
  rule = "nobody is planned for more hours than they have"
  expect broken_rule("ada", :editor, db => db.day_hours.put(("ada", march(2)), 4)) == ""
  expect broken_rule("ada", :editor, db => db.day_hours.put(("ada", march(2)), 3)) == rule
  expect broken_rule("boss", :admin, db => db.roster.remove("ada")) == rule
  expect rule == broken_rule("mia", :manager, db => {
    db.books.put("second", rust_book(3, "mia"))
    db.shifts.put((march(2), "ada", "second"), 3)
  })
}

test "an editor's usual week limits the plan, day by day" {
  var week: profile.UsualWeek = [0, 4, 0, 0, 0, 0, 0]
  expect broken_rule("ada", :editor, db => set_adas_week(edit db, week)) == ""
  week = [6, 3, 6, 6, 6, 6, 6]
  expect broken_rule("ada", :editor, db => set_adas_week(edit db, week))
    == "nobody is planned for more hours than they have"
}

fn set_adas_week(edit db: State, usual_week: profile.UsualWeek) {
  db.editors.put("ada", Editor { profile: Profile { specialties: ["Rust"], usual_week } })
}

// Ada worked 2 of this book's 5 hours on March 1, when it was due.
fn ended_book() -> Book {
  Book { request: request("Ended", "rust", 5, 0, 1), manager_id: "max" }
}

fn broken_rule_once_ended(change: fn(edit Book)) -> Text {
  var before = sample_state(), changed = ended_book()
  before.books.put("ended", ended_book())
  before.shifts.put((march(1), "ada", "ended"), 2)
  change(edit changed)
  broken_rule_from(before, "max", :manager, db => db.books.put("ended", changed))
}

test "no booking is given a deadline that has passed, or canceled after it" {
  rule = "no booking is given a deadline that has passed, or canceled after it"
  expect broken_rule("max", :manager, db => db.books.put(each("new", "book"), ended_book())) == rule
  expect broken_rule_once_ended(it => { it.request.deadline = march(0) }) == rule
  expect broken_rule_once_ended(it => { it.is_canceled = true }) == rule
}

test "a book that's changed after its deadline keeps to its hours, and gets no shorter" {
  expect broken_rule_once_ended(it => { it.request.freelance_hours = 3 }) == ""
  expect broken_rule_once_ended(it => { it.request.freelance_hours = 4 })
    == "a book keeps to its dates and hours"
  expect broken_rule_once_ended(it => { it.request.hours = 6 }) == "no booking leaves a book short"
}

test "a book's editors have its specialty" {
  expect broken_rule("max", :manager, db => move_todays_shift(edit db, 2, "ben"))
    == "a book's editors have its specialty"
}

test "a book keeps to its dates and hours" {
  rule = "a book keeps to its dates and hours"
  canceled = Book { ..rust_book(8), is_canceled: true }
  expect broken_rule("max", :manager, db => move_todays_shift(edit db, 4, "ada")) == rule
  expect broken_rule("max", :manager, db => db.books.put("book", rust_book(7))) == rule
  expect broken_rule("max", :manager, db => db.books.put("book", canceled)) == rule

  var delivered_later = rust_book(8), with_freelancer = rust_book(8)
  delivered_later.request.delivery = march(2)
  with_freelancer.request.freelance_hours = 1
  expect broken_rule("max", :manager, db => db.books.put("book", delivered_later)) == rule
  expect broken_rule("max", :manager, db => db.books.put("book", with_freelancer)) == rule
}

test "no booking leaves a book short" {
  rule = "no booking leaves a book short"
  expect broken_rule("max", :manager, db => db.books.put("second", rust_book(1))) == rule
  expect broken_rule("max", :manager, db => db.shifts.remove((march(2), "ada", "book"))) == rule
}

// ## Holidays

test "only an admin can add or remove a holiday" {
  role = each(Role.all)
  expected = if role is :admin { "" } else { "only an admin can add or remove a holiday" }
  expect broken_rule("ada", role, db => db.holidays.put(march(3), "Snow")) == expected
  expect broken_rule_from(with_holiday(3), "ada", role, db => db.holidays.remove(march(3)))
    == expected
}

fn with_holiday(day: Int) -> State {
  var db = sample_state()
  db.holidays.put(march(day), "Snow")
  db
}

test "no holiday is added or removed once its day has passed" {
  rule = "no holiday is added or removed once its day has passed"
  expect broken_rule("boss", :admin, db => db.holidays.put(march(0), "Snow")) == rule
  expect broken_rule_from(with_holiday(0), "boss", :admin, db => db.holidays.remove(march(0)))
    == rule
}

test "no book is promised hours on a holiday" {
  rule = "no book is promised hours on a holiday"
  expect broken_rule("boss", :admin, db => db.holidays.put(march(2), "Snow")) == rule
  expect broken_rule_if_closed("boss", :admin, db => db.holidays.put(march(2), "Snow")) == rule
  expect rule == broken_rule_from(
    with_holiday(3),
    "max",
    :manager,
    db => move_todays_shift(edit db, 3, "ada"),
  )
}

test "a holiday takes the work off an open day, and never off a closed one" {
  expect broken_rule("boss", :admin, db => shut_today(edit db)) == ""
  expect broken_rule_if_closed("boss", :admin, db => shut_today(edit db))
    == "a closed day loses only what no longer fits its editor"
}

fn shut_today(edit db: State) {
  db.holidays.put(march(2), "Snow")
  db.shifts.remove((march(2), "ada", "book"))
}

test "a holiday leaves no book shorter unless it had hours on that day" {
  expect "a holiday leaves no book shorter unless it had hours on that day"
    == broken_rule("boss", :admin, db => {
      db.holidays.put(march(3), "Snow")
      db.shifts.remove((march(2), "ada", "book"))
    })
}

// ## Records

fn adas_monday(edit db: State, hours: DayHours) { add_record(edit db, "ada", 1, [("book", hours)]) }

test "only an editor can record their own hours" {
  rule = "only an editor can record their own hours"
  expect broken_rule("ada", :editor, db => adas_monday(edit db, 3)) == ""
  (user_id, role) =
    each(("ben", Role.editor), ("max", Role.manager), ("boss", Role.admin), ("ada", Role.admin))
  expect broken_rule(user_id, role, db => add_record(edit db, "ada", 1, [])) == rule
  expect broken_rule(user_id, role, db => db.recorded_shifts.put((march(1), "ada", "book"), 1))
    == rule
}

test "a record is never removed, and each correction is counted" {
  rule = "a record is never removed, and each correction is counted"
  var before = sample_state()
  adas_monday(edit before, 3)
  expect broken_rule_from(before, "ada", :editor, db => adas_monday(edit db, 2)) == rule
  expect broken_rule_from(before, "ada", :editor, db => db.recorded_days.remove((march(1), "ada")))
    == rule
}

test "only the 14 days before today can be recorded" {
  day = each(-13, -12, 1, 2, 3)
  expect broken_rule("ben", :editor, db => add_record(edit db, "ben", day, []))
    == if day is -12 | 1 { "" } else { "only the 14 days before today can be recorded" }
}

test "a record never changes a closed or ended day's plan" {
  rule = "a record never changes a closed or ended day's plan"
  expect rule == broken_rule("ada", :editor, db => {
    adas_monday(edit db, 3)
    db.shifts.put((march(1), "ada", "book"), 3)
  })

  expect rule == broken_rule_if_closed("ada", :editor, db => {
    adas_monday(edit db, 5)
    go_home(edit db, hours: 3, kept: 3)
  })
}

test "a record never takes a book over its hours" {
  rule = "a record never takes a book over its hours"
  expect broken_rule_if_closed("ada", :editor, db => adas_monday(edit db, 4)) == ""
  expect broken_rule_if_closed("ada", :editor, db => adas_monday(edit db, 5)) == rule
  expect broken_rule("ada", :editor, db => adas_monday(edit db, 5))
    == "a book keeps to its dates and hours"

  var before = sample_state()
  before.books.put("ended", Book { request: request("Ended", "rust", 2, 1, 1), manager_id: "max" })
  expect broken_rule_from(before, "ada", :editor, db => add_record(edit db, "ada", 1, [
    ("ended", 3),
  ])) == rule
}

test "a record has at most 24 hours, and only adds to a book that its editor could work on" {
  rule = "a record has at most 24 hours, and only adds to a book that its editor could work on"
  var before = sample_state()
  before.books.put("long", rust_book(40))
  before.books.put("off", Book { ..rust_book(40), is_canceled: true })
  (editor_id, day, book_id, hours, is_allowed): (Str, Int, Str, DayHours, Bool) = each(
    ("ada", 1, "long", 20, true),
    ("ada", 1, "long", 21, false),
    ("ada", 1, "off", 1, false),
    ("ada", 0, "long", 1, false),
    ("ben", 1, "long", 1, false),
  )
  broken = broken_rule_from(before, editor_id, :editor, db => {
    add_record(edit db, editor_id, day, [(book_id, hours)])
    if (editor_id, day) == ("ada", 1) { adas_monday(edit db, 4) }
  })

  expect broken == if is_allowed { "" } else { rule }
}

test "a record leaves no book shorter unless it lowers that book's hours" {
  expect broken_rule("ada", :editor, db => {
    adas_monday(edit db, 4)
    db.shifts.remove((march(2), "ada", "book"))
  }) == "a record leaves no book shorter unless it lowers that book's hours"
}
