// The rules that every change to the State has to keep. state_rules.tests breaks each one.
part of state

pub State is saved_state.Stored {
  keeps_members = true
  keeps_jobs = true
  staff_role = Role.admin.rank()  // The lowest rank for an export that takes `Staff`.

  // This runs after every change, whichever mutation, job or sign-up made it. If a rule is broken,
  // nothing is saved.
  fn rules(before: State, after: State, edit tx: saved_state.Tx) {
    changed = Changed.between(before, after)
    guard_what_admins_do(before, after, changed, edit tx)
    guard_what_editors_do(before, after, changed, edit tx)
    guard_what_managers_do(before, after, changed, edit tx)

    // One `proved require` has to stay in this function. Only then are its guards' lines passed on
    // for each mutation to prove.
    none_removed = after.books.all_changes(before.books, (_, _, saved) => saved is not none)
    kept_none_removed = tx.keeps_rule("a book is never removed", none_removed)
    proved require kept_none_removed

    if changed.books { guard_books(before, after, edit tx) }
    if changed.holidays { guard_holidays(before, after, edit tx) }
    if changed.records { guard_records(before, after, edit tx) }
    if changed.affects_plan() {
      guard_plan(before, after, changed, edit tx)
      if before.calendar.is_closed(tx.now) { guard_closed_day(before, after, changed, edit tx) }
    }

    if changed.affects_plan() or changed.calendar {
      guard_calendar(before.calendar, after.calendar, edit tx)
    }
  }
}

// ## What has changed

// Some rules read the whole plan, so they're only asked of a change that could break them.
data Changed {
  calendar: Bool,
  holidays: Bool,
  roster: Bool,
  profiles: Bool,
  day_hours: Bool,
  books: Bool,
  shifts: Bool,
  records: Bool,
}

fn Changed.between(before: State, after: State) -> Changed {
  // A new table won't compile until it's listed here. Names and notes never affect the plan.
  State {
    names: _,
    calendar,
    holidays,
    roster,
    editors,
    day_hours,
    notes: _,
    books,
    shifts,
    recorded_days,
    recorded_shifts,
  } = after

  Changed {
    calendar: calendar != before.calendar,
    holidays: differs(holidays, before.holidays),
    roster: differs(roster, before.roster),
    profiles: differs(editors, before.editors),
    day_hours: differs(day_hours, before.day_hours),
    books: differs(books, before.books),
    shifts: differs(shifts, before.shifts),
    records: differs(recorded_days, before.recorded_days)
      or differs(recorded_shifts, before.recorded_shifts),
  }
}

fn differs<K: store.SavedKey, V: Copy + Owned + Equal, In: store.Place<V>, By: store.Indexes<K, V>>(
  after: store.Table<K, V, In, By>,
  before: store.Table<K, V, In, By>,
) -> Bool {
  not after.all_changes(before, (_, _, _) => false)
}

fn Changed.availability(self) -> Bool { @profiles or @day_hours }

// The editors may have less time than they had, or have worked less than was planned.
fn Changed.may_cost_hours(self) -> Bool { @roster or @holidays or @availability() or @records }

fn Changed.affects_plan(self) -> Bool { @may_cost_hours() or @books or @shifts }

// ## Who may do what

fn is_admin(tx: saved_state.Tx) -> Bool { tx.role >= Role.admin.rank() }

fn guard_what_admins_do(before: State, after: State, changed: Changed, edit tx: saved_state.Tx) {
  only_own_name = after.names.all_changes(before.names, (id, _, _) => id == tx.user_id)
  tx.guard_rule("only an admin can set someone else's name", only_own_name or is_admin(tx))

  tx.guard_rule(
    "only an admin can change the roster or the time zone",
    is_admin(tx) or (not changed.roster and after.calendar.zone == before.calendar.zone),
  )

  kept_admins_only =
    tx.keeps_rule("only an admin can add or remove a holiday", is_admin(tx) or not changed.holidays)
  proved require kept_admins_only
}

fn guard_what_editors_do(before: State, after: State, changed: Changed, edit tx: saved_state.Tx) {
  only_own_hours = after.editors.all_changes(before.editors, (id, _, _) => id == tx.user_id)
    and after.day_hours.all_changes(before.day_hours, (key, _, _) => key.0 == tx.user_id)
    and after.notes.all_changes(before.notes, (key, _, _) => key.0 == tx.user_id)
  kept_own_hours = tx.keeps_rule("only an editor can change their own availability", only_own_hours)
  proved require kept_own_hours

  is_editor = tx.role == Role.editor.rank()
  kept_editors_only =
    tx.keeps_rule("only editors enter hours", is_editor or not changed.availability())
  proved require kept_editors_only

  only_own_records = is_editor
    and after.recorded_days.all_changes(before.recorded_days, (key, _, _) => key.1 == tx.user_id)
    and after.recorded_shifts.all_changes(
      before.recorded_shifts,
      (key, _, _) => key.1 == tx.user_id,
    )
  kept_own_records = tx.keeps_rule(
    "only an editor can record their own hours",
    only_own_records or not changed.records,
  )
  proved require kept_own_records
}

fn guard_what_managers_do(before: State, after: State, changed: Changed, edit tx: saved_state.Tx) {
  only_own_books = after.books.all_old_rows(
    before.books,
    saved => is_admin(tx) or saved.manager_id == tx.user_id,
  ) and after.books.all_new_values(before.books, saved => saved.manager_id, id => id == tx.user_id)
  kept_own_books =
    tx.keeps_rule("only its manager or an admin can change a booking", only_own_books)
  proved require kept_own_books

  may_book = is_admin(tx) or tx.role == Role.manager.rank()
  kept_managers_only = tx.keeps_rule("only managers and admins book", may_book or not changed.books)
  proved require kept_managers_only
}

// ## What nobody may do

fn guard_books(before: State, after: State, edit tx: saved_state.Tx) {
  stays_canceled = after.books.all_old_rows(before.books, saved => not saved.is_canceled)
  kept_canceled = tx.keeps_rule("a canceled booking never changes", stays_canceled)
  proved require kept_canceled

  today = after.calendar.today(tx.now)
  is_in_time = after.books.all_changes(before.books, (_, was, saved) => {
    changed = saved else return true
    today <= changed.request.deadline
      or (was?.request.deadline == changed.request.deadline and not changed.is_canceled)
  })

  kept_in_time = tx.keeps_rule(
    "no booking is given a deadline that has passed, or canceled after it",
    is_in_time,
  )
  proved require kept_in_time
}

fn guard_holidays(before: State, after: State, edit tx: saved_state.Tx) {
  today = before.calendar.today(tx.now)
  none_passed = after.holidays.all_changes(before.holidays, (day, _, _) => today <= day)
  kept_past = tx.keeps_rule("no holiday is added or removed once its day has passed", none_passed)
  proved require kept_past

  are_free = after.holidays.all_changes(
    before.holidays,
    (day, _, name) => name is none or not after.has_plan_for(day),
  )
  kept_free = tx.keeps_rule("no book is promised hours on a holiday", are_free)
  proved require kept_free

  tx.guard_rule(
    "a holiday leaves no book shorter unless it had hours on that day",
    promises.only_displaced_books_are_shorter(before, after, today),
  )
}

fn guard_records(before: State, after: State, edit tx: saved_state.Tx) {
  (today, first_open) = (before.calendar.today(tx.now), before.calendar.first_open(tx.now))
  (days, shifts) = (after.recorded_days, after.recorded_shifts)

  // A stale form is known by this count. It also brings each changed day before the rules below.
  is_counted = days.all_changes(
    before.recorded_days,
    (_, was, count) => (was else 0) < (count else 0),
  )
    and shifts.all_changes(
      before.recorded_shifts,
      (key, _, _) => days.get((key.0, key.1)) != before.recorded_days.get((key.0, key.1)),
    )
  kept_count =
    tx.keeps_rule("a record is never removed, and each correction is counted", is_counted)
  proved require kept_count

  is_recent = days.all_changes(
    before.recorded_days,
    (key, _, _) => 1 <= today.day_number() - key.0.day_number() <= max_days_back,
  )
  kept_recent = tx.keeps_rule("only the 14 days before today can be recorded", is_recent)
  proved require kept_recent

  only_open_days = after.shifts.all_changes(before.shifts, (key, _, _) => first_open <= key.0)
  kept_plan = tx.keeps_rule("a record never changes a closed or ended day's plan", only_open_days)
  proved require kept_plan

  has_room = shifts.all_changes(
    before.recorded_shifts,
    (key, _, hours) => hours is none or promises.is_within_its_hours(after, key.2, first_open),
  )
  kept_room = tx.keeps_rule("a record never takes a book over its hours", has_room)
  proved require kept_room

  tx.guard_rule(
    "a record has at most 24 hours, and only adds to a book that its editor could work on",
    days.all_changes(
      before.recorded_days,
      (key, _, _) => promises.could_be_worked(before, after, key.1, key.0),
    ),
  )
  tx.guard_rule(
    "a record leaves no book shorter unless it lowers that book's hours",
    promises.only_lowered_books_are_shorter(before, after, today),
  )
}

fn guard_plan(before: State, after: State, changed: Changed, edit tx: saved_state.Tx) {
  (today, first_open) = (after.calendar.today(tx.now), before.calendar.first_open(tx.now))
  past_is_fixed = after.shifts.all_changes(before.shifts, (key, _, _) => key.0 >= today)
  kept_past = tx.keeps_rule("the plan for a day that has ended never changes", past_is_fixed)
  proved require kept_past

  // `guard_holidays` has the other half. Neither rests on how anyone's hours are worked out.
  none_on_holidays = after.shifts.all_changes(
    before.shifts,
    (key, was, hours) => (hours else 0) <= (was else 0) or not after.holidays.has(key.0),
  )
  kept_holidays = tx.keeps_rule("no book is promised hours on a holiday", none_on_holidays)
  proved require kept_holidays

  // This is why two managers never get the same hours.
  none_overbooked = promises.nobody_is_overbooked(after, first_open)
  kept_hours = tx.keeps_rule("nobody is planned for more hours than they have", none_overbooked)
  proved require kept_hours

  tx.guard_rule(
    "a book's editors have its specialty",
    promises.editors_are_qualified(after, first_open),
  )
  tx.guard_rule(
    "a book keeps to its dates and hours",
    promises.books_keep_to_their_requests(before, after, today, first_open),
  )
  if not changed.may_cost_hours() {
    tx.guard_rule(
      "no booking leaves a book short",
      promises.no_book_is_shorter(before, after, today),
    )
  }
}

// Today's work fitted its editors' hours when it closed. It never grows, and only the caller's own
// hours can change, so theirs are the only ones to look at.
fn guard_closed_day(before: State, after: State, changed: Changed, edit tx: saved_state.Tx) {
  today = before.calendar.today(tx.now)
  only_shrinks = after.shifts.all_changes(
    before.shifts,
    (key, was, left) => key.0 != today or (was is some(hours) and (left else 0) <= hours),
  )
  kept_closed = tx.keeps_rule("a closed day gains no work", only_shrinks)
  proved require kept_closed

  unused =
    office.hours_entered(after, tx.user_id, today) - promises.hours_given(after, tx.user_id, today)
  kept_hours = tx.keeps_rule(
    "nobody is planned for more hours than they have",
    unused >= 0 or not changed.availability(),
  )
  proved require kept_hours

  only_excess = after.shifts.all_changes(
    before.shifts,
    (key, _, _) => key.0 != today or (key.1 == tx.user_id and unused == 0),
  )
  kept_work = tx.keeps_rule("a closed day loses only what no longer fits its editor", only_excess)
  proved require kept_work

  same_today = after.shifts.all_changes(before.shifts, (key, _, _) => key.0 != today)
  kept_today =
    tx.keeps_rule("a usual week takes no work off a closed day", same_today or not changed.profiles)
  proved require kept_today
}

fn guard_calendar(before: Calendar, after: Calendar, edit tx: saved_state.Tx) {
  today = before.today(tx.now)
  kept_day = tx.keeps_rule("the office's day never goes back", today <= after.today(tx.now))
  proved require kept_day

  stays_closed = before.first_open(tx.now) <= after.first_open(tx.now)
  kept_closed = tx.keeps_rule("a closed day never reopens", stays_closed)
  proved require kept_closed

  // Once they're saved, neither can go back later either, whatever the clock does.
  is_advanced = after.reached == today and after.had_closed == before.is_closed(tx.now)
  kept_advanced = tx.keeps_rule("a new plan or zone advances the calendar", is_advanced)
  proved require kept_advanced
}
