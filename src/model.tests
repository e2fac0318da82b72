// A slow, plain model of the office, written from NOTES.md. It imports none of the app, so that it
// shares none of its mistakes. model_scenes.tests holds the real server to it.
//
// A day is a number, and day 1 is a Monday. Editors and books go by their positions.

pub type Subject = rust | go

pub data Editor {
  subjects: List<Subject> = [],
  week: List<Int> = [0, 0, 0, 0, 0, 0, 0],
  set_days: Map<Int, Int> = Map(),
  has_left: Bool = false,
}

pub data Ask { subject: Subject, first: Int, last: Int, hours: Int, freelance: Int = 0 }
pub data Work { editor: Int, day: Int, hours: Int }

// The model says how many hours each book gets, but not which. So `work` is what the server showed
// last, which has to pass `check_work` and `check_editors`. A record overwrites that day's work,
// and what had been planned goes to `replaced`.
pub data Booking {
  ask: Ask,
  work: List<Work> = [],
  replaced: List<Work> = [],
  is_canceled: Bool = false,
}

// `is_closed` is whether it's 10:00 or later. `recorded` has each record's editor and day.
pub data Office {
  today: Int = 1,
  is_closed: Bool = false,
  editors: List<Editor>,
  books: List<Booking> = [],
  recorded: List<(Int, Int)> = [],
  holidays: List<Int> = [],
}

pub fn Office.first_open(self) -> Int {
  if @is_closed { @today + 1 } else { @today }
}

pub fn Editor.usual(self, day: Int) -> Int { @week[(day - 1) % 7] }

// Whether a run that gives hours goes on to this day.
pub fn Editor.repeats_on(self, day: Int) -> Bool {
  if @week.sum() == 0 { (day - 1) % 7 < 5 } else { @usual(day) > 0 }
}

pub fn Editor.hours(self, day: Int) -> Int {
  if @has_left { 0 } else { @set_days.get(day) else @usual(day) }
}

pub fn Office.hours(self, editor: Int, day: Int) -> Int {
  if @holidays.has(day) { 0 } else { @editors[editor].hours(day) }
}

pub fn Booking.hours_before(self, day: Int) -> Int {
  @work.filter(it => it.day < day).sum(it => it.hours)
}

fn Booking.needs(self, first_open: Int) -> Int {
  @ask.hours - @ask.freelance - @hours_before(first_open)
}

pub fn Booking.hours_on(self, editor: Int, day: Int) -> Int {
  @work.filter(it => it.editor == editor and it.day == day).sum(it => it.hours)
}

pub fn Booking.shortage(self) -> Int {
  if @is_canceled { 0 } else { @ask.hours - @ask.freelance - @work.sum(it => it.hours) }
}

pub fn Office.planned(self, editor: Int, day: Int) -> Int {
  @books
    .flat_map(book => book.work)
    .filter(it => it.editor == editor and it.day == day)
    .sum(it => it.hours)
}

fn Office.may_work(self, editor: Int, day: Int, book: Booking) -> Bool {
  not book.is_canceled
    and max(@first_open(), book.ask.first) <= day <= book.ask.last
    and @editors[editor].subjects.has(book.ask.subject)
}

pub fn Office.check_work(self) {
  for book in @books {
    for Work { editor, day, hours } in book.work.filter(it => it.day >= @first_open()) {
      expect hours > 0 and @may_work(editor, day, book)
      expect @planned(editor, day) <= @hours(editor, day)
    }
  }
}

// A book only gets a new editor once those who had it have no free hour for it.
pub fn Office.check_editors(self, before: Office) {
  for at, earlier in before.books {
    book = @books[at]
    had_it =
      (earlier.work + book.replaced + book.work.filter(it => it.day < @today)).map(it => it.editor)
    if book.work.all(it => had_it.has(it.editor)) { continue }
    for editor in had_it {
      for day in @today..=book.ask.last {
        if @may_work(editor, day, book) { expect @planned(editor, day) == @hours(editor, day) }
      }
    }
  }
}

// Why a book can't be changed to `ask`, whether or not that would fit.
pub fn Office.objection(self, book: Booking, ask: Ask) -> Str? {
  worked = book.hours_before(@first_open())
  if book.is_canceled { return "has been canceled" }
  if worked > 0 and ask.subject != book.ask.subject { return "specialty can't change" }
  if ask.last < @today and ask.last != book.ask.last { return "already passed" }
  if ask.freelance > ask.hours { return "freelancer can't have more" }
  if book.hours_before(min(@first_open(), ask.first)) > 0 { return "began before that delivery" }
  if ask.hours - ask.freelance < worked { return "already worked" }
  none
}

// If a closed day's work would no longer fit, that day is set to the hours that it had.
pub fn Office.set_week(edit self, editor: Int, week: List<Int>) {
  (today, had) = (@today, @editors[editor].hours(@today))
  @editors[editor].week = week
  if @is_closed and @planned(editor, today) > @editors[editor].hours(today) {
    @editors[editor].set_days[today] = had
  }
}

// All that may happen to a closed day: what no longer fits the hours from its own form comes off,
// an hour at a time, latest booking first.
pub fn Office.go_home_early(edit self, editor: Int) {
  if not @is_closed { return }
  today = @today
  for at in reverse 0..@books.size {
    row = @books[at].work.find_where(it => it.editor == editor and it.day == today) else continue
    while @books[at].work[row].hours > 0
        and @planned(editor, today) > @editors[editor].hours(today) {
      @books[at].work[row].hours -= 1
    }

    @books[at].work.retain(it => it.hours > 0)
  }
}

// Why a day can't be made a holiday.
pub fn Office.holiday_objection(self, day: Int) -> Str? {
  if day < @today { return "already passed" }
  if @holidays.has(day) { return "already a holiday" }
  has_work = @books.any(book => book.work.any(it => it.day == day))
  if day == @today and @is_closed and has_work { "closed at 10:00" } else { none }
}

// Why a record is refused. `hours` has a figure for each book.
pub fn Office.record_objection(self, editor: Int, day: Int, hours: [Int]) -> Text? {
  if day >= @today { return "once it has ended" }
  if day < @today - 14 { return "last 14 days" }
  if hours.sum() > 24 { return "at most 24" }
  for at, book in @books {
    may_rise = not book.is_canceled
      and book.ask.first <= day <= book.ask.last
      and @editors[editor].subjects.has(book.ask.subject)
    if hours[at] > book.hours_on(editor, day) and not may_rise {
      return "“Book {at}” can't be given more hours"
    }
  }

  for at, book in @books {
    elsewhere = book.hours_before(@first_open()) - book.hours_on(editor, day)
    room = book.ask.hours - book.ask.freelance - elsewhere
    if hours[at] > room {
      return "“Book {at}” has room for only {room.with_noun("hour", "hours")} on that day."
    }
  }

  none
}

pub fn Office.record(edit self, editor: Int, day: Int, hours: [Int]) {
  is_first = not @recorded.has((editor, day))
  if is_first { @recorded.push((editor, day)) }
  for at, edit book in @books {
    if is_first {
      book.replaced += book.work.filter(it => it.editor == editor and it.day == day)
    }

    book.work.retain(it => it.editor != editor or it.day != day)
    if hours[at] > 0 { book.work.push(Work { editor, day, hours: hours[at] }) }
    book.work = in_order(book.work)
  }
}

pub fn in_order(work: [Work]) -> List<Work> { work.sorted_by(it => (it.day, it.editor)) }

// How short each book has to be once the office has been planned again. Each keeps what it can of
// its work. Then each in turn gets all that it can without taking from another, `changed` first.
pub fn Office.due_shortages(self, changed: Int? = none) -> List<Int> {
  var held = @kept_hours(), shortages = List.filled(@books.size, 0)
  for at in List.filled_by(@books.size, i => Int(i)).sorted_by(i => changed != i) {
    book = @books[at]
    if book.is_canceled { continue }
    held[at] = book.needs(@first_open())
    shortages[at] = @unplaceable(held)
    held[at] -= shortages[at]
  }

  shortages
}

// If a day has become too short, the earliest bookings keep their hours. None keeps more than it
// still needs.
fn Office.kept_hours(self) -> List<Int> {
  var left = Map<(Int, Int), Int>(), kept = List.filled(@books.size, 0)
  for at, book in @books {
    for Work { editor, day, hours } in book.work {
      if not @may_work(editor, day, book) { continue }
      free = left.get((editor, day)) else @hours(editor, day)
      kept[at] += min(hours, free)
      left[(editor, day)] = free - min(hours, free)
    }

    kept[at] = min(kept[at], book.needs(@first_open()))
  }

  kept
}

// By Hall's theorem, the hours that no allocation can place are the most by which any set of books
// wants more than it could use. This tries every set, and uses no flow.
fn Office.unplaceable(self, wanted: [Int]) -> Int {
  wanting = List.filled_by(wanted.size, i => i).filter(i => wanted[i] > 0)
  last = @books.map(book => book.ask.last).max() else @today
  var sets: List<List<Int>> = [[]], worst = 0
  for at in wanting { sets += sets.map(set => set + [Int(at)]) }

  for set in sets {
    var usable = 0
    for editor in 0..@editors.size {
      for day in @today..=last {
        if set.any(at => @may_work(editor, day, @books[at])) { usable += @hours(editor, day) }
      }
    }

    worst = max(worst, set.sum(at => wanted[at]) - usable)
  }

  worst
}

test "the model moves work to make room, and takes none from another book" {
  office = Office {
    editors: [
      Editor { subjects: [:rust, :go], week: List.filled(7, 6) },
      Editor { subjects: [:go], week: List.filled(7, 4) },
    ],
    books: [
      Booking {
        ask: Ask { subject: :go, first: 1, last: 2, hours: 10 },
        work: [Work { editor: 0, day: 1, hours: 6 }, Work { editor: 0, day: 2, hours: 4 }],
      },
      Booking { ask: Ask { subject: :rust, first: 1, last: 2, hours: 15 } },
    ],
  }

  expect office.due_shortages(changed: 1) == [0, 5]
}
