// Plays generated weeks through the real server's mutations. Every quote, refusal, warning and
// shortage has to be the one that model.tests works out.
import calls { Edit, Seen }
import time { Date }
import server/scenarios { TestClient, kill, move_clock, start }
import ./availability
import ./book { Request }
import ./bookings
import ./catalog
import ./days
import ./days { DayEntry }
import ./helpers/actions { add_booking, add_holiday, change_booking, remove_holiday }
import ./helpers/answers { sheet_on, short_by, would_leave }
import ./helpers/cast { invited, signed_in }
import ./helpers/samples { march, request }
import ./holidays { Holiday }
import ./main { play }
import ./model { Ask, Booking, Editor, Office, Subject, Work, in_order }
import ./people
import ./plans
import ./profile { Profile }
import ./quotes
import ./records { Line, Timesheet }

type Few = Int where 0 <= it <= 3
type SomeHours = Int where 1 <= it <= 9
type Who = ada | ben

// The delivery is `ahead` days after yesterday.
data Wish { subject: Subject, ahead: Few, length: Few, hours: SomeHours }

// A change to one thing about a book, which leaves the rest as it was.
type Revision =
  | subject(Subject)
  | hours(SomeHours)
  | freelance(Few)
  | later_delivery
  | earlier_deadline

// A book or a holiday is named by how far it is from the latest. A new holiday is `ahead` days
// after yesterday.
type Step =
  | book(Wish)
  | change(Few, Wish)
  | hire_an_hour(Few)
  | extend(Few, days: Few)
  | revise(Few, Revision)
  | cancel(Few)
  | set_profile(Who, only: Subject?, week: [Few; 7])
  | set_days(Who, ahead: Few, length: Few, hours: Few?)
  | leave_or_return(Who)
  | record(Who, days_ago: Few, books: List<(Few, Few)>)
  | add_holiday(ahead: Few)
  | remove_holiday(Few)
  | close_today
  | next_day
  | restart

// Each round begins with a booking, since the other steps need books to act on.
test "the server agrees with the model, whatever happens" (rounds: [(Wish, [Step; 3]); 7])
    with scenarios {
  set_time_limit(5m)
  play_steps(rounds.flat_map(((wish, steps)) => [Step.book(wish)] + steps))
}

// The steps above seldom lower the hours of a day that's both busy and closed.
test "the server agrees with the model once a busy day has closed" (
  morning: [Wish; 4],
  rounds: [(Who, Few, Step); 4],
) with scenarios {
  set_time_limit(5m)
  play_steps(
    morning.map(wish => Step.book(Wish { ..wish, ahead: 1, hours: wish.hours.ceil_div(3) }))
      + [Step.close_today]
      + rounds.flat_map(((who, hours, step)) => [step, Step.set_days(who, 0, 0, hours)])
  )
}

// Nor do they often change a usual week on such a day.
test "the server agrees with the model as usual weeks change on a closed day" (
  morning: [Wish; 4],
  rounds: [(Who, Subject?, [Few; 7], Step); 4],
) with scenarios {
  set_time_limit(5m)
  play_steps(
    morning.map(wish => Step.book(Wish { ..wish, ahead: 1, hours: wish.hours.ceil_div(3) }))
      + [Step.close_today]
      + rounds.flat_map(((who, only, week, step)) => [Step.set_profile(who, only, week), step])
  )
}

// Nor do they often record a day on which several books could have been worked.
test "the server agrees with the model once busy days are recorded" (
  first_day: [Wish; 4],
  rounds: [(Who, Bool, [(Few, Few); 2], Step); 6],
) with scenarios {
  set_time_limit(5m)
  play_steps(
    first_day.map(wish => Step.book(Wish { ..wish, ahead: 1, hours: wish.hours.ceil_div(2) }))
      + [Step.next_day]
      + rounds.flat_map(((who, is_yesterday, books, step)) => [
        Step.record(who, if is_yesterday { 1 } else { 2 }, books),
        step,
      ])
  )
}

// Nor do they often put a holiday on a busy day, and then remove it.
test "the server agrees with the model as holidays come and go on busy days" (
  morning: [Wish; 4],
  is_closed: Bool,
  rounds: [(Few, Step, Few?); 4],
) with scenarios {
  set_time_limit(5m)
  var steps =
    morning.map(wish => Step.book(Wish { ..wish, ahead: 1, hours: wish.hours.ceil_div(2) }))
  if is_closed { steps.push(:close_today) }
  for round in rounds {
    (ahead, step, removed) = round
    steps += [Step.add_holiday(ahead), step]
    if removed is some(back) { steps.push(:remove_holiday(back)) }
  }

  play_steps(steps)
}

// Nor do they often change a book that has ended short.
test "the server agrees with the model as books are changed after their deadlines" (
  first_day: [Wish; 4],
  worked: [(Who, Few, Few); 3],
  rounds: [(Few, Revision, Step); 5],
) with scenarios {
  set_time_limit(5m)
  play_steps(
    first_day.map(wish => Step.book(Wish { ..wish, ahead: 1, length: wish.length / 2 }))
      + [Step.next_day, Step.next_day]
      + worked.map(((who, days_ago, back)) => Step.record(who, 1 + days_ago / 2, [(back, 0)]))
      + rounds.flat_map(((back, revision, step)) => [Step.revise(back, revision), step])
  )
}

// A quick run generates only a few weeks, which may leave no two books short at once.
test "the server agrees with the model while several books are short" with scenarios {
  wish = Wish { subject: :rust, ahead: 1, length: 3, hours: 4 }
  play_steps([
    :book(wish),
    :book(wish),
    :book(wish),
    :next_day,
    :set_days(:ada, 0, 2, 1),
    :hire_an_hour(1),
    :book(Wish { ..wish, subject: :go }),
    :leave_or_return(:ada),
    :restart,
    :leave_or_return(:ada),
    :leave_or_return(:ben),
    :cancel(2),
    :change(1, Wish { ..wish, hours: 9 }),
    :set_days(:ada, 0, 0, none),
    :extend(2, days: 3),
  ])
}

test "the server agrees with the model when a record frees hours while a book is short"
    with scenarios {
  wish = Wish { subject: :rust, ahead: 1, length: 2, hours: 2 }
  play_steps([
    :book(Wish { ..wish, ahead: 2, length: 0, hours: 3 }),
    :book(Wish { ..wish, hours: 3 }),
    :book(wish),
    :set_days(:ada, 1, 0, 0),
    :extend(2, days: 1),
    :next_day,
    :record(:ada, 1, [(1, 1), (0, 2)]),
    :close_today,
    :record(:ada, 1, [(1, 3), (0, 3)]),
    :record(:ada, 1, [(1, 3), (0, 0)]),
    :restart,
    :next_day,
    :next_day,
    :record(:ada, 3, [(1, 0)]),
    :extend(1, days: 3),
  ])
}

type Scene { office: Office, admin: TestClient, editors: List<(TestClient, Text)> }

fn play_steps(steps: [Step]) {
  play(() => {
    var scene = Scene {
      office: Office { editors: [Editor {}, Editor {}] },
      admin: signed_in("admin"),
      editors: Who.all.map(who => invited(who.name, :editor)),
    }

    scene.set_profile(:ada, none, [3, 3, 2, 3, 3, 0, 1])
    scene.set_profile(:ben, :go, [2, 1, 2, 0, 2, 2, 0])
    for step in steps {
      scene.take_step(step)
      scene.read_back()
    }

    scene.cover_each_shortage()
  })
}

fn Scene.take_step(edit self, step: Step) {
  today = @office.today
  match step {
    :book(wish) => @book_whole(@office.books.size, wish.ask(today))
    :change(back, wish) => @book_whole(@position(back), wish.ask(today))
    :hire_an_hour(back) => {
      was = @office.books[@position(back)].ask
      _ = @try_to_book(@position(back), Ask { ..was, freelance: was.freelance + 1 })
    }
    :extend(back, more) => {
      was = @office.books[@position(back)].ask
      _ = @try_to_book(@position(back), Ask { ..was, last: was.last + more })
    }
    :revise(back, revision) => {
      was = @office.books[@position(back)].ask
      _ = @try_to_book(@position(back), revision.of(was))
    }
    :cancel(back) => @cancel(@position(back))
    :set_profile(who, only, week) => @set_profile(who, only, week)
    :set_days(who, ahead, length, hours) =>
      @set_days(who, today + ahead, today + ahead + length, hours)
    :leave_or_return(who) => @leave_or_return(who)
    :record(who, days_ago, books) => @record(who, today - days_ago, books)
    :add_holiday(ahead) => @add_holiday(today - 1 + ahead)
    :remove_holiday(back) => @remove_holiday(back)
    :close_today => {
      if not @office.is_closed { move_clock(1h) }
      @office.is_closed = true
    }
    :next_day => {
      move_clock(if @office.is_closed { 23h } else { 24h })
      @office.today += 1
      @office.is_closed = false
    }
    :restart => {
      kill()
      start([])
    }
  }
}

// ## Books

fn Wish.ask(self, today: Int) -> Ask {
  first = today - 1 + @ahead
  Ask { subject: @subject, first, last: max(today, first + @length), hours: @hours }
}

fn Revision.of(self, was: Ask) -> Ask {
  match self {
    :subject(subject) => Ask { ..was, subject }
    :hours(hours) => Ask { ..was, hours }
    :freelance(freelance) => Ask { ..was, freelance }
    :later_delivery => Ask { ..was, first: min(was.first + 1, was.last) }
    :earlier_deadline => Ask { ..was, last: max(was.first, was.last - 1) }
  }
}

fn Scene.position(self, back: Few) -> Int { max(0, @office.books.size - 1 - back) }

fn book_id(at: Int) -> Text { (at + 1).zero_pad(7) }

fn request_for(at: Int, ask: Ask) -> Request {
  Request {
    ..request("Book {at}", ask.subject.name, ask.hours, ask.first, ask.last),
    freelance_hours: ask.freelance,
  }
}

// If it's refused, this tries again with one freelance hour too few, and then with just enough.
fn Scene.book_whole(edit self, at: Int, ask: Ask) {
  shortage = @try_to_book(at, ask) else return
  _ = @try_to_book(at, Ask { ..ask, freelance: shortage - 1 })
  expect @try_to_book(at, Ask { ..ask, freelance: shortage }) is none
  expect @office.books[at].shortage() == 0
}

// However a book came to be short, a freelancer can make that up, and nothing else has to change.
fn Scene.cover_each_shortage(edit self) {
  for at, book in copy @office.books {
    missing = @office.books[at].shortage()
    if missing == 0 { continue }
    _ = @try_to_book(at, Ask { ..book.ask, freelance: book.ask.freelance + missing })
    expect @office.books[at].shortage() == 0
  }
}

// Adds or changes a book. If it doesn't fit, this returns its shortage.
fn Scene.try_to_book(edit self, at: Int, ask: Ask) -> Int? {
  var next = copy @office
  if at == next.books.size { next.books.push(Booking { ask }) }
  if next.objection(next.books[at], ask) is some(reason) {
    expect @send_booking(at, ask).contains(reason)
    return none
  }

  next.books[at].ask = ask
  due = next.due_shortages(changed: at)
  @check_quote(next, at, due[at])
  if due[at] > (@office.books.get(at)?.shortage() else 0) {
    more = if ask.freelance > 0 { " more" } else { "" }
    expect @send_booking(at, ask) == short_by("{due[at].with_noun("hour", "hours")}{more}")
    return due[at]
  }

  expect @send_booking(at, ask) == ""
  @move_on(next, due)
  none
}

fn Scene.send_booking(self, at: Int, ask: Ask) -> Text {
  was = @office.books.get(at) else return add_booking(@admin, request_for(at, ask))
  change_booking(@admin, book_id(at), request_for(at, was.ask), request_for(at, ask))
}

fn Scene.check_quote(self, next: Office, at: Int, shortage: Int) {
  ask = next.books[at].ask
  id: Text? = if at < @office.books.size { book_id(at) } else { none }
  quote = @admin.send(Server.quotes.quote(id, request_for(at, ask)))
  expect quote.tally.short == shortage
  if quote.fitting_deadline is some(date) {
    expect fits_by(next, at, day_of(date)) and not fits_by(next, at, day_of(date) - 1)
  } else {
    expect shortage == 0 or not fits_by(next, at, ask.last + 90)
  }
}

fn fits_by(take office: Office, at: Int, deadline: Int) -> Bool {
  office.books[at].ask.last = deadline
  office.due_shortages(changed: at)[at] == 0
}

fn Scene.cancel(edit self, at: Int) {
  var next = copy @office
  Booking { ask, is_canceled, .. } = copy next.books[at]
  call = Server.bookings.cancel(book_id(at), Seen.of(request_for(at, ask)))
  if is_canceled or ask.last < next.today {
    expect @admin.post_call(call).status() == if is_canceled { 403 } else { 400 }
    return
  }

  @admin.send(call)
  next.books[at].is_canceled = true
  @move_on(next, next.due_shortages())
}

// ## Editors

// Editors spell their specialties in capitals, and managers don't.
fn Scene.set_profile(edit self, who: Who, only: Subject?, week: [Few]) {
  var next = copy @office
  edit editor = next.editors[Int(who)]
  if editor.has_left { return }
  editor.subjects = Subject.all.filter(subject => only is none or only == subject)

  client = copy @editors[Int(who)].0
  change = Edit.of(client.send(Server.availability.my_profile()), Profile {
    specialties: editor.subjects.map(subject => subject.name.upper_ascii()),
    usual_week: week.map(hours => profile.DayHours(hours)),
  })

  next.set_week(Int(who), week.map(hours => Int(hours)))
  @change_hours(next, warning => {
    _ = client.send(Server.availability.save_profile(change, warning))
  })

  today = client.send(Server.days.my_month(none)).days[next.today - 1]
  expect today.entry.hours == next.editors[Int(who)].hours(next.today)
  expect today.is_set == next.editors[Int(who)].set_days.has(next.today)
}

// With no hours, the days go back to the usual week.
fn Scene.set_days(edit self, who: Who, first: Int, last: Int, hours: Few?) {
  var next = copy @office
  edit editor = next.editors[Int(who)]
  if editor.has_left { return }
  client = copy @editors[Int(who)].0
  count = hours else {
    editor.set_days.retain((day, _) => day < first or day > last)
    next.go_home_early(Int(who))
    return @change_hours(
      next,
      warning => client.send(Server.days.reset(march(first), march(last), warning)),
    )
  }

  change = Edit.of(DayEntry { hours: editor.hours(first) }, DayEntry { hours: count })
  for day in first..=last {
    if day == first or count == 0 or editor.repeats_on(day) { editor.set_days[day] = count }
  }

  next.go_home_early(Int(who))
  @change_hours(next, warning => {
    _ = client.send(Server.days.set(march(first), change, march(last), warning))
  })
}

// `books` has each book that's corrected, with its hours. The rest keep theirs.
fn Scene.record(edit self, who: Who, day: Int, books: [(Few, Few)]) {
  if @office.editors[Int(who)].has_left { return }
  var hours = @office.books.map(book => book.hours_on(Int(who), day)), lines = List<Line>()
  for book in books { hours[@position(book.0)] = book.1 }
  for at, count in hours { lines.push(Line { book_id: book_id(at), hours: count }) }

  client = copy @editors[Int(who)].0
  was = sheet_on(client, day)
  change = Edit.of(was, Timesheet { ..was, lines })
  if @office.record_objection(Int(who), day, hours) is some(reason) {
    expect client.send(Server.records.save(march(day), change)) fails e
      and e.message.contains(reason)
    return
  }

  var next = copy @office
  next.record(Int(who), day, hours)
  @change_hours(next, warning => {
    _ = client.send(Server.records.save(march(day), change, warning))
  })
}

// Ada leaves by being disabled, and Ben by being made a manager.
fn Scene.leave_or_return(edit self, who: Who) {
  var next = copy @office
  is_leaving = not next.editors[Int(who)].has_left
  next.editors[Int(who)].has_left = is_leaving

  (admin, id) = (copy @admin, copy @editors[Int(who)].1)
  @change_hours(next, warning => admin.send(match who {
    :ada => Server.people.set_disabled(id, is_leaving, warning)
    :ben => Server.people.set_role(id, if is_leaving { :manager } else { :editor }, warning)
  }))

  if not is_leaving { @editors[Int(who)].0 = signed_in(who.name) }
}

// `send` makes the change, and is given the warning to accept.
fn Scene.change_hours(edit self, next: Office, send: fn(Text?) fails calls.CallError) {
  due = next.due_shortages()
  var losses = List<Text>()
  for at, book in @office.books {
    if due[at] > book.shortage() {
      losses.push("“Book {at}” {due[at].with_noun("hour", "hours")} short")
    }
  }

  if losses.is_empty() {
    send(none)
  } else {
    warning = would_leave(losses.join(" and "))
    expect send(none) fails e and e.message == warning
    send(warning)
  }

  @move_on(next, due)
}

// ## Holidays

fn Scene.add_holiday(edit self, day: Int) {
  if @office.holiday_objection(day) is some(reason) {
    expect add_holiday(@admin, day).contains(reason)
    return
  }

  (admin, before) = (copy @admin, copy @office)
  @change_hours(
    Office { ..before, holidays: before.holidays + [day] },
    warning => admin.send(Server.holidays.add(march(day), "Snow", warning)),
  )
  for at, book in before.books {
    expect book.work.any(it => it.day == day) or @office.books[at].shortage() <= book.shortage()
  }
}

fn Scene.remove_holiday(edit self, back: Few) {
  day = @office.holidays.get(max(0, @office.holidays.size - 1 - back)) else return
  if day < @office.today {
    expect remove_holiday(@admin, day).contains("has passed")
    return
  }

  admin = copy @admin
  @change_hours(
    Office { ..@office, holidays: @office.holidays.filter(it => it != day) },
    _ => admin.send(Server.holidays.remove(Seen.of(Holiday { date: march(day), name: "Snow" }))),
  )
}

// ## What the server shows

fn day_of(date: Date) -> Int { date.day_number() - march(0).day_number() }

fn Scene.shown_work(self, at: Int) -> List<Work> {
  var work = List<Work>()
  for row in @admin.send(Server.catalog.details(book_id(at))).schedule {
    if row.hours > 0 { work.push(work_in(row)) }
  }

  in_order(work)
}

fn work_in(row: catalog.ScheduleRow) -> Work {
  who = Who.from_name(row.editor) else panic("there are no other editors")
  Work { editor: Int(who), day: day_of(row.day), hours: row.hours }
}

// A recorded day's plan is kept as it was.
fn Scene.check_records(self, at: Int) {
  (book, shown) = (@office.books[at], @admin.send(Server.catalog.details(book_id(at))))
  replaced = shown.schedule.filter(row => row.is_recorded and row.planned > 0)
  expect in_order(replaced.map(row => Work { ..work_in(row), hours: row.planned }))
    == in_order(book.replaced)

  unrecorded = book.work.filter(it => not @office.recorded.has((it.editor, it.day)))
  expect shown.unrecorded_hours
    == unrecorded.filter(it => it.day < @office.today).sum(it => it.hours)
  expect shown.book.tally.worked == book.hours_before(@office.today)
  expect shown.book.tally.short == book.shortage()
}

// Checks the plan that the server has just made for `next`, and gives it to the model.
fn Scene.move_on(edit self, take next: Office, due: [Int]) {
  first_open = next.first_open()
  for at, edit book in next.books {
    work = @shown_work(at)
    expect work.filter(it => it.day < first_open) == book.work.filter(it => it.day < first_open)
    book.work = work
  }

  next.check_work()
  next.check_editors(@office)
  expect next.books.map(book => book.shortage()) == due
  @office = next
}

// Neither a refusal, a restart nor passing time may change the plan.
fn Scene.read_back(self) {
  for at, book in @office.books {
    expect @shown_work(at) == book.work
    @check_records(at)
  }

  for shown in @admin.send(Server.plans.team_week(none)).editors {
    editor = Int(Who.from_name(shown.name) else panic("there are no other editors"))
    for workday in shown.days {
      day = day_of(workday.date)
      expect workday.planned == @office.planned(editor, day)
      unused = @office.hours(editor, day) - @office.planned(editor, day)
      expect workday.free == if day < @office.first_open() { 0 } else { unused }
    }
  }
}
