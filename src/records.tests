// Ada has Rust, and 6 hours from Monday to Friday. Things happen at 09:00 unless a time is given.
import calls { Seen }
import tasks
import server/scenarios
import server/scenarios { TestClient, kill, start }
import ./book { Request }
import ./bookings
import ./days
import ./helpers/actions {
  booked, change_booking, record, record_from, set_hours, set_profile, wait_until,
}
import ./helpers/answers { schedule, sheet_on, standing, would_leave }
import ./helpers/cast { editor, id_of, manager, signed_in }
import ./helpers/samples { march, request, weekdays }
import ./main { play }
import ./people
import ./quotes

with scenarios

fn no_more(title: Str, reason: Str) -> Text {
  "“{title}” can't be given more hours, since {reason}."
}

fn room_for(hours: Str) -> Text {
  "“A” has room for only {hours} on that day. Its manager can book more."
}

test "hours that weren't worked are planned on the first open day" {
  play(() => {
    (ada, mia, is_closed) = (editor("ada", ["Rust"], 6), manager("mia"), each(false, true))
    a = booked(mia, request("A", "Rust", 18, 1, 5))
    wait_until(4, if is_closed { 10h } else { 9h })
    expect standing(mia, a) == "Done: 18 worked, 0 planned, 0 short"
    expect record(ada, 1, [(a, 6)]) == "" and record(ada, 2, [(a, 2)]) == ""
    expect standing(mia, a) == "In progress: 14 worked, 4 planned, 0 short"
    expect ada.send(Server.plans.my_week(none)).days.map(day => day.planned)
      == if is_closed { [6, 2, 6, 0, 4, 0, 0] } else { [6, 2, 6, 4, 0, 0, 0] }
  })
}

test "once a book's days are recorded as 0, its delivery can move past them" {
  play(() => {
    (ada, mia, was) = (editor("ada", ["Rust"], 6), manager("mia"), request("A", "Rust", 12, 1, 5))
    (a, later) = (booked(mia, was), Request { ..was, delivery: march(4) })
    wait_until(3, 9h)
    for day in 1..=2 {
      expect change_booking(mia, a, was, later)
        == "Work on this book began before that delivery day."
      expect record(ada, day, [(a, 0)]) == ""
    }

    expect change_booking(mia, a, was, later) == ""
    expect standing(mia, a) == "Awaiting delivery: 0 worked, 12 planned, 0 short"
    expect schedule(mia, a) == ["ada 0 h on 1", "ada 0 h on 2", "ada 6 h on 4", "ada 6 h on 5"]
    expect record(ada, 1, [(a, 1)]) == no_more("A", "that day is before its delivery")
  })
}

test "once all of a book's days are recorded as 0, its specialty can change" {
  play(() => {
    (ada, mia, was) = (editor("ada", ["Rust"], 6), manager("mia"), request("A", "Rust", 12, 1, 5))
    (a, in_go) = (booked(mia, was), Request { ..was, specialty: "Go" })
    _ = editor("ben", ["Go"], 6)
    wait_until(3, 9h)
    for day in 1..=2 {
      expect change_booking(mia, a, was, in_go) == "The specialty can't change once work has begun."
      expect record(ada, day, []) == ""
    }

    expect change_booking(mia, a, was, in_go) == ""
    expect record(ada, 1, [(a, 1)]) == no_more("A", "you don't have its specialty")
  })
}

test "hours that weren't worked move other work, but take none from another book" {
  play(() => {
    (ada, mia, b_deadline) = (editor("ada", ["Rust"], 6), manager("mia"), each(3, 4))
    a = booked(mia, request("A", "Rust", 12, 1, 3))
    b = booked(mia, request("B", "Rust", 4, 3, b_deadline))
    wait_until(2, 9h)
    if b_deadline == 3 {
      told = would_leave("“A” 3 hours short")
      expect record(ada, 1, [(a, 1)]) == told and sheet_on(ada, 1).times_recorded == 0
      expect record(ada, 1, [(a, 1)], would_leave("“A” 2 hours short")) == told
      expect standing(mia, a) == "In progress: 6 worked, 6 planned, 0 short"
      expect record(ada, 1, [(a, 1)], told) == ""
      expect schedule(mia, a) == ["ada 1 h on 1", "ada 6 h on 2", "ada 2 h on 3"]
      expect standing(mia, a) == "Short: 1 worked, 8 planned, 3 short"
    } else {
      expect record(ada, 1, [(a, 1)]) == ""
      expect standing(mia, a) == "In progress: 1 worked, 11 planned, 0 short"
    }

    expect standing(mia, b) == "Awaiting delivery: 0 worked, 4 planned, 0 short"
  })
}

test "extra hours come off a book's last days, and leave the entered hours alone" {
  play(() => {
    (ada, mia, was) = (editor("ada", ["Rust"], 6), manager("mia"), request("A", "Rust", 16, 1, 3))
    (a, quote) = (booked(mia, was), Server.quotes.quote(none, request("B", "Rust", 6, 3, 3)))
    wait_until(2, 9h)
    expect mia.send(quote).tally.short == 4
    expect record(ada, 1, [(a, 9)]) == ""
    expect schedule(mia, a) == ["ada 9 h on 1", "ada 6 h on 2", "ada 1 h on 3"]
    expect mia.send(quote).tally.short == 1
    expect change_booking(mia, a, was, Request { ..was, hours: 8 })
      == "Our editors have already worked 9 hours on this book."

    monday = ada.send(Server.days.my_month(none)).days[0]
    expect monday.planned == 9 and monday.entry.hours == 6 and not monday.is_set
  })
}

test "extra hours reduce a book's shortage first, and what they free goes to a short book" {
  play(() => {
    (ada, mia) = (editor("ada", ["Rust"], 6), manager("mia"))
    (a, b) =
      (booked(mia, request("A", "Rust", 12, 1, 2)), booked(mia, request("B", "Rust", 6, 1, 3)))
    wait_until(2, 9h)
    expect set_hours(ada, 3, 0, would_leave("“B” 6 hours short")) == ""
    expect record(ada, 1, [(a, 4)], would_leave("“A” 2 hours short")) == ""
    expect record(ada, 1, [(a, 5)]) == ""
      and standing(mia, a) == "Short: 5 worked, 6 planned, 1 short"
    expect record(ada, 1, [(a, 8)]) == ""
    expect standing(mia, a) == "In progress: 8 worked, 4 planned, 0 short"
    expect standing(mia, b) == "Short: 0 worked, 2 planned, 4 short"
  })
}

test "the hours that a swap frees go to the earliest short booking, ahead of the lowered book" {
  play(() => {
    (ada, mia) = (editor("ada", ["Rust"], 6), manager("mia"))
    early = booked(mia, request("Early", "Rust", 6, 3, 3))
    (a, b) =
      (booked(mia, request("A", "Rust", 6, 1, 2)), booked(mia, request("B", "Rust", 6, 1, 2)))
    wait_until(2, 9h)
    expect set_hours(ada, 3, 0, would_leave("“Early” 6 hours short")) == ""
    was = request("Early", "Rust", 6, 3, 3)
    expect change_booking(mia, early, was, Request { ..was, delivery: march(2) }) == ""

    told = would_leave("“A” 6 hours short")
    expect record(ada, 1, [(b, 6)]) == told and record(ada, 1, [(b, 6)], told) == ""
    expect schedule(mia, early) == ["ada 6 h on 2"]
  })
}

test "a book has no room for the hours on a closed today" {
  play(() => {
    (ada, mia, is_closed) = (editor("ada", ["Rust"], 6), manager("mia"), each(false, true))
    a = booked(mia, request("A", "Rust", 12, 1, 2))
    wait_until(2, if is_closed { 11h } else { 9h })
    expect record(ada, 1, [(a, 8)]) == if is_closed { room_for("6 hours") } else { "" }
    expect schedule(mia, a)
      == if is_closed { ["ada 6 h on 1", "ada 6 h on 2"] } else { ["ada 8 h on 1", "ada 4 h on 2"] }
  })
}

test "a book has no room for a freelancer's hours, or another editor's on the same day" {
  play(() => {
    (ada, mia) = (editor("ada", ["Rust"], 6), manager("mia"))
    a = booked(mia, Request { ..request("A", "Rust", 9, 1, 2), freelance_hours: 2 })
    ben = editor("ben", ["Rust"], 0)
    wait_until(2, 9h)
    expect record(ben, 1, [(a, 2)]) == room_for("1 hour") and record(ben, 1, [(a, 1)]) == ""
    expect record(ada, 1, [(a, 7)]) == room_for("6 hours")
  })
}

test "a record that swaps books is saved whole or not at all" {
  play(() => {
    (ada, mia) = (editor("ada", ["Rust"], 6), manager("mia"))
    (a, b) =
      (booked(mia, request("A", "Rust", 6, 1, 2)), booked(mia, request("B", "Rust", 6, 1, 2)))
    c = booked(mia, request("C", "Rust", 2, 2, 3))
    wait_until(2, 9h)
    expect record(ada, 1, [(a, 0), (b, 5), (c, 1)])
      == no_more("C", "that day is before its delivery")
    expect [a, b, c].map(id => schedule(mia, id).join(", "))
      == ["ada 6 h on 1", "ada 6 h on 2", "ada 2 h on 3"]

    expect record(ada, 1, [(a, 0), (b, 6)]) == ""
    expect standing(mia, b) == "Done: 6 worked, 0 planned, 0 short"
    expect schedule(mia, a) == ["ada 0 h on 1", "ada 6 h on 2"]
    for monday in [
      ada.send(Server.plans.my_week(none)).days[0],
      mia.send(Server.plans.team_week(none)).editors[0].days[0],
    ] {
      expect monday.tasks.map(task => "{task.hours} h {task.title}") == ["6 h B"]
    }
  })
}

test "a book whose deadline has passed ends short, until the deadline is moved" {
  play(() => {
    (ada, mia, was) = (editor("ada", ["Rust"], 6), manager("mia"), request("A", "Rust", 6, 1, 1))
    (a, told) = (booked(mia, was), would_leave("“A” 4 hours short"))
    wait_until(3, 9h)
    expect record(ada, 1, [(a, 2)]) == told and record(ada, 1, [(a, 2)], told) == ""
    expect standing(mia, a) == "Ended short: 2 worked, 0 planned, 4 short"
    expect record(ada, 2, [(a, 1)]) == no_more("A", "that day is after its deadline")
    expect change_booking(mia, a, was, Request { ..was, deadline: march(4) }) == ""
    expect schedule(mia, a) == ["ada 2 h on 1", "ada 4 h on 3"]
  })
}

test "only its editor records a day, for 14 days, and a canceled book can only be lowered" {
  play(() => {
    (ada, mia, was) = (editor("ada", ["Rust"], 6), manager("mia"), request("A", "Rust", 40, 1, 12))
    a = booked(mia, was)
    wait_until(2, 9h)
    mia.send(Server.bookings.cancel(a, Seen.of(was)))
    for day in 2..=3 {
      expect record(ada, day, []) == "A day can only be recorded once it has ended."
    }

    for other in [mia, signed_in("admin")] {
      expect record_from(other, 1, sheet_on(ada, 1), [(a, 4)])
        == "Only editors have hours of their own."
    }

    expect standing(mia, a) == "Canceled: 6 worked, 0 planned, 0 short"
    wait_until(15, 9h)
    (ada_later, mia_later) = (signed_in("ada"), signed_in("mia"))
    expect record(ada_later, 1, [(a, 4)]) == ""
    expect standing(mia_later, a) == "Canceled: 4 worked, 0 planned, 0 short"
    expect record(ada_later, 1, [(a, 5)]) == no_more("A", "its booking is canceled")
    last_seen = sheet_on(ada_later, 1)
    wait_until(16, 9h)
    expect record_from(ada_later, 1, last_seen, [(a, 3)])
      == "Only the last 14 days can be recorded."
    kill()
    start([])
    expect standing(mia_later, a) == "Canceled: 4 worked, 0 planned, 0 short"
  })
}

test "a day with no plan can be recorded, with up to 24 hours and each book once" {
  play(() => {
    (ada, mia) = (editor("ada", ["Rust"], 6), manager("mia"))
    (a, b) =
      (booked(mia, request("A", "Rust", 30, 0, 19)), booked(mia, request("B", "Rust", 30, 0, 19)))
    expect ada.send(Server.records.my_days()).map(it => it.date) == march(-13).through(march(0))
    expect record(ada, 0, [(a, 20), (b, 5)]) == "A day has at most 24 hours."
    expect record(ada, 0, [(a, 1), (a, 2)]) == "Give each book's hours only once."
    expect record(ada, 0, [("0000003", 0)]) == "There's no such book."
    expect record(ada, 0, [(b, 4), (a, 20)]) == ""
    expect standing(mia, a) == "In progress: 20 worked, 10 planned, 0 short"
  })
}

test "an editor who has dropped a specialty can lower its hours, and the record outlasts them" {
  play(() => {
    (ada, admin) = (editor("ada", ["Rust"], 6), signed_in("admin"))
    a = booked(admin, request("A", "Rust", 6, 1, 5))
    _ = editor("ben", ["Rust"], 6)
    wait_until(2, 9h)
    expect set_profile(ada, weekdays(["Go"], 6)) == ""
    expect record(ada, 1, [(a, 6)]) == "" and record(ada, 1, [(a, 4)]) == ""
    admin.send(Server.people.set_disabled(id_of(admin, "ada"), true))
    expect schedule(admin, a) == ["ada 4 h on 1", "ben 2 h on 2"]
  })
}

test "a stale form replaces no newer record, even one with the same hours" {
  play(() => {
    (ada, mia) = (editor("ada", ["Rust"], 6), manager("mia"))
    a = booked(mia, request("A", "Rust", 12, 1, 5))
    wait_until(2, 9h)
    (stale, newer) = (sheet_on(ada, 1), each(DayHours(2), 6))
    expect record(ada, 1, [(a, newer)]) == ""
    expect record_from(ada, 1, stale, [(a, each(3, 6))]).contains("changed")
    expect sheet_on(ada, 1).lines == [Line { book_id: a, hours: newer }]
  })
}

test "when editors and a manager race for a book's last hours, only one of them gets those" {
  play(() => {
    (ada, mia, was) = (editor("ada", ["Rust"], 6), manager("mia"), request("A", "Rust", 10, 1, 5))
    (a, ben) = (booked(mia, was), editor("ben", ["Rust"], 0))
    wait_until(2, 9h)
    (adas, bens) = (sheet_on(ada, 1), sheet_on(ben, 1))
    simulate(only: [], () => {
      replies = tasks.map_index(4, i => match i {
        0 | 1 => record_from(ada, 1, adas, [(a, 9 + i)])
        2 => record_from(ben, 1, bens, [(a, 4)])
        else => change_booking(mia, a, was, Request { ..was, hours: 6 })
      })

      winner = replies.find("") else panic("the first to arrive is saved")
      expect replies.count(reply => reply == "") == 1
      expect standing(mia, a)
        == [
          "In progress: 9 worked, 1 planned, 0 short",
          "Done: 10 worked, 0 planned, 0 short",
          "Done: 10 worked, 0 planned, 0 short",
          "Done: 6 worked, 0 planned, 0 short",
        ][winner]
    })
  })
}

test "a record is saved once and whole, even if the server crashes or its disk fails" {
  play(() => {
    (ada, mia) = (editor("ada", ["Rust"], 6), manager("mia"))
    (a, b) =
      (booked(mia, request("A", "Rust", 6, 1, 5)), booked(mia, request("B", "Rust", 6, 1, 5)))
    wait_until(2, 9h)
    (was, lines) =
      (sheet_on(ada, 1), [Line { book_id: a, hours: 1 }, Line { book_id: b, hours: 4 }])
    same_call = ada.with_header("idempotency-key", "monday")
    swap = Server.records.save(march(1), Edit.of(was, Timesheet { lines }))
    _ = simulate(() => same_call.post_call(swap))
    _ = same_call.send(swap)
    kill()
    start([])
    expect sheet_on(ada, 1) == Timesheet { lines, times_recorded: 1 }
    expect standing(mia, a) == "In progress: 1 worked, 5 planned, 0 short"
  })
}
