// From 10:00, today's plan is closed. Ada and Ben have Rust, and 6 hours from Monday to Friday.
import calls { Edit, Seen }
import tasks
import test_tabs { css }
import server/scenarios
import server/scenarios { TestClient, wait }
import ./book { Request }
import ./bookings
import ./days { DayEntry }
import ./helpers/actions { add_booking, booked, change_booking, set_hours, wait_until }
import ./helpers/answers { schedule, short_by, standing, would_leave }
import ./helpers/cast { editor, id_of, manager, signed_in }
import ./helpers/samples { march, request }
import ./helpers/screens { column }
import ./main { play }
import ./outlook
import ./people
import ./plans
import ./progress { Tally }
import ./quotes

with scenarios

const four_short = would_leave("“A” 4 hours short")

test "a day off that's taken at night moves no work into the day that's ending" {
  play(() => {
    (ada, mia) = (editor("ada", ["Rust"], 6), manager("mia"))
    id = booked(mia, request("A", "Rust", 12, 1, 2))
    _ = editor("ben", ["Rust"], 6)
    wait_until(1, 23h + 50m)
    expect set_hours(ada, 2, 0) == ""
    expect schedule(mia, id) == ["ada 6 h on 1", "ben 6 h on 2"]
    wait_until(2, 10m)
    expect standing(mia, id) == "In progress: 6 worked, 6 planned, 0 short"
  })
}

test "a book that needs today fits at 09:59, and not at 10:00" {
  play(() => {
    (_, mia, wanted) = (editor("ada", ["Rust"], 6), manager("mia"), request("B", "Rust", 6, 1, 1))
    _ = booked(mia, request("A", "Rust", 6, 1, 2))
    wait_until(1, 9h + 59m)
    early = mia.send(Server.quotes.quote(none, wanted))
    expect early.tally.short == 0 and early.moved.map(it => "{it.name} {it.hours}") == ["A 6"]

    wait_until(1, 10h)
    late = mia.send(Server.quotes.quote(none, wanted))
    expect late.tally.short == 6 and late.fitting_deadline == march(2) and late.moved.is_empty()
    expect add_booking(mia, wanted) == short_by("6 hours")
  })
}

test "neither a change nor a cancellation erases today's work" {
  play(() => {
    (ada, mia, was) = (editor("ada", ["Rust"], 6), manager("mia"), request("A", "Rust", 10, 1, 2))
    id = booked(mia, was)
    wait_until(1, 17h)
    expect change_booking(mia, id, was, Request { ..was, hours: 5 })
      == "Our editors have already worked 6 hours on this book."
    expect change_booking(mia, id, was, Request { ..was, delivery: march(2) })
      == "Work on this book began before that delivery day."

    mia.send(Server.bookings.cancel(id, Seen.of(was)))
    days = ada.send(Server.plans.my_week(none)).days
    expect days[0].planned == 6 and days[1].free == 6
    wait_until(2, 9h)
    expect standing(mia, id) == "Canceled: 6 worked, 0 planned, 0 short"
  })
}

test "today's unused hours are free until 10:00, and its work shows as planned after that" {
  play(() => {
    (ada, mia) = (editor("ada", ["Rust"], 6), manager("mia"))
    id = booked(mia, request("A", "Rust", 4, 1, 1))
    for expected in [(9h + 59m, 2, 26), (10h, 0, 24)] {
      (time, free_today, free_this_week) = expected
      wait_until(1, time)
      expect ada.send(Server.plans.my_week(none)).today.free == free_today
      expect mia.send(Server.plans.team_week(none)).editors[0].free == free_this_week
      expect mia.send(Server.outlook.from_week(none)).specialties[0].free[0] == free_this_week
      expect standing(mia, id) == "In progress: 0 worked, 4 planned, 0 short"
    }

    expect schedule(mia, booked(mia, request("B", "Rust", 2, 1, 2))) == ["ada 2 h on 2"]
  })
}

test "an editor who goes home ill gives up what no longer fits, and doesn't get it back" {
  play(() => {
    (ada, mia, was) = (editor("ada", ["Rust"], 6), manager("mia"), request("A", "Rust", 6, 1, 1))
    id = booked(mia, was)
    _ = editor("ben", ["Rust"], 6)
    wait_until(1, 11h)
    expect set_hours(ada, 1, 2) == four_short and schedule(mia, id) == ["ada 6 h on 1"]
    expect set_hours(ada, 1, 2, four_short) == "" and schedule(mia, id) == ["ada 2 h on 1"]
    expect set_hours(ada, 1, 6) == "" and standing(mia, id) == "Short: 0 worked, 2 planned, 4 short"

    expect change_booking(mia, id, was, Request { ..was, deadline: march(2) }) == ""
    expect schedule(mia, id) == ["ada 2 h on 1", "ada 4 h on 2"]
  })
}

test "an editor who is disabled in the evening keeps that day's work" {
  play(() => {
    (_, admin) = (editor("ada", ["Rust"], 6), signed_in("admin"))
    (id, ada_id) = (booked(admin, request("A", "Rust", 10, 1, 2)), id_of(admin, "ada"))
    wait_until(1, 17h)
    expect admin.send(Server.people.set_disabled(ada_id, true)) fails e and e.message == four_short
    admin.send(Server.people.set_disabled(ada_id, true, four_short))
    wait_until(2, 9h)
    expect standing(admin, id) == "Short: 6 worked, 0 planned, 4 short"
  })
}

test "a shorter day costs the latest booking first, and its editor keeps the book" {
  play(() => {
    (ada, mia) = (editor("ada", ["Rust"], 6), manager("mia"))
    (first, second) =
      (booked(mia, request("A", "Rust", 4, 1, 2)), booked(mia, request("B", "Rust", 2, 1, 2)))
    _ = editor("ben", ["Rust"], 8)
    wait_until(1, 11h)
    expect set_hours(ada, 1, 3) == ""
    expect schedule(mia, first) == ["ada 3 h on 1", "ada 1 h on 2"]
    expect schedule(mia, second) == ["ada 2 h on 2"]
  })
}

test "a canceled book keeps its hours on a shorter day, ahead of a later booking" {
  play(() => {
    (ada, mia, was) = (editor("ada", ["Rust"], 6), manager("mia"), request("X", "Rust", 3, 1, 1))
    (x, a) = (booked(mia, was), booked(mia, request("A", "Rust", 3, 1, 1)))
    wait_until(1, 11h)
    mia.send(Server.bookings.cancel(x, Seen.of(was)))
    told = would_leave("“A” 3 hours short")
    expect set_hours(ada, 1, 3) == told and set_hours(ada, 1, 3, told) == ""
    expect schedule(mia, x) == ["ada 3 h on 1"] and schedule(mia, a).is_empty()
  })
}

test "a book that's due today can be changed, and its quote shows today's hours as planned" {
  play(() => {
    (_, mia, was) =
      (editor("ada", ["Rust", "Go"], 6), manager("mia"), request("A", "Rust", 4, 1, 1))
    id = booked(mia, was)
    wait_until(1, 17h)
    longer = Request { ..was, hours: 5 }
    quote = mia.send(Server.quotes.quote(id, longer))
    expect quote.tally == Tally { worked: 0, planned: 4, freelance: 0, short: 1 }
    expect quote.editors.map(it => "{it.name} {it.hours}") == ["ada 4"]
    expect change_booking(mia, id, was, Request { ..was, specialty: "Go" })
      == "The specialty can't change once work has begun."
    expect change_booking(mia, id, was, Request { ..longer, freelance_hours: 1 }) == ""
    expect add_booking(mia, Request { ..request("B", "Rust", 2, 1, 1), freelance_hours: 2 }) == ""
  })
}

test "if an editor goes home as their book is canceled and others book, today only shrinks" {
  play(() => {
    (ada, mia, was) = (editor("ada", ["Rust"], 6), manager("mia"), request("A", "Rust", 5, 1, 2))
    (id, max) = (booked(mia, was), manager("max"))
    wait_until(1, 11h)
    simulate(only: [], () => {
      statuses = tasks.map_index(3, i => match i {
        0 => ada.post_call(
          Server.days.set(march(1), Edit.of(DayEntry { hours: 6 }, DayEntry { hours: 2 }))
        ).status()
        1 => mia.post_call(Server.bookings.cancel(id, Seen.of(was))).status()
        else => max.post_call(Server.bookings.add(request("B", "Rust", 3, 1, 2))).status()
      })

      expect statuses == [200, 200, 200]
    })

    expect schedule(mia, id) == ["ada 2 h on 1"] and schedule(mia, "0000002") == ["ada 3 h on 2"]
  })
}

test "a closed day has no free hours on any screen, and isn't shown as a day off" with test_tabs {
  play(() => {
    (ada, _) = (editor("ada", ["Rust"], 6), editor("ben", ["Rust"], 6))
    expect set_hours(ada, 6, 2) == ""
    wait_until(6, 9h + 59m)
    (own, team) = (ada.open_tab("/plan"), ada.open_tab("/team"))
    expect own.is_visible("0 hours on books, 2 still free") and column(team, 7)[0] == "2 h free"

    wait_until(6, 10h + 15s)
    expect own.is_visible("0 hours on books, 0 still free")
    expect own.texts(css(".week [aria-current] .blocks")) == ["No books"]
    expect team.texts(css(".board thead th"))[6] == "Today"
      and column(team, 7)[..2] == ["No books", "Off"]
  })
}

test "a booking's form says that today is closed, if it's delivered by today" with test_tabs {
  play(() => {
    (_, mia) = (editor("ada", ["Rust"], 6), manager("mia"))
    id = booked(mia, request("A", "Rust", 4, 1, 2))
    wait_until(1, 9h + 59m)
    tab = mia.open_tab(each("/books/new", "/books/{id}/change"))
    tab.type("Delivery", "2027-03-01")
    expect not tab.has_text(css("form"), "Today's plan is closed")

    wait_until(1, 10h + 15s)
    for day in 0..=2 {
      tab.type("Delivery", "{march(day)}")
      expect tab.has_text(css("form"), "Today's plan is closed") == (day <= 1)
    }
  })
}

test "the dialogs for today's hours and for canceling say when today is closed" with test_tabs {
  play(() => {
    (ada, mia, is_closed) = (editor("ada", ["Rust"], 6), manager("mia"), each(false, true))
    id = booked(mia, request("A", "Rust", 10, 1, 2))
    if is_closed { wait_until(1, 10h) }

    hours = ada.open_tab("/hours")
    for day in 1..=2 {
      hours.click(css("[data-date='{march(day)}']"))
      expect hours.has_text(css("dialog"), "Raising them again puts nothing back.")
        == (is_closed and day == 1)
      hours.click("Cancel")
    }

    details = mia.open_tab("/books/{id}")
    details.click("Cancel booking")
    expect details.has_text(
      css("dialog"),
      if is_closed { "from tomorrow on" } else { "from today on" },
    )
  })
}
