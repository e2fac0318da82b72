import calls { Edit, Seen }
import server/access_test { Customer }
import server/request_search
import server/scenarios { TestClient, anonymous }
import server/two_worlds
import ./availability
import ./book { BookHours, Request }
import ./bookings
import ./days
import ./days { DayEntry }
import ./helpers/actions { add_holiday, booked, remove_holiday, zone_change }
import ./helpers/cast { editor, invited, joined, manager, signed_in }
import ./helpers/samples { march, request, weekdays }
import ./main { play }
import ./people
import ./records { Line, Timesheet }
import ./time_zone

// This fails if a user can see or change what's another's, or use what's for another role. It
// finds each export by itself. What the whole office is meant to see is listed here.
test "each route keeps users apart" with scenarios {
  set_time_limit(5m)
  access_test.run(play, set_up_users, [
    :shared("/_calls/account/join"),
    :shared("/_calls/reset/*"),
    :shared("/_calls/availability/known_specialties"),
    :shared("/_calls/bookings/closed_day"),
    :shared("/_calls/catalog/*"),
    :shared("/_calls/outlook/from_week"),
    :shared("/_calls/plans/team_week"),
    :shared_reply("/_calls/quotes/quote"),
    :shared_input("/_calls/quotes/quote", "specialty"),
    :shared_input("/_calls/bookings/*", "specialty"),
  ])
}

// Each seed takes about 15 s. To search with 128, make the seed the test's parameter.
test "no request breaks a rule, or gets a 500" with scenarios {
  set_time_limit(5m)
  request_search.run(play, each(1, 2, 3, 4), set_up_users)
}

// The first test lets a `:shared` route send anything. This one plays a scene twice, changing only
// a secret, and fails if any route then sends an outsider something different.
test "only an admin can tell what a member's email address is" with scenarios {
  set_time_limit(5m)
  two_worlds.run(play, worlds => {
    admin = signed_in("admin")
    outsiders = [invited("bo").0, editor("ben", ["Rust"], 6), manager("mia"), anonymous()]
    _ = worlds.secretly_either(
      owner: admin,
      outsiders: outsiders,
      () => admin.post_call(Server.people.invite("Ann", "ann@example.com", :editor)),
      () => admin.post_call(Server.people.invite("Ann", "amy@example.com", :editor)),
    )

    _ = outsiders[2].send(Server.bookings.add(first_book(4)))
    expect outsiders.map(try_each_edit) == [
      [403, 403, 403, 403, 403],
      [200, 200, 403, 403, 200],
      [403, 403, 403, 200, 403],
      [401, 401, 401, 401, 401],
    ]
  })
}

test "nobody else can tell what an editor's note says" with scenarios {
  set_time_limit(5m)
  two_worlds.run(play, worlds => {
    ada = editor("ada", ["Rust"], 6)
    outsiders = [editor("ben", ["Rust"], 6), manager("mia"), signed_in("admin")]
    _ = worlds.secretly_either(
      owner: ada,
      outsiders: outsiders,
      () => ada.post_call(day_off("Hospital")),
      () => ada.post_call(day_off("")),
    )

    _ = outsiders[1].send(Server.bookings.add(first_book(4)))

    // Mia changes her book first, so the admin's change to it is out of date.
    expect outsiders.map(try_each_edit)
      == [[200, 200, 403, 403, 200], [403, 403, 403, 200, 403], [403, 403, 200, 400, 403]]
  })
}

test "a newcomer or a visitor can't tell that a book exists" with scenarios {
  set_time_limit(5m)
  two_worlds.run(play, worlds => {
    (_, mia) = (editor("ada", ["Rust"], 6), manager("mia"))
    outsiders = [joined("nat"), anonymous()]
    _ = worlds.secretly(
      owner: mia,
      outsiders: outsiders,
      () => mia.post_call(Server.bookings.add(first_book(4))),
    )

    expect outsiders.map(try_each_edit) == [[403, 403, 403, 403, 403], [401, 401, 401, 401, 401]]
  })
}

// two_worlds can't make up an Edit, so this sends the mutations that take one, and returns their
// statuses.
fn try_each_edit(client: TestClient) -> List<Int> {
  profiles = Edit.of(weekdays(["Rust"], 6), weekdays(["Rust"], 1))
  [
    client.post_call(day_off("Hospital")).status(),
    client.post_call(Server.availability.save_profile(profiles)).status(),
    client.post_call(Server.time_zone.choose(zone_change("UTC", "Asia/Tokyo"))).status(),
    client.post_call(Server.bookings.change("0000001", Edit.of(first_book(4), first_book(1))))
      .status(),
    client.post_call(first_record(0, [])).status(),
  ]
}

fn first_record(day: Int, lines: List<Line>) -> calls.ExportCall<Timesheet> {
  change = Edit.of(Timesheet { lines: [] }, Timesheet { lines })
  Server.records.save(march(day), change, "An old warning")
}

fn first_book(hours: BookHours) -> Request { request("Unannounced", "Rust", hours, 8, 15) }

fn day_off(note: Note) -> calls.ExportCall<DayEntry> {
  Server.days.set(march(15), Edit.of(DayEntry { hours: 6 }, DayEntry { hours: 0, note }))
}

// This is called for each of two users, on one server.
fn set_up_users(name: Str) -> Customer {
  (newcomer, signed_out, admin) = (joined("new-{name}"), joined("old-{name}"), signed_in("admin"))
  expect signed_out.post("/_calls/sign_out", "").status() == 204

  // The manager's ids work for an admin, so they have to stop working for one who has left.
  (leaver, leaver_id) = invited("left-{name}", :admin)
  (demoted, demoted_id) = invited("demoted-{name}", :admin)
  (gone, gone_id) = invited("gone-{name}", :editor)
  admin.send(Server.people.set_disabled(gone_id, true))
  admin.send(Server.people.invite("Awaited", "awaited-{name}@example.com", :editor))

  // A profile's Edit works only once, so the others have to be there by now to try it first.
  (their_manager, their_editor) = (manager("manager-{name}"), editor(name, [name], 6))
  book_change_and_cancel(their_manager, name)
  book_change_and_cancel(leaver, name)

  // An Edit that changes nothing can be sent again and again, with other arguments.
  usual = weekdays([name], 6)
  _ = their_editor.send(Server.availability.save_profile(Edit.of(usual, usual), "An old warning"))
  away = their_editor.send(day_off("Away"))
  _ = their_editor.send(Server.days.set(march(15), Edit.of(away, away)))
  record_two_books(their_editor, their_manager, name)
  _ = their_editor.send(first_record(-1, []))
  _ = admin.send(Server.time_zone.choose(zone_change("UTC", "UTC")))
  expect add_holiday(admin, 22) == "" and remove_holiday(admin, 22) == ""

  // Without a record here, the search never gets one saved.
  _ = their_editor.send(first_record(-2, []))
  Customer {
    people: [their_manager, their_editor],
    staff: [copy admin],
    staff_only: ["/_calls/holidays/*", "/_calls/people/*", "/_calls/time_zone/*"],
    refused: [
      (signed_out, "/_calls/account/me"),
      (newcomer, not_for_newcomers),
      (gone, not_for_newcomers),
    ],
    leavers: [
      (leaver, admin.new_call(Server.people.set_disabled(leaver_id, true))),
      (demoted, admin.new_call(Server.people.set_role(demoted_id, :newcomer))),
    ],
  }
}

// This lists what they may use, so that a route that's added later is refused too.
const not_for_newcomers =
  "/_calls/* except /_calls/account/* /_calls/reset/* /_calls/sign_out /_calls/session"

fn book_change_and_cancel(client: TestClient, specialty: Specialty) {
  (first, second) = (
    request("First {specialty}", specialty, 4, 8, 12),
    request("Second {specialty}", specialty, 5, 8, 12),
  )
  id = booked(client, first)
  _ = client.send(Server.bookings.change(id, Edit.of(first, second)))
  client.send(Server.bookings.cancel(booked(client, first), Seen.of(first)))
}

fn record_two_books(their_editor: TestClient, their_manager: TestClient, specialty: Specialty) {
  begun = Server.bookings.add(request("Begun {specialty}", specialty, 3, -13, 12))
  _ = their_editor.send(first_record(0, List.filled_by(2, _ => Line {
    book_id: their_manager.send(begun),
    hours: 1,
  })))
}
