import calls { Edit, Seen }
import server/access_test { Customer }
import server/scenarios { TestClient, anonymous }
import server/two_worlds
import ./account { joined, signed_in }
import ./book { request }
import ./cast { editor, manager }
import ./allocation { march }
import ./days
import ./days { DayEntry }
import ./main { play }
import ./people { invited }
import ./bookings
import ./time_zone { zone_change }

// This fails if a user can see or change what's another's, or use what's for another role. It
// finds each export by itself. What the whole office is meant to see is listed here.
test "each route keeps users apart" with scenarios {
  set_time_limit(5m)
  access_test.run(play, set_up_users, [
    :shared("/_calls/account/join"),
    :shared("/_calls/reset/*"),
    :shared("/_calls/availability/known_specialties"),
    :shared("/_calls/catalog/*"),
    :shared("/_calls/outlook/from_week"),
    :shared("/_calls/plans/team_week"),
    :shared_reply("/_calls/quotes/quote"),
    :shared_input("/_calls/quotes/quote", "specialty"),
    :shared_input("/_calls/bookings/*", "specialty"),
  ])
}

// The test above lets a `:shared` route send anything. This one plays a scene twice, changing only
// a secret, and fails if any route then sends an outsider something different.
test "only an admin can tell what a member's email address is" with scenarios {
  set_time_limit(5m)
  two_worlds.run(play, worlds => {
    (admin, (bo, _)) = (signed_in("admin"), invited("bo"))
    _ = worlds.secretly_either(
      owner: admin,
      outsiders: [bo, anonymous()],
      () => admin.post_call(Server.people.invite("Ann", "ann@example.com", :editor)),
      () => admin.post_call(Server.people.invite("Ann", "amy@example.com", :editor)),
    )
  })
}

test "nobody else can tell what an editor's note says" with scenarios {
  set_time_limit(5m)
  two_worlds.run(play, worlds => {
    (ada, ben) = (editor("ada", ["Rust"], 6), editor("ben", ["Go"], 6))
    _ = worlds.secretly_either(
      owner: ada,
      outsiders: [ben, manager("mia"), signed_in("admin")],
      () => ada.post_call(day_off("Hospital")),
      () => ada.post_call(day_off("")),
    )

    _ = ben.send(day_off("Hospital"))
  })
}

test "a newcomer or a visitor can't tell that a book exists" with scenarios {
  set_time_limit(5m)
  two_worlds.run(play, worlds => {
    (_, mia) = (editor("ada", ["Rust"], 6), manager("mia"))
    _ = worlds.secretly(
      owner: mia,
      outsiders: [joined("nat"), anonymous()],
      () => mia.post_call(Server.bookings.add(request("Unannounced", "Rust", 4, 8, 12))),
    )
  })
}

fn day_off(note: Note) -> calls.ExportCall<DayEntry> {
  Server.days.set(march(15), Edit.of(DayEntry { hours: 6 }, DayEntry { hours: 0, note }))
}

// This is called for each of two users, on one server.
fn set_up_users(name: Str) -> Customer {
  (newcomer, signed_out, admin) = (joined("new-{name}"), joined("old-{name}"), signed_in("admin"))
  expect signed_out.post("/_calls/sign_out", "").status() == 204
  (their_editor, their_manager) = (editor(name, [name], 6), manager("manager-{name}"))
  (leaver, leaver_id) = invited("left-{name}", :manager)
  book_change_and_cancel(their_manager, name)
  book_change_and_cancel(leaver, name)
  _ = their_editor.send(day_off("Away"))
  _ = admin.send(Server.time_zone.choose(zone_change("UTC", "UTC")))
  Customer {
    people: [their_manager, their_editor],
    staff: [copy admin],
    staff_only: ["/_calls/people/*", "/_calls/time_zone/*"],
    refused: [(signed_out, "/_calls/account/me"), (newcomer, not_for_newcomers)],
    leavers: [(leaver, admin.new_call(Server.people.set_disabled(leaver_id, true)))],
  }
}

// This lists what they may use, so that a route that's added later is refused too.
const not_for_newcomers =
  "/_calls/* except /_calls/account/* /_calls/reset/* /_calls/sign_out /_calls/session"

fn book_change_and_cancel(client: TestClient, specialty: Specialty) {
  (first, second) = (
    request("First {specialty}", specialty, 4, 8, 12),
    request("Second {specialty}", specialty, 5, 8, 12),
  )
  id = client.send(Server.bookings.add(first))
  _ = client.send(Server.bookings.change(id, Edit.of(first, second)))
  client.send(Server.bookings.cancel(client.send(Server.bookings.add(first)), Seen.of(first)))
}
