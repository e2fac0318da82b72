import calls { Edit, Seen }
import test_tabs { css }
import server/scenarios
import server/scenarios { TestClient }
import ./availability
import ./book { Request }
import ./bookings
import ./helpers/actions { add_booking, booked, change_booking, set_profile }
import ./helpers/answers { short_by, would_leave }
import ./helpers/cast { editor, id_of, manager, signed_in }
import ./helpers/samples { request, weekdays }
import ./main { play }
import ./people

with scenarios

test "an editor's work moves to a colleague, with no warning" {
  play(() => {
    (ada, mia) = (editor("ada", ["Rust"], 6), manager("mia"))
    expect add_booking(mia, request("Ownership", "Rust", 8, 1, 2)) == ""
    _ = editor("ben", ["Rust"], 4)
    expect set_profile(ada, each(weekdays(["Rust"], 0), weekdays(["Go"], 6))) == ""
    expect add_booking(mia, request("Lifetimes", "Rust", 1, 1, 2)) == short_by("1 hour")
  })
}

test "an editor is asked again if the cost changes while they read the warning" {
  play(() => {
    (ada, mia) = (editor("ada", ["Rust"], 6), manager("mia"))
    expect add_booking(mia, request("A", "Rust", 9, 1, 2)) == ""
    first = set_profile(ada, weekdays(["Rust"], 3))
    expect first == would_leave("“A” 3 hours short")

    expect add_booking(mia, request("B", "Rust", 1, 1, 2)) == ""
    second = set_profile(ada, weekdays(["Rust"], 3), first)
    expect second == would_leave("“A” 3 hours short and “B” 1 hour short")
    expect set_profile(ada, weekdays(["Rust"], 3), second) == ""
  })
}

test "a book that's short blocks no other, can be eased, and gets the hours that come free" {
  play(() => {
    (ada, mia) = (editor("ada", ["Rust"], 6), manager("mia"))
    (first, second) = (request("A", "Rust", 2, 2, 2), request("B", "Rust", 4, 2, 2))
    (first_id, id) = (booked(mia, first), booked(mia, second))
    expect set_profile(ada, weekdays(["Rust"], 3), would_leave("“B” 3 hours short")) == ""

    expect add_booking(mia, request("C", "Rust", 4, 2, 3)) == short_by("1 hour")
    expect add_booking(mia, request("C", "Rust", 3, 2, 3)) == ""
    expect change_booking(mia, id, second, Request { ..second, hours: 5 }) == short_by("4 hours")
    expect change_booking(mia, id, second, Request { ..second, freelance_hours: 2 }) == ""

    mia.send(Server.bookings.cancel(first_id, Seen.of(first)))
    expect add_booking(mia, request("D", "Rust", 2, 2, 2)) == short_by("1 hour")
  })
}

test "an editor who is disabled or promoted isn't planned until they're back" {
  play(() => {
    (_, mia, admin) = (editor("ada", ["Rust"], 6), manager("mia"), signed_in("admin"))
    expect add_booking(mia, request("A", "Rust", 4, 2, 2)) == ""
    (id, warning) = (id_of(admin, "ada"), would_leave("“A” 4 hours short"))
    expect admin.send(Server.people.set_disabled(id, true)) fails e and e.message == warning
    expect admin.send(Server.people.set_role(id, :manager)) fails e and e.message == warning

    admin.send(
      each(
        Server.people.set_disabled(id, true, warning),
        Server.people.set_role(id, :manager, warning),
      )
    )
    expect add_booking(mia, request("B", "Rust", 3, 2, 2)) == short_by("3 hours")

    admin.send(Server.people.set_disabled(id, false))
    admin.send(Server.people.set_role(id, :editor))
    expect add_booking(mia, request("B", "Rust", 3, 2, 2)) == short_by("1 hour")
  })
}

// ## Through the page

test "an editor has to confirm a usual week that leaves a book short" with test_tabs {
  play(() => {
    ada = editor("ada", ["Rust"], 6)
    expect add_booking(manager("mia"), request("Ownership", "Rust", 10, 1, 2)) == ""
    tab = ada.open_tab("/hours")
    tab.type("Tue", "1")
    tab.click("Save")
    expect tab.has_text(css(".alert"), would_leave("“Ownership” 3 hours short"))
    expect ada.send(Server.availability.my_profile()).usual_week[1] == 6

    tab.click("Save anyway")
    expect tab.count(css(".alert")) == 0
    expect ada.send(Server.availability.my_profile()).usual_week[1] == 1
  })
}
