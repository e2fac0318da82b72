import calls { Edit, Seen }
import test_tabs { BrowserTab, css }
import server/scenarios
import server/scenarios { TestClient }
import ./availability
import ./book { Request }
import ./bookings
import ./helpers/actions { add_booking, booked, change_booking, set_hours, set_profile, wait_until }
import ./helpers/answers { short_by, standing, would_leave }
import ./helpers/cast { editor, id_of, manager, signed_in }
import ./helpers/samples { request, weekdays }
import ./main { play }
import ./people

with scenarios

test "an editor's work moves to a colleague, with no warning" {
  play(() => {
    (ada, mia) = (editor("ada", ["Rust"], 6), manager("mia"))
    expect add_booking(mia, request("Ownership", "Rust", 8, 1, 2)) == ""
    _ = editor("ben", ["Rust"], 4)
    expect set_profile(ada, each(weekdays(["Rust"], 0), weekdays(["Go"], 6))) == ""
    expect add_booking(mia, request("Lifetimes", "Rust", 1, 1, 2)) == short_by("1 hour")
  })
}

test "an editor is asked again if the cost changes while they read the warning" {
  play(() => {
    (ada, mia) = (editor("ada", ["Rust"], 6), manager("mia"))
    expect add_booking(mia, request("A", "Rust", 9, 1, 2)) == ""
    first = set_profile(ada, weekdays(["Rust"], 3))
    expect first == would_leave("“A” 3 hours short")

    expect add_booking(mia, request("B", "Rust", 1, 1, 2)) == ""
    second = set_profile(ada, weekdays(["Rust"], 3), first)
    expect second == would_leave("“A” 3 hours short and “B” 1 hour short")
    expect set_profile(ada, weekdays(["Rust"], 3), second) == ""
  })
}

test "a book that's short blocks no other, can be eased, and gets the hours that come free" {
  play(() => {
    (ada, mia) = (editor("ada", ["Rust"], 6), manager("mia"))
    (first, second) = (request("A", "Rust", 2, 2, 2), request("B", "Rust", 4, 2, 2))
    (first_id, id) = (booked(mia, first), booked(mia, second))
    expect set_profile(ada, weekdays(["Rust"], 3), would_leave("“B” 3 hours short")) == ""

    expect add_booking(mia, request("C", "Rust", 4, 2, 3)) == short_by("1 hour")
    expect add_booking(mia, request("C", "Rust", 3, 2, 3)) == ""
    expect change_booking(mia, id, second, Request { ..second, hours: 5 }) == short_by("4 hours")
    expect change_booking(mia, id, second, Request { ..second, freelance_hours: 2 }) == ""

    mia.send(Server.bookings.cancel(first_id, Seen.of(first)))
    expect add_booking(mia, request("D", "Rust", 2, 2, 2)) == short_by("1 hour")
  })
}

test "an editor who is disabled or promoted isn't planned until they're back" {
  play(() => {
    (_, mia, admin) = (editor("ada", ["Rust"], 6), manager("mia"), signed_in("admin"))
    expect add_booking(mia, request("A", "Rust", 4, 2, 2)) == ""
    (id, warning) = (id_of(admin, "ada"), would_leave("“A” 4 hours short"))
    expect admin.send(Server.people.set_disabled(id, true)) fails e and e.message == warning
    expect admin.send(Server.people.set_role(id, :manager)) fails e and e.message == warning

    admin.send(
      each(
        Server.people.set_disabled(id, true, warning),
        Server.people.set_role(id, :manager, warning),
      )
    )
    expect add_booking(mia, request("B", "Rust", 3, 2, 2)) == short_by("3 hours")

    admin.send(Server.people.set_disabled(id, false))
    admin.send(Server.people.set_role(id, :editor))
    expect add_booking(mia, request("B", "Rust", 3, 2, 2)) == short_by("1 hour")
  })
}

// ## Through the page

test "an editor has to confirm a usual week that leaves a book short" with test_tabs {
  play(() => {
    ada = editor("ada", ["Rust"], 6)
    expect add_booking(manager("mia"), request("Ownership", "Rust", 10, 1, 2)) == ""
    tab = ada.open_tab("/hours")
    tab.type("Tue", "1")
    tab.click("Save")
    expect tab.has_text(css(".alert"), would_leave("“Ownership” 3 hours short"))
    expect ada.send(Server.availability.my_profile()).usual_week[1] == 6

    tab.click("Save anyway")
    expect tab.count(css(".alert")) == 0
    expect ada.send(Server.availability.my_profile()).usual_week[1] == 1
  })
}

type Form = usual_week | day | holiday | record

// Fills in a form that would take Tuesday's work from a book. Returns its tab, and a field of it.
fn costly_form(form: Form, ada: TestClient) -> (BrowserTab, Text) {
  if form is :record { wait_until(3, 9h) }
  tab = if form is :holiday {
    signed_in("admin").open_tab("/people")
  } else {
    ada.open_tab("/hours")
  }

  field: Text = match form {
    :usual_week => "Tue"
    :day => {
      tab.click(css("[data-date='2027-03-02']"))
      "Hours"
    }
    :holiday => {
      tab.click("Add a holiday")
      tab.type(css("dialog [name=date]"), "2027-03-02")
      css("dialog [name=name]")
    }
    :record => {
      tab.click("My plan")
      tab.click("Other hours on Tue, Mar 2")
      "A"
    }
  }

  tab.type(field, "0")
  (tab, field)
}

test "each form takes its warning back when it's edited, and warns again" with test_tabs {
  play(() => {
    (ada, mia) = (editor("ada", ["Rust"], 6), manager("mia"))
    id = booked(mia, request("A", "Rust", 6, 2, 2))
    (tab, field) = costly_form(each(Form.all), ada)
    tab.press_in(field, "enter")
    expect tab.has_text(css("form .alert"), would_leave("“A” 6 hours short"))

    tab.type(field, "00")
    expect tab.count(css("form .alert")) == 0 and not tab.is_visible("Save anyway")
    tab.press_in(field, "enter")
    expect standing(mia, id).ends_with(", 0 short")

    tab.click("Save anyway")
    expect standing(mia, id).ends_with(", 6 short") and tab.count(css("dialog, form .alert")) == 0
  })
}

test "each button that would leave a book short asks first" with test_tabs {
  play(() => {
    (ada, mia) = (editor("ada", ["Rust"], 0), manager("mia"))
    expect set_hours(ada, 2, 6) == ""
    id = booked(mia, request("A", "Rust", 6, 2, 2))
    (client, address, opener, button): (TestClient, Text, Text, Text) = each(
      (ada, "/hours", css("[data-date='2027-03-02']"), "Use my usual hours"),
      (signed_in("admin"), "/people", "Change ada@example.com", "Make production manager"),
      (signed_in("admin"), "/people", "Change ada@example.com", "Disable"),
    )
    tab = client.open_tab(address)
    for is_sure in [false, true] {
      tab.click(opener)
      tab.click(button)
      expect tab.has_text(css("dialog"), would_leave("“A” 6 hours short"))
      if is_sure { tab.click("Do it anyway") } else { tab.press("escape") }
      expect standing(mia, id).ends_with(if is_sure { ", 6 short" } else { ", 0 short" })
    }
  })
}
