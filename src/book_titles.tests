// The longest title, with nowhere to break it, has to stay inside whatever shows it.
import calls { Edit }
import test_tabs { BrowserTab, css, wait }
import server/scenarios
import ./book { Request, Title }
import ./bookings
import ./helpers/actions { add_booking, booked, wait_until }
import ./helpers/cast { editor, manager, signed_in }
import ./helpers/samples { request }
import ./helpers/screens { expect_inside }
import ./main { play }

with scenarios, test_tabs

const long_title: Title = "W".repeat(160)

test "a long title stays inside an editor's warning, and the alert on Books" {
  play(() => {
    ada = editor("ada", ["Rust"], 6)
    expect add_booking(manager("mia"), request(long_title, "Rust", 6, 2, 2)) == ""
    tab = ada.open_tab("/hours")
    tab.click(css("[data-date='2027-03-02']"))
    tab.type("Hours", "0")
    tab.click(css("dialog button", text: "Save"))
    expect_inside(tab, "dialog .alert", long_title)

    tab.click("Save anyway")
    tab.click("Books")
    expect_inside(tab, ".alert", long_title)
  })
}

test "a long title stays inside the days to record, their form, and the alert that follows" {
  set_time_limit(5m)
  play(() => {
    (ada, mia) = (editor("ada", ["Rust"], 6), manager("mia"))
    expect add_booking(mia, request(long_title, "Rust", 6, 0, 1)) == ""
    wait_until(2, 9h)
    tab = ada.open_tab("/plan")
    expect_inside(tab, ".unrecorded .name", long_title)

    tab.click("Other hours on Mon, Mar 1")
    expect_inside(tab, "dialog label:has(input)", long_title)
    tab.type(long_title, "7")
    tab.click("Save")
    expect_inside(tab, "dialog .field-error", long_title)
    tab.type(long_title, "5")
    tab.click("Save")
    expect_inside(tab, "dialog .alert", long_title)
    tab.click("Save anyway")

    tab.click("Record or correct a day")
    tab.click("Sun, Feb 28")
    tab.type("Add another book", "w")
    expect_inside(tab, "[role=option]", long_title)
    expect_inside(mia.open_tab("/books"), ".alert", long_title)
  })
}

test "a long title wraps on each screen that shows one" {
  set_time_limit(5m)
  (address, box) = each(
    ("/books", "tbody .book-title"),
    ("/books/0000001", "h1"),
    ("/plan", ".today .name"),
    ("/plan", ".week .name"),
    ("/team", ".board .name"),
  )
  play(() => {
    ada = editor("ada", ["Rust"], 6)
    expect add_booking(manager("mia"), request(long_title, "Rust", 6, 1, 2)) == ""
    expect_inside(ada.open_tab(address), box, long_title)
  })
}

type Message = tooltip | usual_week | quote | conflict | canceling | disabling

test "a long title wraps in each message that names one" {
  set_time_limit(5m)
  message = each(Message.all)
  play(() => {
    (ada, admin, wanted) =
      (editor("ada", ["Rust"], 6), signed_in("admin"), request(long_title, "Rust", 6, 1, 2))
    id = booked(admin, wanted)
    tab = (if message is :usual_week { ada } else { admin }).open_tab("/team")
    match message {
      :tooltip => {
        tab.resize(390, 800)
        tab.focus(css(".board .task"))
        wait(1s)
        expect_inside(tab, "[role=tooltip]", long_title)
      }
      :usual_week => {
        tab.visit("/hours")
        for day in ["Mon", "Tue"] { tab.type(day, "0") }
        tab.click("Save")
        expect_inside(tab, "form .alert", long_title)
      }
      :quote => {
        tab.visit("/books/new")
        tab.type("Specialty", "Rust")
        tab.type("Checking hours", "6")
        for field in ["Delivery", "Deadline"] { tab.type(field, "2027-03-01") }
        expect_inside(tab, ".quote li", long_title)
      }
      :conflict => {
        short =
          admin.send(Server.bookings.change(id, Edit.of(wanted, Request { ..wanted, title: "A" })))
        tab.visit("/books/{id}/change")
        tab.type("Title", "B")
        _ = admin.send(Server.bookings.change(id, Edit.of(short, wanted)))
        tab.click("Save changes")
        expect_inside(tab, "form", long_title)
      }
      :canceling => {
        tab.visit("/books/{id}")
        tab.click("Cancel booking")
        expect_inside(tab, "dialog", long_title)
      }
      :disabling => {
        tab.visit("/people")
        tab.click("Change ada@example.com")
        tab.click("Disable")
        expect_inside(tab, "dialog", long_title)
      }
    }
  })
}
