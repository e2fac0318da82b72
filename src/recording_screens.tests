// An editor records their days on My plan. Ada has Rust, and 6 hours from Monday to Friday.
import calls { Seen }
import test_tabs { BrowserTab, css }
import server/scenarios
import server/scenarios { TestClient, becomes_true }
import ./book
import ./bookings
import ./helpers/actions { booked, record, wait_until }
import ./helpers/answers { sheet_on, standing, would_leave }
import ./helpers/cast { editor, manager, signed_in }
import ./helpers/samples { request }
import ./main { play }
import ./profile
import ./records { Line, Timesheet }

with scenarios, test_tabs

fn listed(tab: BrowserTab) -> List<Text> { tab.texts(css(".unrecorded .date")) }

fn open_day(tab: BrowserTab, label: Str) {
  tab.click("Record or correct a day")
  tab.click(css("[role=menuitem]", text: label))
}

fn save(tab: BrowserTab) { tab.click(css("dialog button", text: "Save")) }

test "My plan lists the planned days that have no record, and one press records one as planned" {
  play(() => {
    (ada, mia) = (editor("ada", ["Rust"], 6), manager("mia"))
    a = booked(mia, request("A", "Rust", 16, 1, 5))
    ben = editor("ben", ["Rust"], 6)
    wait_until(4, 9h)
    bens = ben.open_tab("/plan")
    expect bens.is_visible("None of your planned days is waiting for a record.")
    bens.close()

    tab = ada.open_tab("/plan")
    expect listed(tab) == ["Mon, Mar 1", "Tue, Mar 2", "Wed, Mar 3"]
    expect tab.texts(css(".unrecorded .task")) == ["6 h A", "6 h A", "4 h A"]
    tab.click("As planned on Mon, Mar 1")
    expect listed(tab) == ["Tue, Mar 2", "Wed, Mar 3"] and sheet_on(ada, 1).times_recorded == 1
    expect standing(mia, a) == "Done: 16 worked, 0 planned, 0 short"
    tab.close()

    wait_until(17, 9h)
    expect listed(signed_in("ada").open_tab("/plan")) == ["Wed, Mar 3"]
  })
}

// The bar at the top of the window covers its first 52 pixels.
fn is_in_window(tab: BrowserTab, target: Str) -> Bool {
  box = tab.bounding_box(target)
  52.0 <= box.y and box.y + box.height <= 800.0
}

test "a link near Today says how many days are waiting, and leads to their list" {
  play(() => {
    (ada, mia) = (editor("ada", ["Rust"], 6), manager("mia"))
    _ = booked(mia, request("A", "Rust", 18, 1, 5))
    wait_until(4, 9h)
    address = each("/plan", "/plan?week=2027-03-08")
    tab = ada.open_tab(address)
    tab.resize(1280, 800)
    expect is_in_window(tab, "3 days are waiting to be recorded")
    expect not is_in_window(tab, css(".unrecorded"))

    tab.click("3 days are waiting to be recorded")
    expect becomes_true(5s, () => is_in_window(tab, css("#days-to-record")))
    expect tab.address().starts_with(address)

    for day in ["Mon, Mar 1", "Tue, Mar 2"] { tab.click("As planned on {day}") }
    expect tab.is_visible("1 day is waiting to be recorded")
    tab.click("As planned on Wed, Mar 3")
    expect not tab.screen().contains("waiting to be recorded")
  })
}

test "the link to a long list of waiting days doesn't hide its heading under the top bar" {
  play(() => {
    ada = editor("ada", ["Rust"], 6)
    _ = booked(manager("mia"), request("A", "Rust", 60, 1, 12))
    wait_until(15, 9h)
    tab = ada.open_tab("/plan")
    tab.resize(390, 800)
    tab.click("10 days are waiting to be recorded")
    expect becomes_true(5s, () => is_in_window(tab, css("#days-to-record h2")))
  })
}

test "As planned doesn't replace a record that its screen hasn't heard of" {
  play(() => {
    (ada, mia) = (editor("ada", ["Rust"], 6), manager("mia"))
    a = booked(mia, request("A", "Rust", 6, 1, 5))
    wait_until(2, 9h)
    tab = ada.open_tab("/plan")
    tab.set_network(:late_request(5s))
    tab.click("As planned on Mon, Mar 1")
    expect record(ada, 1, [(a, 2)]) == ""
    tab.set_network(:ok)
    wait_until(2, 9h + 20s)
    expect standing(mia, a) == "In progress: 2 worked, 4 planned, 0 short"
    expect tab.has_text(css("#notices"), "changed")
  })
}

test "the form begins with what counts as worked, and a day can be corrected" {
  play(() => {
    (ada, mia) = (editor("ada", ["Rust"], 6), manager("mia"))
    a = booked(mia, request("A", "Rust", 18, 1, 5))
    wait_until(4, 9h)
    tab = ada.open_tab("/plan")
    tab.click("As planned on Mon, Mar 1")
    tab.click("Other hours on Tue, Mar 2")
    expect tab.value("A") == "6"
    tab.type("A", "2")
    save(tab)
    expect listed(tab) == ["Wed, Mar 3"] and tab.count(css("dialog")) == 0
    expect tab.texts(css(".week .task")) == ["6 h A", "2 h A", "6 h A", "4 h A"]

    tab.click("Record or correct a day")
    offered = tab.texts(css("[role=menuitem]"))
    expect offered[..3] == ["Wed, Mar 3", "Tue, Mar 2 Recorded", "Mon, Mar 1 Recorded"]
    expect offered.size == 14 and offered.last() == "Thu, Feb 18"
    tab.click("Tue, Mar 2 Recorded")
    expect tab.value("A") == "2"
    tab.type("A", "7")
    save(tab)
    expect tab.texts(css("dialog .field-error"))
      == ["“A” has room for only 6 hours on that day. Its manager can book more."]
    tab.type("A", "5")
    save(tab)
    expect standing(mia, a) == "In progress: 17 worked, 1 planned, 0 short"
    tab.click("My hours")
    expect tab.has_text(css("[data-date='2027-03-02']"), "5 h done")
  })
}

test "an editor adds another book, and is offered only those that they could have worked on" {
  play(() => {
    (ada, _, mia) = (editor("ada", ["Rust"], 6), editor("ben", ["Go"], 6), manager("mia"))
    dropped = request("Dropped", "Rust", 1, 1, 5)
    for wanted in [
      request("A", "Rust", 6, 1, 2), request("B", "Rust", 6, 1, 2), request("C", "Rust", 2, 2, 3),
      request("D", "Go", 2, 1, 3), dropped,
    ] {
      _ = booked(mia, wanted)
    }

    mia.send(Server.bookings.cancel("0000005", Seen.of(dropped)))
    wait_until(2, 9h)
    tab = ada.open_tab("/plan")
    tab.click("Other hours on Mon, Mar 1")
    tab.type("A", "0")
    tab.press_in("Add another book", "down")
    expect tab.texts(css("[role=option]")) == ["B Due Tue, Mar 2"]
    tab.click(css("[role=option]"))
    tab.type("B", "6")
    expect tab.is_visible("6 hours in all")
    save(tab)
    expect tab.texts(css(".week .task")) == ["6 h B", "6 h A", "2 h C"]
    tab.click("Team")
    expect tab.texts(css(".board tbody tr:first-child .task")) == ["6 h B", "6 h A", "2 h C"]
  })
}

test "a record that leaves a book short is only saved once the editor confirms" {
  play(() => {
    (ada, mia) = (editor("ada", ["Rust"], 6), manager("mia"))
    a = booked(mia, request("A", "Rust", 12, 1, 3))
    _ = booked(mia, request("B", "Rust", 4, 3, 3))
    wait_until(2, 9h)
    tab = ada.open_tab("/plan")
    tab.click("Other hours on Mon, Mar 1")
    tab.type("A", "1")
    save(tab)
    expect tab.has_text(css("dialog .alert"), would_leave("“A” 3 hours short"))
    expect sheet_on(ada, 1).times_recorded == 0
    tab.click("Save anyway")
    expect standing(mia, a) == "Short: 1 worked, 8 planned, 3 short"
  })
}

test "a day with no plan can be recorded from the form" {
  play(() => {
    (ada, mia) = (editor("ada", ["Rust"], 6), manager("mia"))
    a = booked(mia, request("Ownership", "Rust", 8, 0, 5))
    tab = ada.open_tab("/plan")
    open_day(tab, "Sun, Feb 28")
    tab.type("Add another book", "own")
    tab.click(css("[role=option]"))
    tab.type("Ownership", "3")
    save(tab)
    expect standing(mia, a) == "In progress: 3 worked, 5 planned, 0 short"
  })
}

test "a form that was opened before a newer record asks before it replaces that" {
  play(() => {
    (ada, mia, newer) = (editor("ada", ["Rust"], 6), manager("mia"), each(profile.DayHours(2), 6))
    a = booked(mia, request("A", "Rust", 6, 1, 5))
    wait_until(2, 9h)
    tab = ada.open_tab("/plan")
    tab.click("Other hours on Mon, Mar 1")
    tab.type("A", "3")
    expect record(ada, 1, [(a, newer)]) == ""
    if each(false, true) { wait_until(2, 9h + 30s) }
    save(tab)
    expect sheet_on(ada, 1).lines[0].hours == newer and tab.has_text(css("dialog"), "changed")

    if newer == 2 { tab.click("Keep mine") }
    save(tab)
    expect sheet_on(ada, 1).lines[0].hours == 3 and sheet_on(ada, 1).times_recorded == 2
  })
}

// ## Text that's left under "Add another book"

const choose_or_clear = "Choose a book from the list, or clear this field."

// Books each title for 6 hours, and opens Monday's form on Tuesday. Monday's plan is the first.
fn mondays_form(ada: TestClient, mia: TestClient, titles: [book.Title]) -> BrowserTab {
  for title in titles { _ = booked(mia, request(title, "Rust", 6, 1, 5)) }

  wait_until(2, 9h)
  tab = ada.open_tab("/plan")
  tab.click("Other hours on Mon, Mar 1")
  tab
}

test "Enter adds the one book that matches, and doesn't save" {
  play(() => {
    (ada, mia) = (editor("ada", ["Rust"], 6), manager("mia"))
    tab = mondays_form(ada, mia, ["Alpha", "Beta"])
    tab.type("Alpha", "0")
    tab.type("Add another book", "Beta")
    tab.press("enter")
    expect sheet_on(ada, 1).times_recorded == 0 and tab.value("Add another book") == ""

    tab.type("Beta", "6")
    save(tab)
    expect standing(mia, "0000002") == "Done: 6 worked, 0 planned, 0 short"
    expect standing(mia, "0000001") == "In progress: 0 worked, 6 planned, 0 short"
  })
}

test "Enter and Save ask the editor to choose a book, until the field is cleared" {
  play(() => {
    (ada, mia, is_by_enter) = (editor("ada", ["Rust"], 6), manager("mia"), each(true, false))
    tab = mondays_form(ada, mia, ["Alpha", "Beta", "Beta Two"])
    for typed in ["Bet", "Zeta"] {
      tab.type("Add another book", typed)
      if is_by_enter { tab.press("enter") } else { save(tab) }
      expect sheet_on(ada, 1).times_recorded == 0 and tab.is_visible(choose_or_clear)
      expect tab.count(css("[role=option]")) == if typed == "Bet" { 2 } else { 0 }
    }

    tab.type("Add another book", "")
    expect not tab.is_visible(choose_or_clear)
    save(tab)
    expect sheet_on(ada, 1)
      == Timesheet { lines: [Line { book_id: "0000001", hours: 6 }], times_recorded: 1 }
  })
}

// `added` is the one book that the text leaves, if it does.
table Search  | text: Str | added: Str? {
  nothing     | ""        | none
  spaces      | " "       | none
  several     | "Beta"    | none
  one         | "two"     | "Beta Two"
  in_the_form | "Alpha"   | none
  unknown     | "Zeta"    | none
}

type Press = enter | shift_enter | enter_in_hours | save

test "a record is never saved from that field, or while it has text" {
  set_time_limit(5m)
  play(() => {
    (ada, mia, press) = (editor("ada", ["Rust"], 6), manager("mia"), each(Press.all))
    tab = mondays_form(ada, mia, ["Alpha", "Beta", "Beta Two"])
    is_in_field = press is :enter | :shift_enter
    var books: List<Text> = ["Alpha"]
    for search in Search.all {
      if search.text.is_blank() and not is_in_field { continue }
      tab.type("Add another book", search.text)
      match press {
        :enter => tab.press("enter")
        :shift_enter => tab.press("shift+enter")
        :enter_in_hours => tab.press_in("Alpha", "enter")
        :save => save(tab)
      }

      expect sheet_on(ada, 1).times_recorded == 0
      if is_in_field and search.added is some(title) {
        books.push(title)
        tab.type(title, "1")
      } else {
        expect tab.has_text(css("dialog .field-error"), "Choose a book")
      }

      expect tab.texts(css("dialog label")) == books + ["Add another book"]
    }
  })
}

test "Enter adds the book that the arrows chose, and no other" {
  play(() => {
    (ada, mia) = (editor("ada", ["Rust"], 6), manager("mia"))
    tab = mondays_form(ada, mia, ["Alpha", "Beta", "Beta Two"])
    tab.type("Add another book", "Bet")
    for key in ["down", "down", "enter"] { tab.press(key) }
    expect tab.count(css("dialog .field-error")) == 0

    // Beta is now the only choice, but nobody has asked for it.
    tab.press("enter")
    expect tab.texts(css("dialog label")) == ["Alpha", "Beta Two", "Add another book"]
  })
}
