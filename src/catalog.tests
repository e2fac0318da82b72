import calls { Edit, Seen }
import test_tabs { BrowserTab, css }
import server/scenarios
import server/scenarios { wait }
import ./bookings
import ./helpers/actions { booked, record, take_day_off }
import ./helpers/answers { would_leave }
import ./helpers/cast { editor, manager, signed_in }
import ./helpers/samples { request }
import ./helpers/screens { column, figures }
import ./main { play }

with scenarios

test "the list spells a specialty as the editors do" {
  play(() => {
    (_, mia) = (editor("ada", ["Rust"], 6), manager("mia"))
    _ = booked(mia, request("Ownership", " rust", 1, 1, 3))
    expect mia.send(Server.catalog.list(:current))[0].request.specialty == "Rust"
  })
}

test "the list shows where each book's hours stand, as the days pass" with test_tabs {
  play(() => {
    (ada, mia) = (editor("ada", ["Rust"], 6), manager("mia"))
    expect mia.send(Server.catalog.list(:current)).is_empty()
    _ = booked(mia, Request { ..request("Later", "Rust", 9, 8, 9), freelance_hours: 2 })

    _ = booked(mia, request("Tight", "Rust", 17, 1, 3))
    take_day_off(ada, 3)
    wait(24h)

    tab = mia.open_tab("/")
    expect column(tab, 1) == ["Tight", "Later"] and column(tab, 3) == ["mia", "mia"]
    expect column(tab, 5) == ["Mar 3, 2027", "Mar 9, 2027"] and column(tab, 6) == ["17 h", "9 h"]
    expect column(tab, 7) == ["Short", "Awaiting delivery"]
    expect figures(tab) == ["2", "6 h", "13 h", "2 h", "5 h"]
    expect tab.texts(css(".alert")) == ["Tight needs 5 hours from a freelancer by Mar 3, 2027."]
    tab.close()

    wait(24h * 7)
    next_week = mia.open_tab("/books")
    expect column(next_week, 7) == ["In progress"]
      and figures(next_week) == ["1", "6 h", "1 h", "2 h", "0 h"]
    next_week.click("Past and canceled")
    expect column(next_week, 1) == ["Tight"] and column(next_week, 7) == ["Ended short"]
  })
}

test "a manager reads a book's schedule, and gives its shortage to a freelancer" with test_tabs {
  play(() => {
    (ada, mia) = (editor("ada", ["Rust"], 6), manager("mia"))
    id = booked(mia, Request { ..request("Tight", "Rust", 20, 1, 3), freelance_hours: 3 })

    take_day_off(ada, 2)
    wait(24h)

    tab = mia.open_tab("/books/{id}")
    expect column(tab, 1) == ["Mon, Mar 1", "Wed, Mar 3"] and column(tab, 2) == ["ada", "ada"]
    expect column(tab, 3) == ["Worked", "Planned"] and column(tab, 4) == ["6 h", "6 h"]
    expect figures(tab) == ["20 h", "6 h", "6 h", "3 h", "5 h"]
    expect tab.count(css(".bar .short[style*='25%']")) == 1

    tab.click("Give 5 hours to a freelancer")
    expect figures(tab) == ["20 h", "6 h", "6 h", "8 h", "0 h"] and tab.is_visible("In progress")
  })
}

test "only its manager is offered a booking's buttons, and canceling asks first" with test_tabs {
  play(() => {
    (ada, mia) = (editor("ada", ["Rust"], 6), manager("mia"))
    id = booked(mia, request("Ownership", "Rust", 8, 1, 3))
    for other in [ada, manager("max")] {
      theirs = other.open_tab("/books/{id}")
      expect theirs.is_visible("Ownership") and theirs.count(css("main header :is(a, button)")) == 0
    }

    tab = mia.open_tab("/books/{id}")
    tab.click("Cancel booking")
    tab.click("Keep it")
    expect figures(tab)[2] == "8 h"
    tab.click("Cancel booking")
    tab.click("Free its hours")
    expect tab.is_visible("Canceled") and figures(tab) == ["8 h", "0 h", "0 h", "0 h", "0 h"]
    tab.click("Books")
    expect tab.is_visible("There are no books here yet.")
  })
}

test "a book is done once its hours are worked, and can be canceled until its deadline"
    with test_tabs {
  play(() => {
    (_, mia) = (editor("ada", ["Rust"], 6), manager("mia"))
    id = booked(mia, request("Ownership", "Rust", 5, 1, 2))
    for shown in [
      ("In progress", "Planned", true), ("Done", "Worked", true), ("Done", "Worked", false),
    ] {
      (status, shift, can_cancel) = shown
      tab = mia.open_tab("/books/{id}")
      expect tab.is_visible(status) and column(tab, 3) == [shift]
      expect tab.is_visible("Cancel booking") == can_cancel
      tab.close()
      wait(24h)
    }
  })
}

test "a book's page tells recorded days from the others, and shows where they left the plan"
    with test_tabs {
  play(() => {
    (ada, mia) = (editor("ada", ["Rust"], 6), manager("mia"))
    id = booked(mia, request("A", "Rust", 18, 1, 5))
    (ben, note) = (editor("ben", ["Rust"], 0), css("section hgroup p"))
    wait(24h * 3)
    tab = mia.open_tab("/books/{id}")
    expect tab.is_visible("Done") and column(tab, 3) == ["Worked", "Worked", "Worked"]
    expect tab.texts(note) == ["18 worked hours have no record, and count as they were planned."]

    expect record(ada, 1, [(id, 6)]) == "" and record(ada, 2, [(id, 2)]) == ""
    tab.reload()
    expect tab.is_visible("In progress") and figures(tab) == ["18 h", "14 h", "4 h", "0 h", "0 h"]
    expect tab.texts(note) == ["6 worked hours have no record, and count as they were planned."]
    expect column(tab, 3) == ["Recorded", "Recorded", "Worked", "Planned"]
    expect column(tab, 4) == ["6 h", "6 h planned 2 h worked", "6 h", "4 h"]

    expect record(ada, 3, []) == "" and record(ben, 1, [(id, 3)]) == ""
    tab.reload()
    expect tab.texts(note) == ["Every worked hour has a record."]
    expect tab.texts(css("tbody tr > *")).chunks(4).map(row => row.join(" | ")) == [
      "Mon, Mar 1 | ada | Recorded | 6 h",
      "Mon, Mar 1 | ben | Recorded | 0 h planned 3 h worked",
      "Tue, Mar 2 | ada | Recorded | 6 h planned 2 h worked",
      "Wed, Mar 3 | ada | Recorded | 6 h planned 0 h worked",
      "Thu, Mar 4 | ada | Planned | 6 h",
      "Fri, Mar 5 | ada | Planned | 1 h",
    ]

    tab.resize(390, 800)
    expect tab.bounding_boxes(css("tbody td")).all(cell => cell.x + cell.width <= 390)
  })
}

test "the current Books names a book that ended short, until its deadline is moved" with test_tabs {
  play(() => {
    (ada, mia) = (editor("ada", ["Rust"], 6), manager("mia"))
    id = booked(mia, request("A", "Rust", 6, 1, 1))
    wait(24h * 2)
    expect record(ada, 1, [(id, 2)], would_leave("“A” 4 hours short")) == ""
    tab = mia.open_tab("/books")
    expect tab.texts(css(".alert")) == ["A ended 4 hours short on Mar 1, 2027."]
    tab.click("Past and canceled")
    expect column(tab, 7) == ["Ended short"] and tab.count(css(".alert")) == 0

    tab.click("Current")
    tab.click("A")
    tab.click("Change booking")
    tab.type("Deadline", "2027-03-04")
    tab.click("Save changes")
    expect column(tab, 1) == ["Mon, Mar 1", "Wed, Mar 3"] and column(tab, 4)[1] == "4 h"
    tab.click("Books")
    expect column(tab, 7) == ["In progress"] and tab.count(css(".alert")) == 0
  })
}

test "a book that ended short is named for 30 days, and one that's done or canceled isn't" {
  play(() => {
    (ada, mia) = (editor("ada", ["Rust"], 6), manager("mia"))
    dropped = request("Dropped", "Rust", 2, 2, 2)
    for wanted in [request("Done", "Rust", 6, 1, 1), request("Short", "Rust", 4, 2, 2), dropped] {
      _ = booked(mia, wanted)
    }

    take_day_off(ada, 2)
    mia.send(Server.bookings.cancel("0000003", Seen.of(dropped)))
    days_late = each(0, 1, 30, 31)
    wait(24h * (1 + days_late))
    named = signed_in("mia").send(Server.catalog.ended_short()).map(it => it.request.title)
    expect named == if days_late is 1 | 30 { ["Short"] } else { [] }
  })
}
