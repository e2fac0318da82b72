import test_tabs { BrowserTab, css }
import server/scenarios
import server/scenarios { TestClient, becomes_true, wait }
import ./bookings
import ./catalog
import ./helpers/actions { add_booking, booked, set_hours }
import ./helpers/answers { short_by, would_leave }
import ./helpers/cast { editor, manager }
import ./helpers/samples { march, request }
import ./helpers/screens { figures }
import ./main { play }

with scenarios

fn as_texts(list: [NamedHours]) -> List<Text> { list.map(item => "{item.name} {item.hours}") }

test "a quote says who would work, what would move, and which deadline would fit" {
  play(() => {
    (_, _, mia) = (editor("ada", ["Rust", "Go"], 6), editor("ben", ["Go"], 4), manager("mia"))
    expect add_booking(mia, request("Goroutines", "Go", 10, 4, 5)) == ""
    found = mia.send(Server.quotes.quote(none, request("Ownership", "Rust", 17, 4, 5)))
    expect found.tally == Tally { worked: 0, planned: 10, freelance: 0, short: 7 }
    expect as_texts(found.editors) == ["ada 10"] and as_texts(found.moved) == ["Goroutines 8"]

    // The 6th and 7th are a weekend, and the 8th has only 6 hours.
    expect found.fitting_deadline == march(9)
    expect add_booking(mia, request("Ownership", "Rust", 17, 4, 8)) == short_by("1 hour")
    expect add_booking(mia, request("Ownership", "Rust", 17, 4, 9)) == ""
  })
}

test "a quote for a change counts the hours that are already worked" {
  play(() => {
    (_, mia) = (editor("ada", ["Rust"], 6), manager("mia"))
    id = booked(mia, request("A", "Rust", 5, 1, 2))
    wait(24h)
    found = mia.send(Server.quotes.quote(id, request("A", "Rust", 13, 1, 2)))
    expect found.tally == Tally { worked: 5, planned: 6, freelance: 0, short: 2 }
    expect found.moved.is_empty() and found.fitting_deadline == march(3)
  })
}

test "no deadline is suggested if none would help, or could be booked" {
  play(() => {
    (_, mia) = (editor("ada", ["Rust"], 6), manager("mia"))
    hopeless = each(request("A", "Haskell", 1, 1, 2), request("A", "Rust", 7, 731, 731))
    expect mia.send(Server.quotes.quote(none, hopeless)).fitting_deadline is none
  })
}

test "a suggested deadline is at most 90 days after the one that was asked for" {
  play(() => {
    (_, mia) = (editor("ada", ["Rust"], 6), manager("mia"))
    most = mia.send(Server.quotes.quote(none, request("A", "Rust", 396, 1, 2)))
    expect most.tally.short == 384 and most.fitting_deadline == Date.of(2027, 5, 31)
    too_many = mia.send(Server.quotes.quote(none, request("A", "Rust", 397, 1, 2)))
    expect too_many.tally.short == 385 and too_many.fitting_deadline is none
  })
}

test "a quote takes no hours from another book while one is short, even to suggest a deadline" {
  play(() => {
    (ada, mia) = (editor("ada", ["Rust"], 6), manager("mia"))
    for wanted in [request("A", "Rust", 12, 1, 2), request("B", "Rust", 18, 3, 5)] {
      expect add_booking(mia, wanted) == ""
    }

    expect set_hours(ada, 2, 0, would_leave("“A” 6 hours short")) == ""
    found = mia.send(Server.quotes.quote(none, request("C", "Rust", 8, 1, 5)))
    expect found.tally.short == 8 and found.fitting_deadline == march(9)
  })
}

test "only someone who could make a booking gets a quote for it" {
  play(() => {
    (ada, wanted) = (editor("ada", ["Rust"], 6), request("A", "Rust", 1, 1, 2))
    id = booked(manager("mia"), wanted)
    expect ada.send(Server.quotes.quote(none, wanted)) fails e and e.kind is :forbidden
    expect manager("max").send(Server.quotes.quote(id, wanted)) fails e and e.kind is :forbidden
  })
}

// ## Through the page

// Fills in the form for a Rust book from tomorrow, which it suggests, to Wednesday.
fn filled_form(client: TestClient, title: Str, hours: Int) -> BrowserTab {
  tab = client.open_tab("/books")
  tab.click("Book hours")
  tab.type("Title", title)
  tab.type("Specialty", "ru")
  tab.click(css("[role=option]", text: "Rust"))
  tab.type("Checking hours", "{hours}")
  tab.type("Deadline", "2027-03-03")
  tab
}

test "a manager sees a shortage as they type, and books with a freelancer" with test_tabs {
  play(() => {
    (_, _, mia) = (editor("ada", ["Rust", "Go"], 6), editor("ben", ["Go"], 4), manager("mia"))
    expect add_booking(mia, request("Goroutines", "Go", 10, 2, 3)) == ""
    tab = filled_form(mia, "Ownership", 15)
    tab.type("Of which freelance", "1")
    expect tab.is_visible("4 hours short") and figures(tab) == ["0 h", "10 h", "1 h", "4 h"]
    expect tab.texts(css(".list li > *")) == ["ada", "10 h", "Goroutines", "8 h"]
    tab.click("Book these hours")
    expect tab.is_visible(short_by("4 hours more"))

    tab.click("Give 4 hours to a freelancer")
    expect tab.is_visible("It fits")
    tab.click("Book these hours")
    expect figures(tab) == ["15 h", "0 h", "10 h", "5 h", "0 h"]
  })
}

test "a specialty that's spaced another way is offered, and its book fits" with test_tabs {
  play(() => {
    (_, mia) = (editor("ada", ["Dev Ops"], 6), manager("mia"))
    pasted = each("Dev\u{a0}Ops", "DevOps", "dev  ops")
    expect add_booking(mia, request("Pipelines", pasted, 5, 2, 3)) == ""

    tab = mia.open_tab("/books/new")
    tab.type("Specialty", pasted)
    expect tab.texts(css("[role=option]")) == ["Dev Ops"]
  })
}

test "Enter books the specialty that was typed, and not one that's offered" with test_tabs {
  play(() => {
    (_, mia) = (editor("ada", ["Django", "Go", "JavaScript", "Rust"], 6), manager("mia"))
    (tab, typed) = (filled_form(mia, "A", 4), each("Go", "Java"))
    tab.type("Of which freelance", "4")
    tab.type("Specialty", typed)
    tab.press("enter")
    expect mia.send(Server.bookings.to_change("0000001")).specialty == typed
  })
}

test "a manager asks for more hours, and takes the suggested deadline" with test_tabs {
  play(() => {
    (_, mia) = (editor("ada", ["Rust"], 6), manager("mia"))
    tab = mia.open_tab("/books/{booked(mia, request("A", "Rust", 10, 2, 3))}")
    tab.click("Change booking")
    tab.type("Deadline", "2027-03-01")
    expect tab.is_visible("The deadline can't be before the delivery.")
    tab.type("Deadline", "2027-03-03")
    tab.type("Checking hours", "19")
    tab.click("Move the deadline to Fri, Mar 5")
    tab.click("Save changes")
    expect figures(tab) == ["19 h", "0 h", "19 h", "0 h", "0 h"]
    expect tab.has_text(css("hgroup"), "Mar 2, 2027 to Mar 5, 2027")
  })
}

test "of two managers who both see that a book fits, the second is told their shortage"
    with test_tabs {
  play(() => {
    _ = editor("ada", ["Rust"], 6)
    (quick, slow) = (filled_form(manager("mia"), "A", 8), filled_form(manager("max"), "B", 7))
    expect quick.is_visible("It fits") and slow.is_visible("It fits")
    slow.set_network(:late_request(2s))
    slow.click("Book these hours")
    quick.click("Book these hours")
    expect becomes_true(
      15s,
      () => slow.is_visible(short_by("3 hours")) and slow.is_visible("3 hours short"),
    )
    expect slow.value("Title") == "B" and figures(quick)[2] == "8 h"
  })
}

test "a book is booked once, whatever the network does" with test_tabs {
  play(() => {
    (_, mia) = (editor("ada", ["Rust"], 6), manager("mia"))
    tab = filled_form(mia, "Ownership", 4)
    tab.set_network(each(:lost_request(1), :lost_reply(1), :repeat(5s)))
    tab.click("Book these hours")
    wait(45s)
    expect mia.send(Server.catalog.list(:current)).size == 1 and tab.is_visible("Schedule")
  })
}
