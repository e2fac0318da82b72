// Changing a book after its deadline. Ada has Rust, and 6 hours from Monday to Friday.
import test_tabs { css }
import server/scenarios
import server/scenarios { TestClient }
import ./book { Request }
import ./helpers/actions { add_booking, booked, change_booking, record, wait_until }
import ./helpers/answers { short_by, standing, would_leave }
import ./helpers/cast { editor, manager, signed_in }
import ./helpers/samples { march, request }
import ./helpers/screens { figures }
import ./main { play }
import ./quotes

with scenarios

// It's then Wednesday, and A was due on Tuesday. Returns its id.
fn end_four_short(ada: TestClient, mia: TestClient) -> Text {
  id = booked(mia, request("A", "Rust", 12, 1, 2))
  wait_until(3, 9h)
  expect record(ada, 2, [(id, 2)], would_leave("“A” 4 hours short")) == ""
  id
}

test "a book that ended short is given to a freelancer, by its form and from its page"
    with test_tabs {
  play(() => {
    (ada, mia) = (editor("ada", ["Rust"], 6), manager("mia"))
    id = end_four_short(ada, mia)
    tab = mia.open_tab("/books/{id}/change")
    tab.type("Of which freelance", "3")
    expect tab.is_visible("1 hour short")
    tab.click("Save changes")
    tab.click("Books")
    expect tab.texts(css(".alert")) == ["A ended 1 hour short on Mar 2, 2027."]

    tab.click("A")
    tab.click("Give 1 hour to a freelancer")
    expect figures(tab) == ["12 h", "8 h", "0 h", "4 h", "0 h"] and tab.is_visible("Done")
    expect tab.has_text(css("hgroup"), "to Mar 2, 2027") and tab.count(css(".alert")) == 0
    tab.click("Books")
    expect tab.count(css(".alert")) == 0
  })
}

test "a book that ended short can be renamed but not canceled, and is done once it needs less"
    with test_tabs {
  play(() => {
    (ada, mia, was) = (editor("ada", ["Rust"], 6), manager("mia"), request("A", "Rust", 12, 1, 2))
    (id, renamed) = (end_four_short(ada, mia), Request { ..was, title: "B" })
    expect change_booking(mia, id, was, renamed) == ""
    tab = mia.open_tab("/books")
    expect tab.texts(css(".alert")) == ["B ended 4 hours short on Mar 2, 2027."]
    tab.click("B")
    expect not tab.is_visible("Cancel booking")

    tab.click("Change booking")
    tab.type("Checking hours", "8")
    tab.click("Save changes")
    expect standing(mia, id) == "Done: 8 worked, 0 planned, 0 short"
    tab.click("Books")
    expect tab.count(css(".alert")) == 0
  })
}

test "a book that has ended can't be left shorter, lose work, or get another past deadline" {
  play(() => {
    (ada, mia, was) = (editor("ada", ["Rust"], 6), manager("mia"), request("A", "Rust", 12, 1, 2))
    (id, done) = (end_four_short(ada, mia), Request { ..was, freelance_hours: 4 })
    expect change_booking(mia, id, was, done) == ""
    expect change_booking(mia, id, done, Request { ..done, freelance_hours: 5 })
      == "Our editors have already worked 8 hours on this book."
    expect change_booking(mia, id, done, Request { ..done, hours: 13 }) == short_by("1 hour more")
    expect change_booking(mia, id, done, Request { ..done, deadline: march(1) })
      == "That day has already passed."
    expect add_booking(mia, done) == "That day has already passed."
    expect mia.send(Server.quotes.quote(none, done)) fails e and e.field == "deadline"
    expect standing(mia, id) == "Done: 8 worked, 0 planned, 0 short"
  })
}

test "a quote for a book that ended short suggests a deadline that's still open" {
  play(() => {
    (ada, mia) = (editor("ada", ["Rust"], 6), manager("mia"))
    id = end_four_short(ada, mia)
    (day, time, expected): (Int, Duration, Int?) = each((4, 9h, 4), (5, 10h, 8), (93, 9h, none))
    wait_until(day, time)
    quote = signed_in("mia").send(Server.quotes.quote(id, request("A", "Rust", 12, 1, 2)))
    expect quote.tally.short == 4 and quote.fitting_deadline == expected.map(it => march(it))
  })
}

test "only someone who could change a book that ended short is offered its button" with test_tabs {
  play(() => {
    (ada, mia) = (editor("ada", ["Rust"], 6), manager("mia"))
    id = end_four_short(ada, mia)
    tab = each(ada, manager("max")).open_tab("/books/{id}")
    expect tab.texts(css(".alert"))
      == ["This book's deadline has passed. A freelancer has to supply 4 hours."]
  })
}
