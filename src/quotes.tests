import server/scenarios
import ./allocation { march }
import ./book { request }
import ./bookings
import ./bookings { refusal, short_by }
import ./cast { editor, manager }
import ./main { play }

with scenarios

fn as_texts(list: [NamedHours]) -> List<Text> { list.map(item => "{item.name} {item.hours}") }

test "a quote says who would work, what would move, and which deadline would fit" {
  play(() => {
    (_, _, mia) = (editor("ada", ["Rust", "Go"], 6), editor("ben", ["Go"], 4), manager("mia"))
    expect refusal(mia, request("Goroutines", "Go", 10, 4, 5)) == ""
    found = mia.send(Server.quotes.quote(none, request("Ownership", "Rust", 17, 4, 5)))
    expect found.tally == Tally { worked: 0, planned: 10, freelance: 0, short: 7 }
    expect as_texts(found.editors) == ["ada 10"] and as_texts(found.moved) == ["Goroutines 8"]

    // The 6th and 7th are a weekend, and the 8th has only 6 hours.
    expect found.fitting_deadline == march(9)
    expect refusal(mia, request("Ownership", "Rust", 17, 4, 8)) == short_by("1 hour")
    expect refusal(mia, request("Ownership", "Rust", 17, 4, 9)) == ""
  })
}

test "no deadline is suggested if none would help, or could be booked" {
  play(() => {
    (_, mia) = (editor("ada", ["Rust"], 6), manager("mia"))
    hopeless = each(request("A", "Haskell", 1, 1, 2), request("A", "Rust", 7, 731, 731))
    expect mia.send(Server.quotes.quote(none, hopeless)).fitting_deadline is none
  })
}

test "only someone who could make a booking gets a quote for it" {
  play(() => {
    (ada, wanted) = (editor("ada", ["Rust"], 6), request("A", "Rust", 1, 1, 2))
    id = manager("mia").send(Server.bookings.add(wanted))
    expect ada.send(Server.quotes.quote(none, wanted)) fails e and e.kind is :forbidden
    expect manager("max").send(Server.quotes.quote(id, wanted)) fails e and e.kind is :forbidden
  })
}
