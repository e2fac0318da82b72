import tasks
import server/scenarios { TestClient, anonymous, kill, start, wait }
import ./helpers/actions { add_booking, booked, change_booking }
import ./helpers/answers { short_by }
import ./helpers/cast { editor, invited, manager, signed_in }
import ./helpers/samples { request }
import ./main { play }

with scenarios

test "a book that won't fit is accepted with just the freelance hours that were reported" {
  play(() => {
    (_, _, mia) = (editor("ada", ["Rust", "Go"], 6), editor("ben", ["Go"], 4), manager("mia"))
    expect add_booking(mia, request("Goroutines", "Go", 10, 1, 2)) == ""

    // Ben can take 8 of those 10 hours from Ada, which leaves her 10 of her 12.
    rust = request("Ownership", "Rust", 15, 1, 2)
    expect add_booking(mia, rust) == short_by("5 hours")
    expect add_booking(mia, Request { ..rust, freelance_hours: 4 }) == short_by("1 hour more")
    expect add_booking(mia, Request { ..rust, freelance_hours: 5 }) == ""
    expect add_booking(mia, request("Monads", "Haskell", 7, 1, 30)) == short_by("7 hours")
  })
}

test "a request that makes no sense is explained" {
  play(() => {
    (_, mia) = (editor("ada", ["Rust"], 6), manager("mia"))
    expect add_booking(mia, request("A", "Rust", 1, -3, 0)) == "That day has already passed."
    expect add_booking(mia, request("A", "Rust", 1, 3, 2))
      == "The deadline can't be before the delivery."
    expect add_booking(mia, request("A", "Rust", 1, 1, 732)) == "We only plan 730 days ahead."
    expect add_booking(mia, Request { ..request("A", "Rust", 1, 1, 2), freelance_hours: 2 })
      == "A freelancer can't have more hours than the book needs."
    expect add_booking(mia, request("A", "Rust", 7, -30, 1)) == short_by("1 hour")
    expect add_booking(mia, request("A", "Rust", 1, 1, 731)) == ""
  })
}

test "four managers race for hours that only two can have" {
  play(() => {
    _ = editor("ada", ["Rust"], 6)
    managers = ["mia", "max", "meg", "moe"].map(name => manager(name))
    simulate(only: [], () => {
      replies =
        tasks.map_index(4, i => add_booking(managers[i], request("Book {i}", "Rust", 5, 1, 2)))
      expect replies.sorted() == ["", "", short_by("3 hours"), short_by("3 hours")]
    })
  })
}

test "a booking is saved once, even if the server crashes or its disk fails" {
  play(() => {
    (_, mia) = (editor("ada", ["Rust"], 6), manager("mia"))
    same_call = mia.with_header("idempotency-key", "first-booking")
    booking = Server.bookings.add(request("Ownership", "Rust", 4, 8, 9))
    _ = simulate(() => same_call.post_call(booking))
    _ = same_call.send(booking)
    kill()
    start([])
    expect add_booking(mia, request("Lifetimes", "Rust", 9, 8, 9)) == short_by("1 hour")
  })
}

test "a change may reuse the book's own hours but not another's, and canceling frees them" {
  play(() => {
    (_, mia) = (editor("ada", ["Rust"], 6), manager("mia"))
    (first, second) = (request("First", "Rust", 6, 1, 2), request("Second", "Rust", 4, 1, 2))
    (id, second_id) = (booked(mia, first), booked(mia, second))
    expect change_booking(mia, id, first, Request { ..first, hours: 11 }) == short_by("3 hours")

    mia.send(Server.bookings.cancel(second_id, Seen.of(second)))
    expect change_booking(mia, second_id, second, second) == "This booking has been canceled."
    expect change_booking(mia, id, first, Request { ..first, hours: 11 }) == ""

    // A screen that still shows the 6 hours can neither change nor cancel it.
    expect change_booking(mia, id, first, Request { ..first, hours: 2 }).contains("changed")
    expect mia.send(Server.bookings.cancel(id, Seen.of(first))) fails e
      and e.code == "changed_elsewhere"
  })
}

test "a change has to cover the work that's done" {
  play(() => {
    (_, mia) = (editor("ada", ["Rust", "Go"], 6), manager("mia"))
    was = request("A", "Rust", 10, 1, 2)
    id = booked(mia, was)
    wait(24h)
    expect change_booking(mia, id, was, request("A", "Rust", 5, 1, 2))
      == "Our editors have already worked 6 hours on this book."
    expect change_booking(mia, id, was, request("A", "Rust", 10, 2, 2))
      == "Work on this book began before that delivery day."
    expect change_booking(mia, id, was, request("A", "Go", 10, 1, 2))
      == "The specialty can't change once work has begun."
    expect change_booking(mia, id, was, request("A", "Rust", 13, 1, 2)) == short_by("1 hour")

    wait(24h)
    expect mia.send(Server.bookings.cancel(id, Seen.of(was))) fails e
      and e.message.contains("has passed")
    expect change_booking(mia, id, was, request("A", "Rust", 16, 1, 3)) == ""
  })
}

test "only a manager books, and only they or an admin change their booking" {
  play(() => {
    (ada, mia, (newcomer, _)) = (editor("ada", ["Rust"], 6), manager("mia"), invited("nat"))
    wanted = request("Ownership", "Rust", 4, 1, 2)
    id = booked(mia, wanted)
    expect anonymous().send(Server.bookings.add(wanted)) fails e and e.kind is :signed_out
    expect add_booking(ada, wanted) == "Only production managers can book hours."
    expect add_booking(newcomer, wanted) == "Only production managers can book hours."
    for other in [ada, newcomer, manager("max")] {
      expect other.send(Server.bookings.change(id, Edit.of(wanted, wanted))) fails e
        and e.kind is :forbidden
      expect other.send(Server.bookings.cancel(id, Seen.of(wanted))) fails e
        and e.kind is :forbidden
    }

    fewer = Request { ..wanted, hours: 2 }
    expect change_booking(signed_in("admin"), id, wanted, fewer) == ""
    mia.send(Server.bookings.cancel(id, Seen.of(fewer)))
  })
}
