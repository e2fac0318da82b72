import test_tabs { css }
import server/scenarios
import server/scenarios { kill, move_clock, start, wait }
import ./bookings
import ./catalog
import ./helpers/actions { add_booking, booked, zone_change }
import ./helpers/answers { short_by }
import ./helpers/cast { editor, manager, signed_in }
import ./helpers/samples { request }
import ./main { play }

with scenarios

test "today's hours are gone once it's tomorrow in the zone that an admin chose" with test_tabs {
  play(() => {
    (_, admin) = (editor("ada", ["Rust"], 6), signed_in("admin"))
    wait(8h)
    tab = admin.open_tab("/people")
    expect tab.has_text(css("section"), "ends today, and that can't be undone")
    expect tab.has_text(css("section"), "10:00 or later closes today's plan, which can't be undone")
    tab.type("Time zone", "tokyo")
    tab.click(css("[role=option]", text: "Asia/Tokyo"))
    tab.click("Set time zone")
    expect tab.has_text(css("section"), "Tuesday, March 2, 2027 in Asia/Tokyo")
    expect add_booking(admin, request("A", "Rust", 8, 1, 2)) == short_by("2 hours")

    _ = admin.send(Server.time_zone.choose(zone_change("Asia/Tokyo", "UTC")))
    expect add_booking(admin, request("A", "Rust", 8, 1, 2)) == short_by("2 hours")
  })
}

test "neither a new zone nor a clock that's set back reopens a closed day" {
  play(() => {
    (_, admin) = (editor("ada", ["Rust"], 6), signed_in("admin"))
    wait(90m)
    if each(false, true) {
      _ = admin.send(Server.time_zone.choose(zone_change("UTC", "America/Denver")))
    } else {
      expect add_booking(admin, request("A", "Rust", 1, 2, 2)) == ""
      move_clock(-1h)
    }

    kill()
    start([])
    expect add_booking(admin, request("B", "Rust", 2, 1, 1)) == short_by("2 hours")
  })
}

test "only an admin chooses the zone, and it has to exist" {
  play(() => {
    expect manager("mia").send(Server.time_zone.choose(zone_change("UTC", "Asia/Tokyo"))) fails e
      and e.kind is :forbidden
    expect signed_in("admin").send(Server.time_zone.choose(zone_change("UTC", "Mars"))) fails e
      and e.message == "Choose a time zone from the list."
  })
}

test "a clock that's set back doesn't bring back a day that the plan has left behind" {
  play(() => {
    (_, mia) = (editor("ada", ["Rust"], 6), manager("mia"))
    wanted = request("A", "Rust", 10, 1, 2)
    id = booked(mia, wanted)
    wait(15h + 10m)
    expect add_booking(mia, request("B", "Rust", 1, 2, 2)) == ""

    move_clock(-1h)
    if each(false, true) {
      kill()
      start([])
    }

    mia.send(Server.bookings.cancel(id, calls.Seen.of(wanted)))
    expect mia.send(Server.catalog.details(id)).book.tally.worked == 6
    expect add_booking(mia, request("C", "Rust", 1, 1, 1)) == "That day has already passed."
  })
}
