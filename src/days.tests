import tasks
import test_tabs { BrowserTab, css }
import server/scenarios
import server/scenarios { TestClient, wait }
import ./availability
import ./bookings
import ./helpers/actions { add_booking, take_day_off }
import ./helpers/answers { short_by }
import ./helpers/cast { editor, invited, manager }
import ./helpers/samples { march, request }
import ./helpers/screens { shown_on }
import ./main { play }
import ./profile { Profile }

with scenarios

fn hours(count: DayHours) -> DayEntry { DayEntry { hours: count } }

// The hours of the first eight days of March.
fn first_days(client: TestClient) -> List<Int> {
  client.send(Server.days.my_month(none)).days[..8].map(day => Int(day.entry.hours))
}

test "a run of days skips the weekend, touches nobody else, and can be undone" {
  play(() => {
    (ada, ben) = (editor("ada", ["Rust"], 6), editor("ben", ["Go"], 5))
    _ = ada.send(Server.days.set(march(4), Edit.of(hours(6), hours(2)), march(8)))
    expect first_days(ada) == [6, 6, 6, 2, 2, 0, 0, 2]
    expect first_days(ben) == [5, 5, 5, 5, 5, 0, 0, 5]

    _ = ada.send(Server.days.set(march(6), Edit.of(hours(0), hours(3))))
    ada.send(Server.days.reset(march(3), march(4)))
    expect first_days(ada) == [6, 6, 6, 6, 2, 3, 0, 2]
    expect add_booking(manager("mia"), request("A", "Rust", 10, 5, 8)) == short_by("3 hours")
  })
}

test "with no usual week, a run covers its first day and each later weekday" {
  play(() => {
    cy = editor("cy", ["Rust"], 0)
    _ = cy.send(Server.days.set(march(2), Edit.of(hours(0), hours(4)), march(8)))
    expect first_days(cy) == [0, 4, 4, 4, 4, 0, 0, 4]
  })
}

type FirstDay = Int where 1 <= it <= 7
type Length = Int where 0 <= it <= 9

test "a run replaces just the days that it covers, whatever the usual week" (
  runs: [(FirstDay, Length, DayHours); 6],
) {
  // Each usual week comes with the days, from Monday, that a run of hours should go on to.
  (usual_week, covered): (profile.UsualWeek, Str) = each(
    ([0, 0, 0, 0, 0, 0, 0], "xxxxx.."),
    ([6, 0, 6, 0, 0, 0, 0], "x.x...."),
    ([0, 0, 0, 0, 0, 0, 1], "......x"),
  )
  play(() => {
    (cy, _) = invited("cy", :editor)
    _ = cy.send(Server.availability.save_profile(Edit.of(Profile {}, Profile { usual_week })))
    var expected = List.filled_by(21, at => hours(usual_week[at % 7]))
    for number, run in runs {
      (first, length, count) = run
      entry = DayEntry { hours: count, note: "Run {number}" }
      _ = cy.send(
        Server.days.set(march(first), Edit.of(expected[first - 1], entry), march(first + length))
      )
      for day in first..=first + length {
        if day == first or count == 0 or covered[(day - 1) % 7] == 'x' { expected[day - 1] = entry }
      }

      expect cy.send(Server.days.my_month(none)).days[..21].map(day => day.entry) == expected
    }
  })
}

test "a day off that leaves a book short is only saved once it's confirmed" {
  play(() => {
    ada = editor("ada", ["Rust"], 6)
    expect add_booking(manager("mia"), request("A", "Rust", 14, 1, 3)) == ""
    expect ada.send(Server.days.set(march(2), Edit.of(hours(6), hours(0)))) fails e
      and e.message.contains("“A” 2 hours short")
    expect first_days(ada)[1] == 6
    take_day_off(ada, 2)
    expect first_days(ada)[1] == 0
  })
}

test "if a booking races a day off, just one of them gets the day" {
  play(() => {
    (ada, mia) = (editor("ada", ["Rust"], 6), manager("mia"))
    statuses = simulate(only: [], () => {
      tasks.map_index(2, i => {
        if i == 0 {
          return mia.post_call(Server.bookings.add(request("A", "Rust", 4, 2, 2))).status()
        }

        ada.post_call(Server.days.set(march(2), Edit.of(hours(6), hours(0)))).status()
      })
    })

    expect statuses.sorted() == [200, 400]
  })
}

test "a day that has ended, a backward run and an outdated form are refused" {
  play(() => {
    (ada, day_off) = (editor("ada", ["Rust"], 6), Edit.of(hours(6), hours(0)))
    wait(24h)
    expect ada.send(Server.days.set(march(1), day_off)) fails e
      and e.message == "That day has already passed."
    expect ada.send(Server.days.reset(march(1))) fails e
      and e.message == "That day has already passed."
    expect ada.send(Server.days.set(march(5), day_off, march(4))) fails e
      and e.message == "The last day can't be before the first."
    expect ada.send(Server.days.set(march(5), day_off, march(9_000))) fails e
      and e.message == "We only plan 730 days ahead."
    expect ada.send(Server.days.set(march(5), Edit.of(hours(3), hours(1)))) fails e
      and e.message.contains("changed")
  })
}

test "nobody but an editor has days to set" {
  play(() => {
    (other, _) = invited("max", each(:newcomer, :manager, :admin))
    expect other.send(Server.days.set(march(2), Edit.of(hours(0), hours(8)))) fails e
      and e.kind is :forbidden
    expect other.send(Server.days.reset(march(2))) fails e and e.kind is :forbidden
  })
}

// ## Through the page

test "the calendar shows each day's hours, and only this editor's work" with test_tabs {
  play(() => {
    (ada, _, mia) = (editor("ada", ["Rust"], 6), editor("ben", ["Go"], 5), manager("mia"))
    expect add_booking(mia, request("A", "Rust", 10, 1, 3)) == ""
      and add_booking(mia, request("B", "Go", 15, 1, 3)) == ""
    wait(24h)
    tab = ada.open_tab("/hours")
    expect shown_on(tab, 1) == ["6 h done"] and tab.is_disabled(css("[data-date='2027-03-01']"))
    expect shown_on(tab, 2) == ["6 h", "4 planned"] and shown_on(tab, 3) == ["6 h"]
    expect tab.count(css("[data-date='2027-03-02'] .planned[style*='66.6']")) == 1
    expect shown_on(tab, 6) == ["Off"] and tab.count(css(".day")) == 35

    tab.click("Next month")
    tab.click("Next month")
    expect tab.is_visible("May 2027") and tab.count(css(".day")) == 42
    tab.click("This month")
    tab.click("Previous month")
    expect tab.is_visible("February 2027") and tab.count(css(".day")) == 28
  })
}

test "an editor is told which days a run replaces and skips" with test_tabs {
  play(() => {
    (tab, hint) = (editor("ada", ["Rust"], 6).open_tab("/hours"), css("dialog small"))
    tab.click(css("[data-date='2027-03-02']"))
    expect tab.count(hint) == 0
    tab.type("Repeat through", "2027-03-08")
    expect tab.has_text(hint, "skips the later days that you don't usually work")
    tab.type("Hours", "0")
    expect tab.texts(hint) == ["This replaces those days' hours and notes."]
  })
}

test "an editor with no usual week is told that a run covers the weekdays" with test_tabs {
  play(() => {
    (tab, hint) = (editor("cy", ["Rust"], 0).open_tab("/hours"), css("dialog small"))
    tab.click(css("[data-date='2027-03-02']"))
    tab.type("Repeat through", "2027-03-08")
    expect tab.texts(hint) == ["This replaces those days' hours and notes."]
    tab.type("Hours", "4")
    expect tab.has_text(hint, "covers this day and each later Monday to Friday")
    expect not tab.has_text(hint, "skips")
    tab.click(css("dialog button", text: "Save"))
    expect [5, 6, 8].map(day => shown_on(tab, day)) == [["4 h"], ["Off"], ["4 h"]]
  })
}

test "an editor takes days off despite a warning, and then gives one back" with test_tabs {
  play(() => {
    ada = editor("ada", ["Rust"], 6)
    expect add_booking(manager("mia"), request("A", "Rust", 10, 1, 3)) == ""
    tab = ada.open_tab("/hours")
    tab.click(css("[data-date='2027-03-02']"))
    tab.type("Hours", "0")
    tab.type("Repeat through", "2027-03-03")
    tab.type("Private note", "Flu")
    tab.click(css("dialog button", text: "Save"))
    expect tab.has_text(css(".alert"), "“A” 4 hours short")
    tab.click("Save anyway")
    expect shown_on(tab, 2) == ["Off", "Flu"] and shown_on(tab, 3) == ["Off", "Flu"]

    tab.click(css("[data-date='2027-03-03']"))
    tab.click("Use my usual hours")
    expect shown_on(tab, 2) == ["Off", "Flu"] and shown_on(tab, 3) == ["6 h", "4 planned"]
  })
}
