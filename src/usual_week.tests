// Changing the usual week on a day that has work. Ada has Rust, and 6 hours from Monday to Friday.
import calls { Edit }
import test_tabs { BrowserTab, css }
import server/scenarios
import server/scenarios { TestClient }
import ./account { signed_in }
import ./availability
import ./book { request }
import ./bookings
import ./cast { editor, manager, weekdays }
import ./closing { schedule, set_hours, standing, wait_until }
import ./days
import ./main { play }
import ./profile { DayHours, Profile }

with scenarios

const today_is_kept =
  "Today's plan is closed, so today keeps its 6 hours. To change that, press today in the calendar."

fn save_mondays(tab: BrowserTab, hours: Int) {
  tab.type("Mon", "{hours}")
  tab.click("Save")
}

fn take_mondays_off(client: TestClient) {
  usual = weekdays(["Rust"], 6)
  shorter = Profile { ..usual, usual_week: [0, 6, 6, 6, 6, 0, 0] }
  _ = client.send(Server.availability.save_profile(Edit.of(usual, shorter)))
}

test "a usual week that's saved in the evening leaves that day's work, and says so" with test_tabs {
  play(() => {
    (ada, mia) = (editor("ada", ["Rust"], 6), manager("mia"))
    id = mia.send(Server.bookings.add(request("Alpha", "Rust", 6, 1, 5)))
    wait_until(1, 17h)
    tab = ada.open_tab("/hours")
    save_mondays(tab, 0)
    expect schedule(mia, id) == ["ada 6 h on 1"] and tab.is_visible(today_is_kept)
    expect tab.texts(css("[data-date='2027-03-01'].is-set .amount")) == ["6 h"]
    expect tab.texts(css("[data-date='2027-03-08'] .amount")) == ["Off"]
    tab.close()

    wait_until(2, 9h)
    expect standing(mia, id) == "Done: 6 worked, 0 planned, 0 short"
    expect ada.open_tab("/plan").texts(css(".unrecorded .date")) == ["Mon, Mar 1"]
  })
}

test "a day that was kept can still be lowered by its own form" {
  play(() => {
    (ada, mia) = (editor("ada", ["Rust"], 6), manager("mia"))
    id = mia.send(Server.bookings.add(request("Alpha", "Rust", 6, 1, 5)))
    wait_until(1, 17h)
    take_mondays_off(ada)
    wait_until(1, 17h + 30m)
    expect set_hours(ada, 1, 2) == "" and schedule(mia, id) == ["ada 2 h on 1", "ada 4 h on 2"]
  })
}

test "a usual week that's saved before 10:00 moves that day's work" {
  play(() => {
    (ada, mia) = (editor("ada", ["Rust"], 6), manager("mia"))
    id = mia.send(Server.bookings.add(request("Alpha", "Rust", 6, 1, 5)))
    if each(false, true) { wait_until(1, 9h + 59m) }
    take_mondays_off(ada)
    expect schedule(mia, id) == ["ada 6 h on 2"]
  })
}
