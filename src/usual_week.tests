// Changing the usual week on a day that has work. Ada has Rust, and 6 hours from Monday to Friday.
import calls { Edit }
import test_tabs { BrowserTab, css }
import server/scenarios
import server/scenarios { TestClient, becomes_true }
import ./days
import ./helpers/actions { booked, set_hours, set_profile, wait_until }
import ./helpers/answers { schedule, standing }
import ./helpers/cast { editor, manager }
import ./helpers/samples { request }
import ./helpers/screens { shown_on }
import ./main { play }
import ./profile { Profile }

with scenarios

const today_is_kept =
  "Today's plan is closed, so today keeps its 6 hours. To change that, press today in the calendar."

fn save_mondays(tab: BrowserTab, hours: Int) {
  tab.type("Mon", "{hours}")
  tab.click("Save")
}

fn take_mondays_off(client: TestClient) {
  shorter = Profile { specialties: ["Rust"], usual_week: [0, 6, 6, 6, 6, 0, 0] }
  expect set_profile(client, shorter) == ""
}

test "a usual week that's saved in the evening leaves that day's work, and says so" with test_tabs {
  play(() => {
    (ada, mia) = (editor("ada", ["Rust"], 6), manager("mia"))
    id = booked(mia, request("Alpha", "Rust", 6, 1, 5))
    wait_until(1, 17h)
    tab = ada.open_tab("/hours")
    save_mondays(tab, 0)
    expect schedule(mia, id) == ["ada 6 h on 1"] and tab.is_visible(today_is_kept)
    expect tab.texts(css("[data-date='2027-03-01'].is-set .amount")) == ["6 h"]
    expect tab.texts(css("[data-date='2027-03-08'] .amount")) == ["Off"]
    tab.close()

    wait_until(2, 9h)
    expect standing(mia, id) == "Done: 6 worked, 0 planned, 0 short"
    expect ada.open_tab("/plan").texts(css(".unrecorded .date")) == ["Mon, Mar 1"]
  })
}

test "an editor is only told that today keeps its hours if this save set it" with test_tabs {
  play(() => {
    (ada, mia) = (editor("ada", ["Rust"], 6), manager("mia"))
    id = booked(mia, request("Alpha", "Rust", 4, 1, 5))
    (is_set, mondays, has_today, is_told) =
      each((false, 4, 4, false), (false, 3, 6, true), (true, 3, 6, false))
    if is_set { expect set_hours(ada, 1, 6) == "" }

    // The screen shows another month, and was opened while today was still open.
    wait_until(1, 9h + 59m + 58s)
    tab = ada.open_tab("/hours?month=2027-05-01")
    wait_until(1, 10h)
    save_mondays(tab, mondays)
    expect tab.is_visible("Your specialties and usual week are saved.")
    expect tab.screen().contains("today keeps") == is_told
    expect ada.send(Server.days.my_month(none)).days[0].entry.hours == has_today
    expect schedule(mia, id) == ["ada 4 h on 1"]
  })
}

test "an editor who confirms a shortage on later days is still told about today" with test_tabs {
  play(() => {
    (ada, mia) = (editor("ada", ["Rust"], 6), manager("mia"))
    id = booked(mia, request("Alpha", "Rust", 34, 1, 8))
    wait_until(1, 17h)
    tab = ada.open_tab("/hours")
    save_mondays(tab, 0)
    expect tab.has_text(css("form .alert"), "“Alpha” 4 hours short")
    expect not tab.is_visible(today_is_kept) and tab.count(css(".is-set")) == 0

    tab.set_network(each(:ok, :lost_reply(1)))
    tab.click("Save anyway")
    expect becomes_true(10s, () => tab.is_visible(today_is_kept))
    expect standing(mia, id) == "Short: 0 worked, 30 planned, 4 short"
  })
}

test "a day that was kept can still be lowered by its own form" {
  play(() => {
    (ada, mia) = (editor("ada", ["Rust"], 6), manager("mia"))
    id = booked(mia, request("Alpha", "Rust", 6, 1, 5))
    wait_until(1, 17h)
    take_mondays_off(ada)
    wait_until(1, 17h + 30m)
    expect set_hours(ada, 1, 2) == "" and schedule(mia, id) == ["ada 2 h on 1", "ada 4 h on 2"]
  })
}

test "“Use my usual hours” takes the work off a day that was kept" with test_tabs {
  play(() => {
    (ada, mia) = (editor("ada", ["Rust"], 6), manager("mia"))
    id = booked(mia, request("Alpha", "Rust", 6, 1, 5))
    wait_until(1, 17h)
    tab = ada.open_tab("/hours")
    save_mondays(tab, 0)
    expect schedule(mia, id) == ["ada 6 h on 1"]

    tab.click(css("[data-date='2027-03-01']"))
    tab.click("Use my usual hours")
    expect shown_on(tab, 1) == ["Off"] and schedule(mia, id) == ["ada 6 h on 2"]
  })
}

test "a usual week that's saved before 10:00 moves that day's work" {
  play(() => {
    (ada, mia) = (editor("ada", ["Rust"], 6), manager("mia"))
    id = booked(mia, request("Alpha", "Rust", 6, 1, 5))
    if each(false, true) { wait_until(1, 9h + 59m) }
    take_mondays_off(ada)
    expect schedule(mia, id) == ["ada 6 h on 2"]
  })
}
