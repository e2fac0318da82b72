// Holidays on the page. Ada has Rust, and 6 hours from Monday to Friday.
import test_tabs { BrowserTab, css }
import server/scenarios
import server/scenarios { kill, start }
import ./helpers/actions { add_holiday, booked, record, wait_until }
import ./helpers/answers { listed_holidays, standing, would_leave }
import ./helpers/cast { editor, signed_in }
import ./helpers/samples { march, request }
import ./helpers/screens { expect_inside, own_day, shown_on, team_day }
import ./main { play }

with scenarios, test_tabs

fn fill_in(tab: BrowserTab, day: Int, name: Str) {
  tab.type(css("dialog [name=date]"), "{march(day)}")
  tab.type(css("dialog [name=name]"), name)
  tab.click("Save")
}

test "an admin adds a holiday under People once they've confirmed its cost, and removes it" {
  play(() => {
    (_, admin) = (editor("ada", ["Rust"], 6), signed_in("admin"))
    a = booked(admin, request("A", "Rust", 12, 1, 2))
    tab = admin.open_tab("/people")
    expect tab.is_visible("There are no holidays yet.")
    tab.click("Add a holiday")
    fill_in(tab, 2, "Snow")
    expect tab.has_text(css("dialog .alert"), would_leave("“A” 6 hours short"))
    expect listed_holidays(admin).is_empty()

    tab.click("Save anyway")
    expect tab.texts(css(".holidays .name")) == ["Snow"] and tab.count(css("dialog")) == 0
    expect standing(admin, a) == "Short: 0 worked, 6 planned, 6 short"

    tab.click("Remove the holiday on Mar 2, 2027")
    tab.click("Remove")
    expect tab.is_visible("There are no holidays yet.")
    expect standing(admin, a) == "In progress: 0 worked, 12 planned, 0 short"
  })
}

test "the form says why a holiday is refused" {
  play(() => {
    admin = signed_in("admin")
    expect add_holiday(admin, 3) == ""
    tab = admin.open_tab("/people")
    tab.click("Add a holiday")
    (day, name, reason): (Int, Text, Text) = each(
      (0, "Late", "That day has already passed."),
      (3, "Again", "That day is already a holiday."),
      (4, " ", "Enter a name of up to 60 characters."),
      (4, "x".repeat(61), "Enter a name of up to 60 characters."),
    )
    fill_in(tab, day, name)
    expect tab.texts(css("dialog .field-error")) == [reason] and listed_holidays(admin).size == 1
  })
}

test "the holidays that are still to come are listed first, and only those can be removed" {
  play(() => {
    admin = signed_in("admin")
    for day in [9, 1, 3, 2] { expect add_holiday(admin, day, "Day {day}") == "" }
    wait_until(3, 9h)
    tab = admin.open_tab("/people")
    expect tab.texts(css(".holidays .name")) == ["Day 3", "Day 9", "Day 2", "Day 1"]
    expect tab.texts(css(".holidays tbody .row"))[..2]
      == ["Wednesday, March 3, 2027", "Tuesday, March 9, 2027"]
    expect tab.texts(css(".holidays .badge")) == ["Passed", "Passed"]
    expect tab.count(css(".holidays tbody button")) == 2
  })
}

test "My plan, My hours and Team show a holiday's name on its day" {
  play(() => {
    ada = editor("ada", ["Rust"], 6)
    expect add_holiday(signed_in("admin"), 3, "Founders' Day") == ""
    tab = ada.open_tab("/plan")
    expect [2, 3, 4].map(day => own_day(tab, day))
      == [["6 h free"], ["Founders' Day"], ["6 h free"]]
    expect tab.texts(css(".today")) == ["Nothing is planned for you today."]
    tab.click("My hours")
    expect [2, 3, 4].map(day => shown_on(tab, day)) == [["6 h"], ["Off", "Founders' Day"], ["6 h"]]
    tab.click("Team")
    expect team_day(tab, 1, 3) == ["Founders' Day"] and tab.count(css(".holiday")) == 1
    expect tab.is_visible("0 hours on books, 24 still free")

    wait_until(3, 9h)
    tab.visit("/plan?week=2027-03-08")
    expect tab.texts(css(".today")) == ["The office is shut today: Founders' Day"]
  })
}

test "a holiday that has passed keeps its name after a restart, beside any work that's recorded" {
  play(() => {
    (ada, admin) = (editor("ada", ["Rust"], 6), signed_in("admin"))
    a = booked(admin, request("A", "Rust", 6, 1, 2))
    expect add_holiday(admin, 1) == ""
    wait_until(2, 9h)
    expect record(ada, 1, [(a, 2)]) == ""
    kill()
    start([])
    tab = ada.open_tab("/team")
    expect team_day(tab, 1, 1) == ["Snow", "2 h A"] and team_day(tab, 1, 2) == ["4 h A", "2 h free"]
    tab.click("My plan")
    expect own_day(tab, 1) == ["Snow", "2 h A"]
    tab.click("My hours")
    expect shown_on(tab, 1) == ["2 h done", "Snow"]
  })
}

test "a holiday at the weekend gets a column on Team" {
  play(() => {
    ada = editor("ada", ["Rust"], 6)
    expect add_holiday(signed_in("admin"), 7) == ""
    tab = ada.open_tab("/team")
    expect tab.texts(css(".board thead th"))[5..] == ["Fri 5", "Sun 7", "Free"]
    expect team_day(tab, 1, 6) == ["Snow"]
  })
}

test "an editor who sets a run of days from a holiday is told that it stays one" {
  play(() => {
    tab = editor("ada", ["Rust"], 6).open_tab("/plan")
    expect add_holiday(signed_in("admin"), 3) == ""
    tab.click("My hours")
    tab.click(css("[data-date='2027-03-03']"))
    expect tab.has_text(css("dialog .alert"), "only count if that holiday is removed")
    expect tab.value("Hours") == "6"
    tab.type("Hours", "4")
    tab.type("Repeat through", "2027-03-04")
    tab.click(css("dialog button", text: "Save"))
    expect shown_on(tab, 3) == ["Off", "Snow"] and shown_on(tab, 4) == ["4 h"]
  })
}

test "the longest name stays inside whatever shows it" {
  set_time_limit(5m)
  play(() => {
    (ada, admin, name) = (editor("ada", ["Rust"], 6), signed_in("admin"), "W".repeat(60))
    expect add_holiday(admin, 1, name) == ""
    own = ada.open_tab("/plan")
    expect_inside(own, ".today p", name)
    for screen in ["My plan", "Team", "My hours"] {
      own.click(screen)
      expect_inside(own, ".holiday", name)
    }

    own.click(css("[data-date='2027-03-01']"))
    expect_inside(own, "dialog .alert", name)

    people = admin.open_tab("/people")
    expect_inside(people, ".holidays .name", name)
    people.click("Remove the holiday on Mar 1, 2027")
    expect_inside(people, "dialog", name)
  })
}
