// Holidays on the page. Ada has Rust, and 6 hours from Monday to Friday.
import test_tabs { BrowserTab, css }
import server/scenarios
import ./account { signed_in }
import ./allocation { march }
import ./book { request }
import ./bookings
import ./cast { editor }
import ./closing { standing, wait_until }
import ./holidays { add_holiday, listed }
import ./main { play }

with scenarios, test_tabs

fn fill_in(tab: BrowserTab, day: Int, name: Str) {
  tab.type(css("dialog [name=date]"), "{march(day)}")
  tab.type(css("dialog [name=name]"), name)
  tab.click("Save")
}

test "an admin adds a holiday under People once they've confirmed its cost, and removes it" {
  play(() => {
    (_, admin) = (editor("ada", ["Rust"], 6), signed_in("admin"))
    a = admin.send(Server.bookings.add(request("A", "Rust", 12, 1, 2)))
    tab = admin.open_tab("/people")
    expect tab.is_visible("There are no holidays yet.")
    tab.click("Add a holiday")
    fill_in(tab, 2, "Snow")
    expect tab.has_text(
      css("dialog .alert"),
      "This would leave “A” 6 hours short, even after moving other work.",
    )
    expect listed(admin).is_empty()

    tab.click("Save anyway")
    expect tab.texts(css(".holidays .name")) == ["Snow"] and tab.count(css("dialog")) == 0
    expect standing(admin, a) == "Short: 0 worked, 6 planned, 6 short"

    tab.click("Remove the holiday on Mar 2, 2027")
    tab.click("Remove")
    expect tab.is_visible("There are no holidays yet.")
    expect standing(admin, a) == "In progress: 0 worked, 12 planned, 0 short"
  })
}

test "the form says why a holiday is refused" {
  play(() => {
    admin = signed_in("admin")
    expect add_holiday(admin, 3) == ""
    tab = admin.open_tab("/people")
    tab.click("Add a holiday")
    (day, name, reason): (Int, Text, Text) = each(
      (0, "Late", "That day has already passed."),
      (3, "Again", "That day is already a holiday."),
      (4, " ", "Enter a name of up to 60 characters."),
      (4, "x".repeat(61), "Enter a name of up to 60 characters."),
    )
    fill_in(tab, day, name)
    expect tab.texts(css("dialog .field-error")) == [reason] and listed(admin).size == 1
  })
}

test "the holidays that are still to come are listed first, and only those can be removed" {
  play(() => {
    admin = signed_in("admin")
    for day in [9, 1, 3, 2] { expect add_holiday(admin, day, "Day {day}") == "" }
    wait_until(3, 9h)
    tab = admin.open_tab("/people")
    expect tab.texts(css(".holidays .name")) == ["Day 3", "Day 9", "Day 2", "Day 1"]
    expect tab.texts(css(".holidays tbody .row"))[..2]
      == ["Wednesday, March 3, 2027", "Tuesday, March 9, 2027"]
    expect tab.texts(css(".holidays .badge")) == ["Passed", "Passed"]
    expect tab.count(css(".holidays tbody button")) == 2
  })
}
