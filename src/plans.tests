import calls { Edit }
import test_tabs { BrowserTab, css }
import server/scenarios
import server/scenarios { becomes_true, wait }
import ./days { DayEntry }
import ./helpers/actions { add_booking }
import ./helpers/cast { editor, id_of, invited, manager, signed_in }
import ./helpers/samples { march, request }
import ./helpers/screens { column, own_day, team_day }
import ./main { play }
import ./people

with scenarios, test_tabs

test "an editor's plan has their own work, and follows a booking that moves it" {
  play(() => {
    (ada, _, mia) = (editor("ada", ["Rust"], 6), editor("ben", ["Go"], 4), manager("mia"))
    expect add_booking(mia, request("Relaxed", "Rust", 7, 1, 5)) == ""
    expect add_booking(mia, request("Goroutines", "Go", 7, 1, 5)) == ""
    tab = ada.open_tab("/")
    expect own_day(tab, 1) == ["6 h Relaxed"] and own_day(tab, 2) == ["1 h Relaxed", "5 h free"]

    expect add_booking(mia, request("Urgent", "Rust", 4, 1, 1)) == ""
    expect becomes_true(15s, () => own_day(tab, 1) == ["4 h Urgent", "2 h Relaxed"])
    expect own_day(tab, 2) == ["5 h Relaxed", "1 h free"] and own_day(tab, 6) == ["Off"]
    expect tab.is_visible("11 hours on books, 19 still free")

    tab.click("Next week")
    expect tab.is_visible("Mar 8 to Mar 14, 2027")
      and tab.is_visible("0 hours on books, 30 still free")
    expect tab.texts(css(".today .task > *"))
      == ["4 hours", "Urgent", "Rust · Due today", "2 hours", "Relaxed", "Rust · Due Fri, Mar 5"]
  })
}

test "a new editor is asked for their specialties and hours" {
  play(() => {
    tab = invited("ada", :editor).0.open_tab("/")
    expect tab.is_visible("Nothing is planned for you today.")
    tab.click("Enter your specialties and hours")
    expect tab.address() == "/hours"
  })
}

test "the team's week has everyone's days, and keeps the work of someone who has left" {
  play(() => {
    (_, _, mia) = (editor("ben", ["Go"], 4), editor("ada", ["Rust", "Go"], 6), manager("mia"))
    expect add_booking(mia, request("Goroutines", "Go", 11, 1, 3)) == ""
    wait(24h)
    admin = signed_in("admin")
    admin.send(Server.people.set_disabled(id_of(admin, "ada"), true))

    tab = mia.open_tab("/team")
    expect tab.texts(css(".board thead th"))
      == ["Editor", "Mon 1", "Today", "Wed 3", "Thu 4", "Fri 5", "Free"]
    expect tab.texts(css(".who > *")) == ["ada", "Rust, Go", "ben", "Go"]
    expect team_day(tab, 1, 1) == ["6 h Goroutines"] and team_day(tab, 1, 2) == ["Off"]
    expect team_day(tab, 2, 1) == ["No books"] and team_day(tab, 2, 2) == ["4 h Goroutines"]
    expect team_day(tab, 2, 3) == ["1 h Goroutines", "3 h free"]
    expect column(tab, 7)[..2] == ["0 h", "11 h"]
      and tab.is_visible("11 hours on books, 11 still free")

    tab.visit("/team?week=9999-12-31")
    expect tab.is_visible("The calendar doesn't go that far.")
  })
}

test "a weekend day gets a column once someone has hours on it" {
  play(() => {
    ada = editor("ada", ["Rust"], 6)
    _ = ada.send(Server.days.set(march(7), Edit.of(DayEntry { hours: 0 }, DayEntry { hours: 2 })))
    tab = ada.open_tab("/team")
    expect tab.texts(css(".board thead th"))[5..] == ["Fri 5", "Sun 7", "Free"]
    expect column(tab, 7)[0] == "2 h free" and column(tab, 8)[0] == "32 h"
  })
}
