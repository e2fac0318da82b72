// An editor records their days on My plan. Ada has Rust, and 6 hours from Monday to Friday.
import test_tabs { BrowserTab, css }
import server/scenarios
import ./account { signed_in }
import ./book { request }
import ./bookings
import ./cast { editor, manager }
import ./closing { standing, wait_until }
import ./main { play }
import ./records { record, sheet_on }

with scenarios, test_tabs

fn listed(tab: BrowserTab) -> List<Text> { tab.texts(css(".unrecorded .date")) }

test "My plan lists the planned days that have no record, and one press records one as planned" {
  play(() => {
    (ada, mia) = (editor("ada", ["Rust"], 6), manager("mia"))
    a = mia.send(Server.bookings.add(request("A", "Rust", 16, 1, 5)))
    ben = editor("ben", ["Rust"], 6)
    wait_until(4, 9h)
    bens = ben.open_tab("/plan")
    expect bens.is_visible("None of your planned days is waiting for a record.")
    bens.close()

    tab = ada.open_tab("/plan")
    expect listed(tab) == ["Mon, Mar 1", "Tue, Mar 2", "Wed, Mar 3"]
    expect tab.texts(css(".unrecorded .task")) == ["6 h A", "6 h A", "4 h A"]
    tab.click("As planned on Mon, Mar 1")
    expect listed(tab) == ["Tue, Mar 2", "Wed, Mar 3"] and sheet_on(ada, 1).times_recorded == 1
    expect standing(mia, a) == "Done: 16 worked, 0 planned, 0 short"
    tab.close()

    wait_until(17, 9h)
    expect listed(signed_in("ada").open_tab("/plan")) == ["Wed, Mar 3"]
  })
}

test "As planned doesn't replace a record that its screen hasn't heard of" {
  play(() => {
    (ada, mia) = (editor("ada", ["Rust"], 6), manager("mia"))
    a = mia.send(Server.bookings.add(request("A", "Rust", 6, 1, 5)))
    wait_until(2, 9h)
    tab = ada.open_tab("/plan")
    tab.set_network(:late_request(5s))
    tab.click("As planned on Mon, Mar 1")
    expect record(ada, 1, [(a, 2)]) == ""
    tab.set_network(:ok)
    wait_until(2, 9h + 20s)
    expect standing(mia, a) == "In progress: 2 worked, 4 planned, 0 short"
    expect tab.has_text(css("#notices"), "changed")
  })
}
