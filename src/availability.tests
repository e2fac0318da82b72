import test_tabs { css }
import server/scenarios
import ./book { request }
import ./cast { editor, manager }
import ./main { play }
import ./people { invited }
import ./quotes

with scenarios

test "only an editor has availability to change" {
  play(() => {
    (other, _) = invited("max", each(:newcomer, :manager, :admin))
    change = Edit.of(Profile {}, Profile { specialties: ["Rust"] })
    expect other.send(Server.availability.save_profile(change)) fails e
      and e.message == "Only editors have hours of their own."
  })
}

// ## Through the page

test "an editor enters their specialties and usual week" with test_tabs {
  play(() => {
    (ada, _) = invited("ada", :editor)
    tab = ada.open_tab("/hours")
    tab.type("Specialties", "Rust, Databases, rust,")
    tab.type("Mon", "6")
    tab.type("Sun", "25")
    tab.click("Save")
    expect tab.is_visible("Enter whole hours, from 0 to 24.")

    tab.type("Sun", "2")
    tab.click("Save")
    expect tab.is_visible("8 hours a week") and tab.count(css(".chip")) == 2
    expect ada.send(Server.availability.my_profile())
      == Profile { specialties: ["Rust", "Databases"], usual_week: [6, 0, 0, 0, 0, 0, 2] }
  })
}

test "Enter adds the specialty that was typed, and an arrow chooses another" with test_tabs {
  play(() => {
    _ = editor("ada", ["Rust", "Django", "Go", "JavaScript"], 6)
    (ben, mia) = (editor("ben", [], 6), manager("mia"))
    tab = ben.open_tab("/hours")
    for typed in ["Go", "Java", "go"] {
      tab.type("Specialties", typed)
      tab.press("enter")
    }

    tab.click("Save")
    expect ben.send(Server.availability.my_profile()).specialties == ["Go", "Java"]
    expect mia.send(Server.quotes.quote(none, request("A", "Go", 60, 1, 5))).tally.short == 0
    expect mia.send(Server.quotes.quote(none, request("A", "Django", 60, 1, 5))).tally.short == 30

    tab.type("Specialties", "Dj")
    tab.press("down")
    tab.press("enter")
    tab.click("Save")
    expect ben.send(Server.availability.my_profile()).specialties == ["Go", "Java", "Django"]
  })
}
