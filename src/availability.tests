import test_tabs { BrowserTab, css }
import server/scenarios
import ./helpers/cast { editor, invited, manager }
import ./helpers/samples { request }
import ./main { play }
import ./quotes

with scenarios

test "only an editor has availability to change" {
  play(() => {
    (other, _) = invited("max", each(:newcomer, :manager, :admin))
    change = Edit.of(Profile {}, Profile { specialties: ["Rust"] })
    expect other.send(Server.availability.save_profile(change)) fails e
      and e.message == "Only editors have hours of their own."
  })
}

// ## Through the page

test "an editor enters their specialties and usual week" with test_tabs {
  play(() => {
    (ada, _) = invited("ada", :editor)
    tab = ada.open_tab("/hours")
    tab.type("Specialties", "Rust, Databases, rust,")
    tab.type("Mon", "6")
    tab.type("Sun", "25")
    tab.click("Save")
    expect tab.is_visible("Enter whole hours, from 0 to 24.")

    tab.type("Sun", "2")
    tab.click("Save")
    expect tab.is_visible("8 hours a week") and tab.count(css(".chip")) == 2
    expect ada.send(Server.availability.my_profile())
      == Profile { specialties: ["Rust", "Databases"], usual_week: [6, 0, 0, 0, 0, 0, 2] }
  })
}

test "an editor has up to 20 specialties" with test_tabs {
  play(() => {
    ada = editor("ada", ["Rust"], 6)
    tab = ada.open_tab("/hours")
    for number in 1..=19 { tab.type("Specialties", "S{number},") }
    tab.click("Save")
    expect ada.send(Server.availability.my_profile()).specialties.size == 20

    tab.type("Specialties", "S20,")
    tab.click("Save")
    expect tab.has_text(css("form"), "Keep to 20 specialties.")
    expect ada.send(Server.availability.my_profile()).specialties.size == 20
  })
}

test "Enter adds the specialty that was typed, and an arrow chooses another" with test_tabs {
  play(() => {
    _ = editor("ada", ["Rust", "Django", "Go", "JavaScript"], 6)
    (ben, mia) = (editor("ben", [], 6), manager("mia"))
    tab = ben.open_tab("/hours")
    for typed in ["Go", "Java", "go"] {
      tab.type("Specialties", typed)
      tab.press("enter")
    }

    tab.click("Save")
    expect ben.send(Server.availability.my_profile()).specialties == ["Go", "Java"]
    expect mia.send(Server.quotes.quote(none, request("A", "Go", 60, 1, 5))).tally.short == 0
    expect mia.send(Server.quotes.quote(none, request("A", "Django", 60, 1, 5))).tally.short == 30

    tab.type("Specialties", "Dj")
    tab.press("down")
    tab.press("enter")
    tab.click("Save")
    expect ben.send(Server.availability.my_profile()).specialties == ["Go", "Java", "Django"]
  })
}

const team: List<Text> = ["Django", "Go", "Google Cloud", "JavaScript", "MySQL", "SQL", "SQLite"]

type Ending = enter | escape_and_enter | comma | leave | arrows | click

// Returns the specialty that was typed or chosen, which may be blank.
fn enter_specialty(tab: BrowserTab, typed: Str, ending: Ending) -> Text {
  tab.click("Specialties")
  tab.type("Specialties", typed)
  last_offered = tab.texts(css("[role=option]")).filter(name => team.has(name)).last()
  match (ending, last_offered) {
    (:arrows, some(name)) => {
      while tab.texts(active_option(tab)) != [name] { tab.press("down") }
      tab.press("enter")
      return name
    }
    (:click, some(name)) => {
      tab.click(css("[role=option]", text: name))
      return name
    }
    (:escape_and_enter, _) => for key in ["escape", "enter"] { tab.press(key) }
    (:comma, _) => tab.press(",")
    (:leave, _) => tab.press("tab")
    else => tab.press("enter")
  }

  typed.trim()
}

fn active_option(tab: BrowserTab) -> Text {
  css("[id='{tab.attribute("Specialties", "aria-activedescendant") else ""}']")
}

test "an editor is saved with just the specialties that they typed or chose" with test_tabs {
  set_time_limit(5m)
  play(() => {
    _ = editor("ada", team.map(name => profile.Specialty(name)), 6)
    (ben, ending) = (editor("ben", [], 6), each(Ending.all))
    tab = ben.open_tab("/hours")
    var meant = List<Text>()

    // Each of these is a part of some other specialty that the team has.
    for typed in ["", "  ", "Go", "Go", " g o ", "Java", "SQL"] {
      name = enter_specialty(tab, typed, ending)
      if not name.is_empty() and meant.all(it => specialties.key(it) != specialties.key(name)) {
        meant.push(name)
      }
    }

    tab.press_in("Mon", "enter")
    expect ben.send(Server.availability.my_profile()).specialties.map(name => Text(name)) == meant
  })
}
