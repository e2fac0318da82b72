// Follows the example in README.md, so keep the two in step.
import test_tabs { BrowserTab, css, open_tab }
import time { Date }
import server/scenarios
import server/scenarios { checkpoint }
import ./helpers/actions { wait_until }
import ./helpers/cast { mailed_code }
import ./helpers/screens { figures, sign_in_by_form }
import ./main { play }

fn invite_ada(office: BrowserTab) {
  since = checkpoint()
  office.click("People")
  office.click("Invite someone")
  office.type("Their name", "Ada")
  office.type("Their email", "ada@example.com")
  office.click("Invite")

  own = open_tab("/reset#{mailed_code("ada", since)}", browser: "private")
  own.type("Password", "another-password")
  own.click("Set password")
  own.click("Sign in with it")
  sign_in_by_form(own, "ada", "another-password")
  own.click("My hours")
  own.type("Specialties", "Rust")
  own.press("enter")
  for day in ["Mon", "Tue", "Wed", "Thu", "Fri"] { own.type(day, "6") }
  own.click("Save")
  expect own.is_visible("30 hours a week")
}

fn ask_for_a_week(office: BrowserTab, title: Str, hours: Int) {
  office.click("Books")
  office.click("Book hours")
  office.type("Title", title)
  office.type("Specialty", "Rust")
  office.type("Checking hours", "{hours}")
  deadline = Date.parse(office.value("Delivery"))?.plus_days(6) else panic("it's filled in")
  office.type("Deadline", "{deadline}")
}

test "README's example gives its figures on each day of the week" with scenarios, test_tabs {
  set_time_limit(5m)
  play(() => {
    // Today's plan is open on some of these days, and closed on the others.
    day = each(2..=8)
    wait_until(day, if day % 2 == 0 { 9h } else { 17h })
    office = open_tab("/")
    sign_in_by_form(office, "admin", "a-password")
    invite_ada(office)

    ask_for_a_week(office, "Ownership", 20)
    expect office.is_visible("It fits")
    office.click("Book these hours")
    expect figures(office) == ["20 h", "0 h", "20 h", "0 h", "0 h"]

    ask_for_a_week(office, "Lifetimes", 16)
    expect office.is_visible("6 hours short")
    office.click("Give 6 hours to a freelancer")
    office.click("Book these hours")
    expect figures(office) == ["16 h", "0 h", "10 h", "6 h", "0 h"]
  })
}
