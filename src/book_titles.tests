// The longest title, with nowhere to break it, has to stay inside whatever shows it.
import test_tabs { BrowserTab, css }
import server/scenarios
import ./book { Title, request }
import ./bookings { refusal }
import ./cast { editor, manager }
import ./main { play }

with scenarios, test_tabs

const long_title: Title = "W".repeat(160)

// `box` has to show the title, on a desktop and on a phone.
fn expect_inside(tab: BrowserTab, box: Str) {
  for width in [1280, 390] {
    tab.resize(width, 800)
    expect tab.has_text(css(box), long_title)
    expect not tab.overflows_horizontally(css(box))
    expect not tab.overflows_horizontally(css("html, dialog"))
    expect tab.bounding_boxes(css(box)).all(it => 0 <= it.x and it.x + it.width <= F64(width))
  }
}

test "a long title stays inside an editor's warning, and the alert on Books" {
  play(() => {
    ada = editor("ada", ["Rust"], 6)
    expect refusal(manager("mia"), request(long_title, "Rust", 6, 2, 2)) == ""
    tab = ada.open_tab("/hours")
    tab.click(css("[data-date='2027-03-02']"))
    tab.type("Hours", "0")
    tab.click(css("dialog button", text: "Save"))
    expect_inside(tab, "dialog .alert")

    tab.click("Save anyway")
    tab.click("Books")
    expect_inside(tab, ".alert")
  })
}
