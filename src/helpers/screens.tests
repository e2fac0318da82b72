// Reads and works the parts of the page that several files test.
import test_tabs { BrowserTab, css }
import ./samples { march }

pub fn sign_in_by_form(tab: BrowserTab, name: Str, password: Str) {
  tab.type("Email", "{name}@example.com")
  tab.type("Password", password)
  tab.click("Sign in")
}

pub fn figures(tab: BrowserTab) -> List<Text> { tab.texts(css(".stats dd")) }

pub fn column(tab: BrowserTab, number: Int) -> List<Text> {
  tab.texts(css("tbody tr > :nth-child({number})"))
}

pub fn shown_on(tab: BrowserTab, day: Int) -> List<Text> {
  tab.texts(css("[data-date='{march(day)}'] :is(.amount, small)"))
}

pub fn own_day(tab: BrowserTab, weekday: Int) -> List<Text> {
  tab.texts(css(".week li:nth-child({weekday}) .blocks > *"))
}

pub fn team_day(tab: BrowserTab, row: Int, weekday: Int) -> List<Text> {
  tab.texts(css(".board tbody tr:nth-child({row}) > :nth-child({weekday + 1}) .blocks > *"))
}

// `box` has to show the text, on a desktop and on a phone.
pub fn expect_inside(tab: BrowserTab, box: Str, text: Str) {
  for width in [1280, 390] {
    tab.resize(width, 800)
    expect tab.has_text(css(box), text)
    expect not tab.overflows_horizontally(css(box))
    expect not tab.overflows_horizontally(css("html, dialog"))
    expect tab.bounding_boxes(css(box)).all(it => 0 <= it.x and it.x + it.width <= F64(width))
  }
}
