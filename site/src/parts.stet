// Small views that several screens draw.
import icons { Icon }
import locale
import text_search
import time { Date }
import ../../share/dates { add_days }
import ../../share/spelling { unspaced }

// As in "Mon, Mar 1".
pub fn day_text(day: Date) -> Text {
  "{locale.date(day, :short_weekday)}, {locale.date(day, :month_and_day)}"
}

pub fn week_text(monday: Date) -> Text {
  "{locale.date(monday, :month_and_day)} to {locale.date(add_days(monday, 6))}"
}

// The specialties to offer for what has been typed so far.
pub fn matching_specialties(known: [Text], typed: Str) -> List<Text> {
  known.filter(name => text_search.contains(unspaced(name), unspaced(typed)))
}

pub view WeekPager(screen: Str, monday: Date) {
  <Pager
    unit="week"
    previous="/{screen}?week={add_days(monday, -7)}"
    current="/{screen}"
    next="/{screen}?week={add_days(monday, 7)}"
  />
}

// Links to the week or month before, this one and the one after.
pub view Pager(unit: Str, previous: Href, current: Href, next: Href) {
  <div class="row end pager">
    <a class="button icon" href={previous} aria-label="Previous {unit}">
      <Icon name={icons.chevron_left}/>
    </a>
    <a class="button" href={current}>"This {unit}"</a>
    <a class="button icon" href={next} aria-label="Next {unit}">
      <Icon name={icons.chevron_right}/>
    </a>
  </div>
}

// The numbers are always written beside it, so a screen reader skips it.
pub view Meter(filled: Int, whole: Int) {
  <span class="bar" aria-hidden="true">
    <Segment kind="planned" amount={filled} whole={whole}/>
  </span>
}

pub view Segment(kind: Literal, amount: Int, whole: Int) {
  if amount > 0 and whole > 0 {
    <span class={kind} style.width="{F64(amount * 100) / F64(whole)}%"></span>
  }
}
