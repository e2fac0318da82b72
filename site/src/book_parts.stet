// How a book is marked, on any screen.
import ../../src/progress { Status, Tally }
import ./parts { Segment }

// Each book keeps one color, so that it's easy to follow across a plan. Ids count up, and steps of
// 137 degrees keep the colors of books that were booked together far apart.
pub fn hue_of(book_id: Str) -> Int { (book_id.to_int() else 0) % 360 * 137 % 360 }

pub view Spine(book_id: Str) {
  <span class="spine" style.--hue={hue_of(book_id)} aria-hidden="true"></span>
}

table tone(status: Status) -> Literal {
  :short or :ended_short => "danger"
  :in_progress           => "primary"
  :done                  => "success"
  :upcoming or :canceled => ""
}

pub view StatusBadge(status: Status) { <span class="badge {tone(status)}">{status.label}</span> }

pub view TallyBar(tally: Tally, whole: Int) {
  <span class="bar" aria-hidden="true">
    <Segment kind="worked" amount={tally.worked} whole={whole}/>
    <Segment kind="planned" amount={tally.planned} whole={whole}/>
    <Segment kind="freelance" amount={tally.freelance} whole={whole}/>
    <Segment kind="short" amount={tally.short} whole={whole}/>
  </span>
}

// These figures are also the key to the bars' colors.
pub view TallyFigures(tally: Tally) {
  <Figure kind="worked" label="Worked" hours={tally.worked}/>
  <Figure kind="planned" label="Planned" hours={tally.planned}/>
  <Figure kind="freelance" label="Freelance" hours={tally.freelance}/>
  <Figure kind="short" label="Short" hours={tally.short}/>
}

view Figure(kind: Literal, label: Str, hours: Int) {
  <div><dt><span class="swatch {kind}"></span>{label}</dt><dd>"{hours.with_commas()} h"</dd></div>
}
