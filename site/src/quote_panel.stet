// Says whether the request in a form would fit, as it's typed and as others book.
import calls
import editing { Draft }
import icons { Icon }
import ../../share/planning { hours_text }
import ../../src/book { Request }
import ../../src/quotes { NamedHours, Quote }
import ./book_parts { TallyBar, TallyFigures }
import ./parts { day_text }

pub view QuotePanel(book_id: Text?, edit request: Draft<Request>) {
  <aside class="stack quote" aria-label="Does it fit?">
    if request_in(@request) is some(typed) {
      <LiveQuote book_id={book_id} typed={typed} request={edit @request}/>
    } else {
      <div class="empty">
        <Icon name={icons.calendar_search}/>
        <h2>"Will it fit?"</h2>
        <p>"Enter the specialty, hours and dates, and you'll see here before you book."</p>
      </div>
    }
  </aside>
}

// The title makes no difference to the fit, so a quote doesn't wait for one or follow it.
fn request_in(draft: Draft<Request>) -> Request? {
  Request {
    title: "Untitled",
    specialty: try draft.specialty.value(),
    hours: try draft.hours.value(),
    freelance_hours: try draft.freelance_hours.value(),
    delivery: try draft.delivery.value(),
    deadline: try draft.deadline.value(),
  }
}

view LiveQuote(book_id: Text?, typed: Request, edit request: Draft<Request>) {
  live latest = Server.quotes.quote(book_id, typed)
  live shown = calls.keep_previous(@latest)

  if @latest.failure is some(error) {
    <p class="alert warning" role="status">{error.message}</p>
  } else if @shown.value is some(quote) {
    <div class="stack roomy" class.stale={@shown.is_stale} inert={@shown.is_stale}>
      <Verdict quote={quote} typed={typed} request={edit @request}/>
      <TallyBar tally={quote.tally} whole={typed.hours}/>
      <dl class="stats"><TallyFigures tally={quote.tally}/></dl>
      <HoursList label="Who would check it" items={quote.editors}/>
      <HoursList label="What would be rescheduled" items={quote.moved}/>
    </div>
  }
}

view Verdict(quote: Quote, typed: Request, edit request: Draft<Request>) {
  live missing = hours_text(quote.tally.short)

  if quote.tally.short == 0 {
    <hgroup role="status">
      <h2 class="success"><Icon name={icons.circle_check}/>"It fits"</h2>
      <p>"Every hour is covered, and no other book loses any."</p>
    </hgroup>
  } else {
    <hgroup role="status">
      <h2 class="danger"><Icon name={icons.triangle_alert}/>"{@missing} short"</h2>
      <p>"However the work is shifted, a freelancer would have to supply that much."</p>
    </hgroup>
    <div class="row">
      <button on.click={@request.freelance_hours.set(quote.tally.freelance + quote.tally.short)}>
        "Give {@missing} to a freelancer"
      </button>
      if quote.fitting_deadline is some(day) {
        <button on.click={@request.deadline.set(day)}>
          "Move the deadline to {day_text(day)}"
        </button>
      }
    </div>
  }
}

view HoursList(label: Str, items: [NamedHours]) {
  if not items.is_empty() {
    <div>
      <h3>{label}</h3>
      <ul class="list" aria-label={label}>
        for item in items {
          <li><div>{item.name}</div><span class="number">"{item.hours} h"</span></li>
        }
      </ul>
    </div>
  }
}
