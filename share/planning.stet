// How far ahead a deadline may be, which bounds the size of a plan.
pub const max_days_ahead = 730

// How many days before today an editor can still record.
pub const max_days_back = 14

// From this hour in the office's time zone, today's plan is closed.
pub const closing_hour = 10

// The code of a refusal that only asks the person to confirm that books will be left short.
pub const shortfall_code = "leaves_books_short"

pub fn hours_text(hours: Int) -> Text { hours.with_noun("hour", "hours") }
