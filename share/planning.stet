// How far ahead a deadline may be, which bounds the size of a plan.
pub const max_days_ahead = 730

pub fn hours_text(hours: Int) -> Text { hours.with_noun("hour", "hours") }
