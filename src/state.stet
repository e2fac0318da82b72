// What the server saves. Rows are held in memory, and each change is synced to a log on disk before
// the reply is sent.
part state_readers, state_rules

import time { Date }
import server/members
import server/private_rows { Private }
import server/saved_state
import server/store
import ../share/planning { max_days_back }
import ./book { Book }
import ./calendar { Calendar }
import ./office
import ./profile { DayHours, Profile }
import ./promises
import ./roles { Role }

// A form shows the message that follows each `where`.
pub type UserName = Text
  where not it.is_blank() and it.char_count() <= 100, "Enter a name of up to 100 characters."

pub type HolidayName = Text
  where not it.is_blank() and it.char_count() <= 60, "Enter a name of up to 60 characters."

pub data Editor { profile: Profile }
pub data DayNote { text: profile.Note }

// The hours that one editor spends on one book on one day.
pub data Shift { day: Date, editor_id: Text, book_id: Text, hours: DayHours }

pub type ShiftKey = (Date, Text, Text)

pub fn Shift.key(self) -> ShiftKey { (@day, @editor_id, @book_id) }

pub data ShiftIndexes { book: store.Index<Text> }

pub ShiftIndexes is store.Indexes<ShiftKey, DayHours> {
  fn add_keys(edit self, key: ShiftKey, _hours: DayHours) { @book.add(key.2) }
}

// A deadline goes by its day number, since a proof can tell which numbers a walk's `from` keeps.
pub data BookIndexes { deadline: store.Index<Int> }

pub BookIndexes is store.Indexes<Text, Book> {
  fn add_keys(edit self, _id: Text, saved: Book) {
    if not saved.is_canceled { @deadline.add(saved.request.deadline.day_number()) }
  }
}

pub type State {
  // By user id. Others are shown these, since only an admin may see an email address.
  pub names: store.Table<Text, UserName> = store.Table(),
  pub calendar: Calendar = Calendar {},

  // The days on which the office is shut, whatever hours its editors have entered.
  pub holidays: store.Table<Date, HolidayName> = store.Table(),

  // The editors whose hours are planned, by user id, with when each was put on it.
  pub roster: store.Table<Text, Moment> = store.Table(),

  // These two are an editor's availability. A day's own hours replace the usual week's.
  pub editors: store.Table<Text, Editor> = store.Table(),
  pub day_hours: store.Table<(Text, Date), DayHours> = store.Table(),

  // Why a day is different may be medical, so only its editor can read that.
  pub notes: store.Table<(Text, Date), Private<DayNote>> = store.Table(),

  // A book's id sorts after those that were booked before it.
  pub books: store.Table<Text, Book, store.InMemory, BookIndexes> = store.Table(),

  // The plan. A shift before today counts as worked, unless its editor has recorded that day.
  pub shifts: store.Table<ShiftKey, DayHours, store.InMemory, ShiftIndexes> = store.Table(),

  // The days that each editor has recorded, with how many times, and what they worked on those.
  pub recorded_days: store.Table<(Date, Text), Int> = store.Table(),
  pub recorded_shifts: store.Table<ShiftKey, DayHours, store.InMemory, ShiftIndexes> =
    store.Table(),
}

pub State is store.Tables

pub const database = saved_state.Database<State>.new()

// Users sign in with an email address that they've shown is theirs. Their session is in a cookie.
pub const store_options: saved_state.Options = saved_state.Options {
  members: members.Options {
    token_transport: :cookie,
    names: :confirmed_emails,
    // So that an admin who leaves can be removed by another. Any admin can then demote or disable
    // the rest.
    top_role: Role.admin.rank(),
  },
}
