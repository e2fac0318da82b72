// Who may see and do what. Queries and mutations get their rows from these functions, and don't
// test the user themselves.
import calls
import time { Date }
import server/backend { User }
import server/private_rows { Private }
import ./book { Book }
import ./profile { Note, Profile, Specialty }
import ./roles
import ./roles { Role }
import ./specialties
import ./state { Shift, State }

pub table Action | refusal: Str {
  see_plans      | "An admin has to give you a role before you can see this."
  keep_hours     | "Only editors have hours of their own."
  book_hours     | "Only production managers can book hours."
  run_office     | "Only an admin can do that."
}

table may(role: Role, action: Action) -> Bool {
  :editor or :manager or :admin | :see_plans  => true
  :editor                       | :keep_hours => true
  :manager or :admin            | :book_hours => true
  :admin                        | :run_office => true
  _                             | _           => false
}

claim every action: Action { not may(:newcomer, action) }

pub fn allowed(user: User) -> List<Action> {
  Action.all.filter(action => may(roles.with_rank(user.role), action))
}

pub fn permit(user: User, action: Action) {
  if not may(roles.with_rank(user.role), action) { fail calls.forbidden(action.refusal) }
}

// ## Editors

pub fn roster(db: State, user: User) -> List<Text> {
  permit(user, :see_plans)
  db.roster.all().keys()
}

pub fn own_profile(db: State, user: User) -> Profile {
  permit(user, :keep_hours)
  db.profile_of(user.id)
}

pub fn own_note(db: State, user: User, day: Date) -> Note {
  stored = db.notes.get((user.id, day)) else return ""
  own(user, stored)?.text else ""
}

// Returns none if the row is someone else's.
pub fn own<T>(user: User, stored: Private<T>) -> read T? {
  from stored

  claim if result is not none { stored.owner == user.id }

  stored.read(private_rows.read_as(user.id))
}

pub fn team_specialties(db: State, user: User) -> List<Specialty> {
  specialties.distinct(roster(db, user).flat_map(id => db.profile_of(id).specialties))
}

// ## Books

pub fn books_due_from(db: State, user: User, first: Date) -> Map<Text, Book> {
  permit(user, :see_plans)
  db.books_due_from(first)
}

pub fn past_books(db: State, user: User, today: Date) -> Map<Text, Book> {
  current = books_due_from(db, user, today)
  var books = db.books.all().to_map()
  books.retain((id, _) => not current.has(id))
  books
}

pub fn book(db: State, user: User, id: Str) -> Book {
  permit(user, :see_plans)
  db.books.get(id) else fail calls.not_found("There's no such book.")
}

// Returns why `user` may not change or cancel this booking, or none if they may.
pub fn change_refusal(user: User, saved: Book) -> Str? {
  role = roles.with_rank(user.role)
  if not may(role, :book_hours) { return Action.book_hours.refusal }
  if saved.manager_id != user.id and not may(role, :run_office) {
    return "Only the manager who booked this, or an admin, can change it."
  }

  if saved.is_canceled { "This booking has been canceled." } else { none }
}

pub fn book_to_change(db: State, user: User, id: Str) -> Book {
  saved = book(db, user, id)
  if change_refusal(user, saved) is some(reason) { fail calls.forbidden(reason) }
  saved
}

// ## The plan

pub fn counted_shifts(db: State, user: User, first: Date, last: Date) -> List<Shift> {
  permit(user, :see_plans)
  db.counted_shifts_between(first, last)
}
