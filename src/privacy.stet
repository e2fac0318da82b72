// Proves that an editor's calendar gives away nobody else's note. Nothing calls this code.
import time { Date }
import server/backend { Now, User }
import server/private_rows { Private }
import ./days
import ./state { DayNote, State }

type Outcome<T, E> = replied(T) | refused(E)

fn outcome<T, E>(call: fn() -> T fails E) -> Outcome<T, E> {
  :replied(call() catch refusal { return :refused(refusal) })
}

// Writing, changing or removing someone else's note makes no difference to the reply or the
// refusal.
pub fn others_notes_change_no_month(
  edit db: State,
  user: User,
  now: Now,
  month: Date?,
  key: (Text, Date),
  note: Private<DayNote>?,
) -> ProofOnly<Bool> fails nothing {
  claim result

  if key.0 == user.id { return proof_only(true) }

  before = outcome(() => days.my_month(user, db, now, month))
  if note is some(written) { db.notes.put(key, written) } else { db.notes.remove(key) }
  after = outcome(() => days.my_month(user, db, now, month))
  proof_only(identical(before, after))
}
