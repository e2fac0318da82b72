# Notes

## Rules that always hold
### Who may see and do what
- A **newcomer** has joined but has no role yet, and sees only their own account.
- An **editor** sees the books and everyone's plan, enters their own specialties and hours, and records what they worked.
- A **production manager** sees the same, books hours, and changes or cancels their own bookings.
- An **admin** can do what a manager can, to anyone's booking. Only an admin gives roles, invites or disables people, sees email addresses, sets the time zone, and adds or removes holidays.
- Only an editor can change their own availability. Nobody else can, not even an admin.
- Only an editor can record their own hours. Nobody else can, not even an admin.
- Only an editor can read the notes on their own days.

### Forms
- A form never saves a specialty that its user didn't type or choose.
- The form for a record never drops a book that its editor was adding. Nothing is saved while there's text under "Add another book", and they're asked to choose a book or clear it.

### The plan
- From 10:00 in the office's time zone, today's plan is closed. It then gains no work, and loses only what no longer fits the hours that an editor gives it in its own form.
- Saving a usual week never takes work off a closed day.
- Going by what was really worked, and with a closed day kept as it stands, a book is accepted whenever some allocation of whole hours satisfies every booking.
- A reported shortage is exactly what can't be placed on the open days. With that many freelance hours the book fits, and with one fewer it doesn't.
- A book is only accepted with all of its hours, and no booking leaves any book shorter than it was.
- Nobody is planned for more hours than they have that day. So two managers who book at once never get the same hours.
- A book is only worked on from its delivery day through its deadline, by editors who have its specialty. A closed day keeps its work even if the editor drops the specialty or leaves, or the booking is canceled.
- No book is given more hours than it asked for.
- The plan for a day before the office's day never changes.
- The office's day never goes back before the one on which the plan or the time zone was last saved, whether the zone is changed or the server's clock is set back. Nor does a day reopen that had closed by then.
- Changing a booking never leaves any book shorter, or changes what was worked, even after its deadline.
- A booking stays on record. Once it's canceled, it can't be changed or reopened.

### Holidays
- No book is promised hours on a holiday. Every editor is off then, including those who join later, in every quote, suggested deadline and count of free hours.
- A holiday leaves no book shorter without a warning, which the admin has to confirm. Only books that had hours on it can fall short.
- No holiday is added or removed for a day that has passed.
- A holiday never changes the hours that an editor entered. They count again if it's removed.

### Recorded hours
- A recorded day's hours are what was worked, in every figure, status, quote, shortage and screen. A day that has ended with no record counts as planned.
- Only the 14 days before today can be recorded or corrected. A record has at most 24 hours, and is saved whole or not at all.
- A record may lower any book's hours. It may raise them above what now counts only if the book isn't canceled, its dates include that day, and the editor has its specialty now.
- A record never takes a book over its hours. Its worked hours, with those on a closed today, stay within its booked hours less the freelancer's.
- A record never changes the plan of a closed or ended day, and leaves no book shorter unless it lowers that book's hours.
- A record from a stale form never silently replaces a newer one.
- A record is never removed, even when its editor leaves.

## Other rules that a user would notice
- A holiday is one date, from today to 730 days ahead, with a name of 1 to 60 characters that isn't blank. A date has at most one. It can still be a delivery day or a deadline.
- Once today's plan has closed, today can only be made a holiday if it has no work on it, even a leaver's or a canceled book's. Today's holiday can be removed until midnight, but a closed day gains no work by that.
- An editor can still set their hours and note for a holiday, and is told that the hours only count if it's removed. One who worked on it records that as for any other day.
- My plan, My hours and Team show a holiday's name on its day, even once it has passed. On Team, a holiday at the weekend gets a column.
- People lists the holidays that are still to come, soonest first, and then those that have passed, latest first.
- An editor can record a day that had no plan, and more hours than they had entered for it. That doesn't change the hours that they entered.
- Enter under "Add another book" never saves. It adds the book if what's typed leaves just one, and otherwise asks the editor to choose, as it does if nothing is typed. Spaces alone count as nothing.
- Hours that weren't worked are planned again on open days. If they can't all be placed, the editor is warned and has to confirm, even if the deadline has passed. A canceled book needs nothing more.
- Extra hours reduce a book's shortage first, and then come off its open days, latest first.
- My plan lists the days that can still be recorded, and that have planned work and no record, oldest first. If there are any, a link beside Today says how many, and leads to that list.
- A book's schedule keeps a day that was planned and then recorded as 0.
- The alert on the current Books also names each book that ended short, from the day after its deadline through the 30th day after.
- A closed day is still today. Its work shows as planned until midnight, and it can still be a deadline. Its unused hours aren't free, in a quote or on any screen.
- Nobody can undo a day's end or closing that a wrong clock or time zone caused.
- An editor may take back hours that a book was promised. The work is moved if it can be. If it can't, they're told which books would fall short and by how much, and have to confirm.
- A new book is accepted while another is short, if all of its hours can be placed without taking any from another book.
- Planned work stays where it is, unless some has to move to make room. What's then moved isn't always the least possible.
- New work goes first to editors who have worked on the book or were planned for it, then to whoever has the most free hours before its deadline, on their earliest days.
- When an editor takes back part of a day, the latest booking on that day loses its hours first. Only the books that lost hours can fall short.
- If a closed day's work wouldn't fit a new usual week, that day keeps the hours that it had, as a day set by itself, and its editor is told. If the work still fits, the day follows the new week.
- An editor can lower their hours on a closed day in that day's own form, which includes "Use my usual hours". What comes off moves to later days, and raising the hours again puts nothing back. A canceled book's hours on that day come off in their turn, like any other's.
- Hours that come free go to books that are short, earliest booking first. That includes those that a record or a removed holiday frees, so an earlier book that was already short takes them ahead of one that the record lowered. A booking that's being changed gets the first pick of the hours that it frees.
- A book that's short can still be changed, if that leaves it no shorter. So can one whose deadline has passed, and the page of one that ended short offers to give its missing hours to a freelancer. It can't be canceled.
- Once work on a book has begun, its specialty is fixed, and its delivery day and hours have to cover the work that's done. That includes today's, once today's plan has closed, and leaves out hours that a record says weren't worked.
- Canceling a booking frees its hours from today on, or from tomorrow once today's plan has closed.
- A new deadline, or a day whose hours are changed, is from today to 730 days ahead. A change may keep a deadline that has passed. A delivery day may be in the past. A book asks for 1 to 10,000 hours.
- An editor's usual week applies to each day that they haven't set by itself. Setting a run of days replaces their hours and notes. Unless it's time off, it skips the later ones that they don't usually work. If their usual week has no hours at all, it covers its first day and each later Monday to Friday.
- Specialties match whatever their capitals and spacing, so "dev ops" is "DevOps". An editor has up to 20.
- Under Specialties, Enter adds what was typed, as leaving the field does. A suggestion is only taken by a click or the arrow keys.
- An editor who is disabled or given another role is no longer planned on any open day. The admin has to confirm if that leaves a book short. What the editor had entered is kept for their return.
- A quote holds no hours. For a book that won't fit, it suggests the earliest deadline that would, up to 90 days after the one that was asked for, even if that has passed.
- A quote answers within 15 seconds in an office of 40 editors and about 1,050 books, even with 300 of them short.
- A long title wraps inside its box. A week's blocks show its first two lines, and their tooltip has all of it.
- The time zone is UTC until an admin sets it.
