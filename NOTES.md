# Notes

## Rules that always hold
### Who may see and do what
- A **newcomer** has joined but has no role yet, and sees only their own account.
- An **editor** sees the books and everyone's plan. Only they can change their own availability, record their own hours, or read the notes on their own days. Nobody else can, not even an admin.
- A **production manager** sees the books and everyone's plan, books hours, and changes or cancels their own bookings.
- An **admin** can do what a manager can, to anyone's booking. Only an admin gives roles, invites or disables people, sees email addresses, sets the time zone, and adds or removes holidays.

### Bookings
- Going by what was really worked, and with a closed day kept as it stands, a book is accepted whenever some allocation of whole hours satisfies every booking. It's only accepted with all of its hours.
- A reported shortage is exactly what can't be placed on the open days. With that many freelance hours the book fits, and with one fewer it doesn't.
- Making or changing a booking never leaves any book shorter, or changes what was worked, even after its deadline.
- A booking stays on record. Once it's canceled, it can't be changed or reopened.

### The plan
- Nobody is planned for more hours than they have that day. So two managers who book at once never get the same hours.
- A book is only worked on from its delivery day through its deadline, by editors who have its specialty.
- Neither the plan nor a record gives a book more than its booked hours less the freelancer's.
- From 10:00 in the office's time zone, today's plan is closed. It then gains no work, and loses only what no longer fits the hours that an editor gives it in that day's own form. So it keeps its work through a new usual week, a record, a dropped specialty, an editor's leaving or a cancellation.
- The plan for a day that has ended never changes.
- The office's day never goes back before the one on which the plan or the time zone was last saved, whether the zone is changed or the server's clock is set back. Nor does a day reopen that had closed by then.

### Holidays
- No book is promised hours on a holiday. Every editor is off then, including those who join later, in every quote, suggested deadline and count of free hours.
- A holiday leaves no book shorter without a warning, which the admin has to confirm. Only books that had hours on it can fall short.
- No holiday is added or removed for a day that has passed.
- A holiday never changes the hours that an editor entered. They count again if it's removed.

### Records
- A recorded day's hours are what was worked, in every figure, status, quote, shortage and screen. A day that has ended with no record counts as planned.
- Only the 14 days before today can be recorded or corrected. A record has at most 24 hours, and is saved whole or not at all.
- A record may lower any book's hours. It may raise them above what now counts only if the book isn't canceled, its dates include that day, and the editor has its specialty now.
- A record leaves no book shorter unless it lowers that book's hours.
- A record is never removed, even when its editor leaves, and is never silently replaced from a stale form.

### Forms
- A form never saves a specialty that its user didn't type or choose.
- The form for a record never drops a book that its editor was adding. While there's text under "Add another book", it saves nothing, and asks them to choose a book or clear it.

## Other rules that a user would notice
### Bookings
- A book asks for 1 to 10,000 hours. A new deadline is from today to 730 days ahead, and a delivery day may be in the past.
- A quote holds no hours. The deadline that it suggests is at most 90 days after the one that was asked for, even if that has passed.
- A new book is accepted while another is short, if all of its hours can be placed without taking any from another book.
- A book that's short, or whose deadline has passed, can be changed if that leaves it no shorter.
- Once work on a book has begun, its specialty is fixed, and its delivery day and hours have to cover the work that's done. That includes a closed day's, and leaves out hours that a record says weren't worked.
- Canceling a booking frees its hours from the first open day on.

### Who gets which hours
- When planned work has to move to make room, what's moved isn't always the least possible.
- New work goes first to editors who have worked on the book or were planned for it, then to whoever has the most free hours before its deadline, on their earliest days.
- When an editor takes back part of a day, the latest booking on that day loses its hours first. Only the books that lost hours can fall short.
- Hours that come free go to books that are short, earliest booking first. That includes those that a record or a removed holiday frees, so an earlier book that was already short takes them ahead of one that the record lowered. A booking that's being changed gets the first pick of the hours that it frees.

### An editor's hours
- An editor has up to 20 specialties. They match whatever their capitals and spacing, so "dev ops" is "DevOps".
- The usual week applies to each day that an editor hasn't set by itself. They can set days from today to 730 days ahead.
- Setting a run of days replaces their hours and notes. Unless it's time off, it skips the later ones that the editor doesn't usually work. If their usual week has no hours at all, it covers its first day and each later Monday to Friday.
- An editor may take back hours that a book was promised, or record fewer, and the work is moved if it can be. If it can't, they're told which books would fall short and by how much, and have to confirm, even if a deadline has passed. A canceled book needs nothing more.
- An editor can record more hours than they had entered for a day.
- An editor who is disabled or given another role is no longer planned on any open day. The admin has to confirm if that leaves a book short. What the editor had entered is kept for their return.

### A closed day
- It's still today. Its work shows as planned until midnight, and it can be a deadline, but its unused hours aren't free, in a quote or on any screen.
- If its work wouldn't fit a new usual week, it keeps the hours that it had, as a day set by itself, and its editor is told. If the work still fits, it follows the new week.
- Its own form includes "Use my usual hours". What that form takes off moves to later days, and raising the hours again puts nothing back.

### Holidays
- A holiday's name has 1 to 60 characters, and isn't blank.
- An editor who sets their hours for a holiday is told that they only count if it's removed.

### Screens
- A holiday keeps its name on its day once it has passed. On Team, one at the weekend gets a column.
- People lists the holidays that are still to come, soonest first, and then those that have passed, latest first.
- Days to record lists the days that can still be recorded, and that have planned work and no record, oldest first.
- A book's schedule keeps a day that was planned and then recorded as 0.
- Under Specialties, Enter adds what was typed, as leaving the field does. A suggestion is only taken by a click or the arrow keys.
- Enter under "Add another book" never saves. It adds the book if what's typed leaves just one, and otherwise asks the editor to choose, as it does if nothing is typed. Spaces alone count as nothing.
- A long title wraps inside its box. A week's blocks show its first two lines, and their tooltip has all of it.
