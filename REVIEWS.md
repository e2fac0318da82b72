# Reviews

## 2027-01-08, of a79ba21

### Bugs

**1. An editor who types a specialty and presses Enter can be given a different one.** Seen in Chromium, on the built server.
- **Input.** Ada has Django and Go. Ben has no specialty yet. Both have 6 hours from Monday to Friday. On My hours, Ben types "Go" under Specialties, presses Enter, and then Save.
- **Right answer.** Ben has Go. SPEC.md says that editors enter their specialties, NOTES.md matches them only across capitals and spacing, and Enter is how the field tells people to add one. He typed the whole name of a specialty that was on offer. A quote for 60 hours of Go in one week then fits.
- **What it did.** Ben is saved with Django, and not Go. The Go quote is 30 hours short, and one for 60 hours of Django fits, with 30 of them his. The new chip does say "Django" before he saves, but nothing warns him.
- **Likewise, in scenes.** "SQL" gives MySQL if the team has both. "Java" gives JavaScript, and "R" gives Rust, if the team has only the longer one, and the list has no choice for what was typed. Leaving the field by Tab keeps what was typed, and so does Enter in a booking's Specialty.

### For the owner to decide
Each was tried, and follows README.md or NOTES.md, but could hurt someone.

1. **Snow at 10:05 can't be entered** while anyone has work that day (the open question in NOTES.md). The refusal says that those editors have to set their hours to 0, which one who was disabled after 10:00 can't do. Nor can anyone correct her day afterwards, so her book showed "Done: 6 worked".
2. **A true record can be refused because of the order of its days.** B has 12 hours, planned as 6 and 6, and Ada worked 8 and 4. The list offers the first day first, and 8 is refused with "Its manager can book more", though B needs no more. It works if she records the second day first, and confirms that B will be 2 hours short.
3. **A book that ended short can't be given to a freelancer.** A record that lowers it warns that "a freelancer will have to make up the hours", but entering those gets "That day has already passed." The manager has to change its deadline too.
4. **The first choice of a time zone can put a new office on the wrong day.** An admin who chooses Los Angeles at 18:00 on Monday there is told that it's Tuesday, until midnight. At 08:00 there, the day is already closed. The form only warns about zones where it's later.
5. **A canceled book can keep a closed day's hours from a live one.** X and then A have 3 hours each, due today. After 10:00, X is canceled and Ada lowers her day to 3 hours. She's warned that A will be 3 hours short, since X keeps its 3.
6. **A wrong clock changes what counts as worked.** One booking while it was ten days ahead left an unstarted book "Done: 10 worked" once it was put right. Setting it back from 10:30 to 09:30, with no save since 10:00, reopened the day, and a cancellation then erased its work.
7. **One title that's booked in two specialties looks the same twice in the form for a record.** Both fields have just the title, so an editor who has both can't tell which hours are which.

### Tried, with nothing found
- **About 6,000 random steps on the built server,** in 40 offices, against a separate matching program: bookings, changes, cancellations, days off, usual weeks, roles, records, holidays, a closed day and a restart. All 2,308 quotes were exact, including 817 while a book was short, and so was the suggested deadline, or its absence, for the 1,288 that were short. Each warning named just the current books that got shorter.
- **Strangers, repeats, races and crashes.** A visitor and the wrong role were refused. Each of 60 races of five bookings and two holidays for one day had one winner. `kill -9` while booking lost none of 141 that had been accepted. A holiday was saved once through a lost reply and a restart.
- **Size.** With 40 editors and 623 books, the slowest quote took 2 s. Taking 731 days off, or disabling an editor, took under 1 s.
- **The page.** A double click or a repeated Enter doesn't confirm a warning. Also a warning that changes while it's read, odd characters in its titles, stale forms for a day and a record, a page left open at midnight, 26 holidays, a schedule of 400 days, far-off months, a phone's width, and a browser in another zone.
