# Reviews

## 2027-01-08, of a79ba21

### Bugs

**1. An editor who types a specialty and presses Enter can be given a different one.** Seen in Chromium, on the built server.
- **Input.** Ada has Django and Go. Ben has no specialty yet. Both have 6 hours from Monday to Friday. On My hours, Ben types "Go" under Specialties, presses Enter, and then Save.
- **Right answer.** Ben has Go. SPEC.md says that editors enter their specialties, NOTES.md matches them only across capitals and spacing, and Enter is how the field tells people to add one. He typed the whole name of a specialty that was on offer. A quote for 60 hours of Go in one week then fits.
- **What it did.** Ben is saved with Django, and not Go. The Go quote is 30 hours short, and one for 60 hours of Django fits, with 30 of them his. The new chip does say "Django" before he saves, but nothing warns him.
- **Likewise, in scenes.** "SQL" gives MySQL if the team has both. "Java" gives JavaScript, and "R" gives Rust, if the team has only the longer one, and the list has no choice for what was typed. Leaving the field by Tab keeps what was typed, and so does Enter in a booking's Specialty.

### For the owner to decide
Each was tried, and follows README.md or NOTES.md, but could hurt someone.

1. **Snow at 10:05 can't be entered** while anyone has work that day (the open question in NOTES.md). The refusal says that those editors have to set their hours to 0, which one who was disabled after 10:00 can't do. Nor can anyone correct her day afterwards, so her book showed "Done: 6 worked".
2. **A true record can be refused because of the order of its days.** B has 12 hours, planned as 6 and 6, and Ada worked 8 and 4. The list offers the first day first, and 8 is refused with "Its manager can book more", though B needs no more. It works if she records the second day first, and confirms that B will be 2 hours short.
3. **A book that ended short can't be given to a freelancer.** A record that lowers it warns that "a freelancer will have to make up the hours", but entering those gets "That day has already passed." The manager has to change its deadline too.
4. **The first choice of a time zone can put a new office on the wrong day.** An admin who chooses Los Angeles at 18:00 on Monday there is told that it's Tuesday, until midnight. At 08:00 there, the day is already closed. The form only warns about zones where it's later.
5. **A canceled book can keep a closed day's hours from a live one.** X and then A have 3 hours each, due today. After 10:00, X is canceled and Ada lowers her day to 3 hours. She's warned that A will be 3 hours short, since X keeps its 3.
6. **A wrong clock changes what counts as worked.** One booking while it was ten days ahead left an unstarted book "Done: 10 worked" once it was put right. Setting it back from 10:30 to 09:30, with no save since 10:00, reopened the day, and a cancellation then erased its work.
7. **One title that's booked in two specialties looks the same twice in the form for a record.** Both fields have just the title, so an editor who has both can't tell which hours are which.

### Tried, with nothing found
- **About 6,000 random steps on the built server,** in 40 offices, against a separate matching program: bookings, changes, cancellations, days off, usual weeks, roles, records, holidays, a closed day and a restart. All 2,308 quotes were exact, including 817 while a book was short, and so was the suggested deadline, or its absence, for the 1,288 that were short. Each warning named just the current books that got shorter.
- **Strangers, repeats, races and crashes.** A visitor and the wrong role were refused. Each of 60 races of five bookings and two holidays for one day had one winner. `kill -9` while booking lost none of 141 that had been accepted. A holiday was saved once through a lost reply and a restart.
- **Size.** With 40 editors and 623 books, the slowest quote took 2 s. Taking 731 days off, or disabling an editor, took under 1 s.
- **The page.** A double click or a repeated Enter doesn't confirm a warning. Also a warning that changes while it's read, odd characters in its titles, stale forms for a day and a record, a page left open at midnight, 26 holidays, a schedule of 400 days, far-off months, a phone's width, and a browser in another zone.

## 2027-01-08, second review, of bcb7e2d

The code is the same as above, so that bug is still there. This review looked where the first didn't.

### Bugs

**2. Pressing Enter in "Add another book" saves an unfinished record, without that book.** Seen in Chromium, on the built server and in a scene.
- **Input.** Ada has Rust, and 6 hours from Monday to Friday. Alpha and then Beta are booked for 6 hours each, March 1 to 5, so Monday's plan is Alpha. She really worked on Beta. On Tuesday she presses Other hours for Monday, sets Alpha to 0, types "Beta" under "Add another book", where it's the only choice, and presses Enter.
- **Right answer.** Beta is added to the form, or the form stays open and asks her to choose. README.md says that this form adds another book, and she has named one and not yet given its hours.
- **What it did.** The form closed with no message, and Monday was recorded as no work at all. It left Days to record, so nothing reminds her, and Beta shows 0 worked and 6 still planned. She can mend it by "Record or correct a day". Clicking the choice, or pressing Down before Enter, does add the book.

**3. In a large office with many short books, a quote that doesn't fit times out.** Seen on the built server, with 8 cores and nothing else running. It takes twice as many editors as test/large_office.py has, and longer books.
- **Input.** 40 editors have both Rust and Go, and 6 hours from Monday to Friday. Book random books until 40 have been refused: either specialty, 40 to 200 hours, delivered 1 to 530 days ahead, and due 200 to 400 days later but within the 730. That accepted 1,048. Disable 8 editors and confirm, which leaves about 300 books short. Ask for a quote for 10 hours of Rust, from 3 to 30 days ahead.
- **Right answer.** "10 hours short", within seconds. SPEC.md says that a book that won't fit is told its freelance hours, and README.md sets no limit on an office's size. Trying to book the same request is refused with that figure in under 5 s.
- **What it did.** It worked for 30 s and answered 504, as did a quote for 200 hours. The form's panel was blank for that long, and then said "The server can't be reached. Please try again."
- **Other sizes.** That office's quote for 200 hours took 6 s with no book short, and 9 s with 46 short. With 20 editors, 521 books and 142 short, it took 4 s.

### For the owner to decide
Each was tried, and follows README.md or NOTES.md, but could hurt someone. They're numbered on from the first review's.

8. **Changing the usual week in the evening erases that day's work, with no notice.** Ada works her 6 hours of Alpha on Monday, and at 17:00 takes Mondays out of her usual week. It's saved with no warning, Alpha has 0 worked, and Tuesday's plan has the same 6 hours again. Monday isn't listed under Days to record. The form for a single day warns of this, and the usual week's doesn't.
9. **A manuscript that comes late is hard to move.** Once 10:00 has passed on its first planned day, a later delivery gets "Work on this book began before that delivery day", though nobody had the book. The editor recorded that day as 0 the next morning, and at 11:00 the manager was refused again, since another day had closed. The refusal doesn't say what would help.
10. **A slip in a canceled book's record can't be taken back.** Ada worked 6 hours before it was canceled, and records 0 by mistake. There's no warning, and putting the 6 back is refused.
11. **Nobody's name can be changed,** and each admin that ADMIN_EMAIL adds is called "Admin". The books and Team show only names, so two people who share one look the same there.
12. **An invitation that the relay refuses for good is reported only in the log.** The call succeeds, so the admin isn't told.

### Tried, with nothing found
- **Accounts.** Inviting a member, oneself, or the same address in other capitals, and the link of an invitee who was disabled. In 40 races of two admins demoting each other, one was always left. A new password ends the other sessions. ADMIN_EMAIL doesn't promote an editor. An open page follows a lost role or account, and Back shows nothing after signing out.
- **Mail, through a relay on this machine.** A refused address holds up no other. An invitation that was made while the relay was down came after a restart, and its link worked in Chromium.
- **Saved data.** That of 30e3964, the first with saved types, and of 20c0593, the last before holidays, opens with the same books, plan and notes, and takes new changes. An older build refuses newer data, and a second server refuses a folder that's in use. A log that's cut short, altered or missing stops the start, and a linked folder works. `stet release` passes. Backups weren't tried.
- **The page.** Sorting Books, and searching or filtering it for C, C++, C# and "Smith, Jo". A warning that names 154 books can be confirmed, in a form and in a dialog. Also two tabs on one usual week, two people changing one booking, a booking canceled under its form, hours such as "7.5" and "1,0", deliveries in the years 0 to 1582, malformed addresses of screens, typed time zones, and a double click on "As planned" or on a quote's freelancer button. A note that's being typed isn't put in the browser's storage.
