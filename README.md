# Editorial Hours

This is a web app for a publisher that promises each book a number of checking hours between its delivery and its deadline. It shares out those hours among the editors, and shifts work between people and days to make room for a new book. When a book won't fit, it says how many hours a freelancer would have to supply.

- **Editors** enter their specialties, their usual week and the days that differ from it. They get a daily plan, and record the hours that they really worked.
- **Production managers** book hours, and see whether a book fits as they type. If it doesn't, they also see the earliest deadline that would.
- **Admins** invite people, give roles, enter the office's holidays and set the time zone. They can book too, and can demote or disable each other.

All of them see every book, the team's week, and the free hours in each specialty. NOTES.md has the rules, and what we decided where the spec is silent.

## Try it

You need Stet, and Node 22.15 or later. Start the server from this folder:

    ADMIN_EMAIL=admin@example.com ADMIN_PASSWORD=a-password stet run

Wait until it prints "ready 8080". The first time, it makes an empty office with one admin. That's saved in data/, so to start over, stop the server and delete that folder.

1. **Sign in.** Open http://127.0.0.1:8080, and sign in as admin@example.com with the password a-password.
2. **Invite an editor.** Under People, press "Invite someone". Enter Ada and ada@example.com, leave the role as Editor, and press "Invite". The server prints her invitation in the terminal instead of mailing it.
3. **Give her some hours.** Open the invitation's link in a private window, choose a password, and sign in as Ada. Under My hours, type Rust as a specialty and press Enter. Enter 6 for each day from Monday to Friday, which makes "30 hours a week", and press "Save".
4. **Book a book that fits.** Back in the admin's window, go to Books and press "Book hours". Enter the title Ownership, the specialty Rust and 20 checking hours. The delivery is already set to tomorrow, so set the deadline to six days after the delivery. Any seven days have five weekdays, so Ada has 30 hours in them, and the form says **It fits**. Press "Book these hours", and the book's page shows 20 h booked and 20 h planned.
5. **Book one that needs a freelancer.** Do the same for Lifetimes, with 16 hours of Rust and the same two dates. Ada has only 10 hours left, so the form says **6 hours short**. Press "Give 6 hours to a freelancer", and then "Book these hours". The book's page shows 16 h booked, 10 h planned and 6 h freelance.

Ada's My plan now shows what she checks on each day. The office's time zone is UTC until an admin changes it under People, so do that first in a real office.

To run the tests, use `stet test`, and to prove the claims, use `stet prove`. Each takes a few minutes. While you edit the code, add `--watch` to the command above, and open port 8081 instead.

## Recording hours

A day's plan counts as worked once the day ends, until its editor records something else. On My plan, a link beside Today says how many days are waiting, and leads to **Days to record**:

- **As planned** records a listed day in one press.
- **Other hours** opens a form with what now counts as worked. Change a book's hours, to 0 if need be, or add another book. It isn't saved while there's text left under **Add another book**.
- **Record or correct a day** opens that form for any of the last 14 days, even one that had no plan or already has a record.

Hours that weren't worked are planned again, and you're warned if that leaves a book short. Extra hours come off the book's shortage, and then off its open days, latest first. A book's page shows which days are recorded, and Books points out a book that ended short for 30 days after its deadline. Its manager can give the missing hours to a freelancer from its page, and keep the deadline.

## Holidays

An admin adds and removes holidays under People, from today to 730 days ahead. Every editor is off on one, whatever hours they entered, and My plan, My hours and Team show its name. Its work moves to other days, and the admin has to confirm if that leaves a book short. Removing one makes it an ordinary day again, but one that has passed can't be removed. An editor who worked anyway uses **Record or correct a day**.

## Limits

- **Only the 14 days before today can be recorded or corrected,** with at most 24 hours in each. An older day stays as it is, and so do the days of an editor who has left, since nobody else can record for them.
- **Today's plan closes at 10:00,** in the office's time zone, since we can't know when in the day people work. Before 10:00 all of today counts as still to come, and after it none can be booked. A new usual week then takes no work off today, which only today's own form can do.
- **From 10:00, today can't be made a holiday while it has work on it,** even a leaver's or a canceled book's, since only its own editor can take work off a closed day. Editors can set today's hours to 0, or record the day afterwards.
- **Nobody can undo a day's end or closing that a wrong clock or zone caused.** If a booking, a holiday, someone's hours or the time zone is saved while the clock is ahead, the office stays at that point until the clock catches up. So a clock that was a year ahead marks that year's books done, and refuses every deadline within it. Choosing a zone where it's later can close or end today in the same way.
- **The first choice of a time zone can leave a new office on UTC's day.** An admin who chooses Los Angeles at 18:00 on Monday there is told that it's Tuesday, until midnight. If it's already 10:00 in UTC, the day stays closed too.
- **A canceled book keeps its turn on a closed day.** If its editor then lowers that day's hours, a later booking loses its hours first, and may fall short.
- **A late manuscript's delivery can't be moved past a closed or ended day that has work on it,** even if nobody had the book, and the refusal doesn't say what would help. Its editors have to record the ended days as 0 and, once today has closed, take its work off today.
- **A true record can be refused because of the order of its days.** If a 12-hour book was planned as 6 and 6, and worked as 8 and 4, the 8 is refused until the 4 has been recorded.
- **A slip that lowers a canceled book's record can't be taken back,** and there's no warning of it.
- **One title that's booked in two specialties looks the same twice** in the form for a record.
- **Nobody's name can be changed,** and each admin that ADMIN_EMAIL adds is called "Admin". Books and Team show only names, so two people who share one look the same there.
- **An invitation that the mail relay refuses for good is only reported in the log,** so the admin isn't told.
- **The largest office that has been tried** has 40 editors and about 1,050 books, booked solid for two years, with nearly 300 of them short after 8 editors left. A quote there has to answer within 15 seconds. One that doesn't fit has taken 4 to 7, and one for 10,000 hours took 7 while the office was filling up. Any request gives up after 30.

## What's proved, and what's tested

A rule that's **proved** holds for every input. One that's **checked** is enforced before each save, so a change that would break it saves nothing. One that's **tested** has only been tried on examples.

A day is *open* until its plan closes at 10:00, *closed* until midnight, and has then *ended*. A book is *current* until its deadline has passed or it's canceled.

### What's proved

These are proved of bookings:
- A valid new booking is accepted whenever some allocation of whole hours satisfies every booking, leaving the work of closed and ended days where it is. So is a change to a booking, once it has been found valid.
- The shortage in a quote or a refusal is enough: with that many freelance hours, the book fits on the open days and takes no hours from another. If no other book is short, fewer wouldn't be enough.
- Nobody is planned for more hours than they have on an open day, so two managers never get the same hours.
- Changing a booking changes no record, and no plan of a closed or ended day.
- No booking is given a deadline that has passed, or is canceled after its deadline.
- A booking is never removed, and a canceled one never changes.

These are proved of days and holidays:
- The plan for a day that has ended never changes, though a record can count in its place.
- A closed day gains no work. When an editor changes their hours, their work on that day fits the hours that they've entered, and it loses only what no longer fits. Nobody else can take work off it.
- Saving a usual week takes no work off a closed day.
- A day doesn't reopen once the plan or the time zone has been saved after it closed or ended. Until then, setting the server's clock back does reopen it.
- No book is promised hours on a holiday.
- No holiday is added or removed for a day that has passed.
- Adding a holiday leaves no current book shorter, unless the admin sends a confirmation with it.
- Adding or removing a holiday changes no booking, no record, and none of the hours that anyone entered.

These are proved of records:
- Today and later days can't be recorded, and nor can a day that's older than the limit.
- A record is never removed.
- A record changes no booking, no plan of a closed or ended day, and none of the hours that anyone entered.
- A record never takes a book's worked hours, with those on a closed day, over its booked hours less the freelancer's.

These are proved of who may do what:
- Only editors enter specialties and hours, or record what they worked. Nobody can change another person's, or their notes.
- Only managers and admins book, and only its manager or an admin can change a booking.
- Only an admin can add or remove a holiday.
- A saved note is only opened for its owner, and an editor's calendar doesn't depend on anyone else's notes.

The proofs go by what's saved, and only cover the changes that this build makes. They take Stet's sign-in and store on trust, including that changes happen one at a time.

### What's checked before each save

- On the open days, a book is only planned within its dates and hours, for editors who have its specialty.
- A new book is only accepted whole. Adding, changing or canceling a booking leaves no book shorter, even one whose deadline has passed.
- When a usual week is saved, its editor's work on a closed day fitted the hours that they had until then.
- Only the books that had hours on a holiday fall short because of it.
- A record has at most 24 hours, and only adds hours to a book that its editor could have worked on.
- A record leaves no book shorter unless it lowers that book's hours, and a current book's worked and planned hours still add up to no more than it asked for.
- Only an admin changes which editors are planned, or the time zone.

The search for a maximum flow isn't proved either, but a proved check confirms each of its answers, including those for quotes. If any of these checks ever failed, the request would fail and save nothing, even for a book that fits. That they always pass is only tested.

### What's only tested

For bookings and the plan, we only test:
- that the right changes to a booking are found valid, including one that keeps a deadline that has passed;
- that a shortage is no larger than it has to be while another book is short;
- that a refusal's words give the figure that was proved, and that the figures in warnings and lists and the suggested deadline are right;
- that an editor's change leaves no book shorter without a warning, and that a confirmation has to match its warning;
- that planned work stays put if the rest fits without moving it, and that a book keeps its editors while they have time;
- which book falls short, and which gets the hours that come free;
- which spellings count as one specialty.

For days, holidays and records, we only test:
- which day and hour it is in the office's time zone, and that a day closes at 10:00;
- that the latest booking comes off a closed day first;
- that a closed day keeps just the hours that it had when its work wouldn't fit a new usual week, and that its editor is told;
- that a holiday is at most 730 days ahead, that a date has at most one, and that the limit on records is 14 days;
- that a record can be corrected, counts on every screen, and isn't silently replaced from a stale form.

For people and what they enter, we only test:
- that an editor's specialties, hours and records, and a changed or canceled booking, are saved as they were entered;
- that a valid holiday, record, cancellation or change of hours is accepted;
- that a new editor is planned, and that one who leaves no longer is;
- the rest of what only admins may do or see;
- that no other reply gives away an editor's note;
- that a newcomer or a visitor learns nothing of the books, and that someone who has left can't reach them.

Nothing about the page or about speed is proved.

### How it's tested

- **Scenes** run the real server, and include managers who race, lost replies and crashes.
- **A model** checks the planner. src/model_scenes.tests plays generated weeks through the real server, with bookings, changes, cancellations, freelancers, days off, holidays, records, days that close, books that have ended, editors who leave and restarts. Each quote, refusal, warning and shortage has to match a brute-force model that shares no code with the app.
- **The page's tests** read back the figures and lists that it shows, and measure the longest title or holiday's name wherever one appears. They try each way to enter a specialty or to add a book to a record, to see that a form saves only what was typed or chosen, and drops nothing. src/readme.tests follows the example above on each day of the week.
- **Two scripts** try large offices on the built server. test/large_office.py books 20 editors solid for two years, records the fullest days and adds holidays. slow/short_office.py fills the largest office, and times its quotes. That takes about ten minutes, so run it by hand after changing the planner.

## Reading the code

- src/state.stet has the tables, and state_readers.stet reads them. Its `counted_shifts_…` readers put each record in place of its day's plan, and `hours_on` gives nobody hours on a holiday.
- src/state_rules.stet has the rules that every change has to keep, with the help of promises.stet. access.stet says who may see and do what.
- src/allocation.stet says what a best allocation is, max_flow.stet finds one, and min_cut.stet confirms it. planner.stet connects them to the saved rows, and shortfall.stet warns when a new plan leaves a book shorter.
- src/calendar.stet says which day it is, and which is the first that's still open. The planner begins there, and closed_day.stet has what happens when an editor lowers a closed day's hours.
- src/office.stet and demand.stet say what the rows mean and what a right plan is, for the claims.
- src/routes.stet lists the files of queries and mutations, such as bookings.stet, records.stet and holidays.stet. site/src/app.stet lists the screens.
- src/helpers has the helpers that the tests share.

The tables, dialogs, tabs, menus, toasts, tooltips and comboboxes are Stet's. An editor's own month and week don't use extra/data_table or its grid, since they're calendars, with nothing to sort or filter, and changing a day takes a range, a note and sometimes a warning. Nor do the days to record, which are drawn like that week.

## Putting it online
Stet's pages are experimental, and `stet doc KNOWN.pages` lists their known bugs.

For a hosting service, run `stet release --verify --target x86_64-linux-gnu` and then `stet deploy docker`, which adds a Dockerfile and out/backup. Ship everything in out/, and give it these settings. `stet doc DEPLOY BACKUPS` has the rest.
- HOST=0.0.0.0 serves other machines, and PORT is 8080 by default. HOSTS lists the names that people call it by, separated by commas, such as notes.example.com or a router's nas.lan or nas.fritz.box. The server refuses any other, apart from an address or a local name such as localhost.
- STET_BEHIND_PROXY=https says that a proxy in front of it handles TLS. With no proxy, as on a local network, set it to `none`. Passwords and cookies then travel unencrypted.
- DATA is the folder that it saves in, which has to be on a disk that lasts. After the first start, set DATA_THERE=1, so that it won't start empty if that disk is missing. Back it up with `out/backup --from FOLDER --to NEW_FOLDER`, and never with cp.
- ADMIN_EMAIL and ADMIN_PASSWORD add an admin. Use an address that's yours, since its mail can reset the password. If no admin can sign in, a new address adds another.
- SMTP is the mail relay's HOST:PORT, and SMTP_LOGIN is user:password@HOST if it needs a login. MAIL_FROM is the sender's address, and SITE_URL is where a mail's links lead.
