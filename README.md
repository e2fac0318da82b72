# Editorial Hours

A publisher's planner that promises each book its checking hours before its deadline, and shifts work among editors and days to make room.

- **Editors** enter their specialties, a usual week and the days that differ, get a daily plan, and record the hours that they really worked.
- **Production managers** see whether a book fits as they type. If it doesn't, they see how many hours a freelancer would have to supply, and the earliest deadline that would fit.
- **Both** see every book, the team's week, and the free hours in each specialty.
- **Admins** invite people, give roles, enter the office's holidays and set the time zone. They can demote or disable each other.

NOTES.md has the rules, and what we decided where the spec is silent.

## Recording hours

A day's plan counts as worked once the day ends, until its editor records something else. On My plan, a link beside Today says how many days are waiting, and leads to **Days to record**:

- **As planned** records a listed day in one press.
- **Other hours** opens a form with what now counts as worked. Change a book's hours, to 0 if need be, or add another book.
- **Record or correct a day** opens that form for any of the last 14 days, even one that had no plan or already has a record.

Hours that weren't worked are planned again, and you're warned if that leaves a book short. Extra hours come off the book's shortage and then its later days. A book's page shows which days are recorded, and Books points out a book that ended short for 30 days after its deadline.

## Holidays

An admin adds and removes holidays under People, from today to 730 days ahead. Every editor is off on one, whatever hours they entered, and My plan, My hours and Team show its name. Its work moves to other days, and the admin has to confirm if that leaves a book short. Removing one makes it an ordinary day again, unless it has passed. An editor who worked anyway uses **Record or correct a day**.

## Limits

- **Only the 14 days before today can be recorded or corrected,** with at most 24 hours in each. An older day stays as it is, and so do the days of an editor who has left, since nobody else can record for them.
- **Today's plan closes at 10:00,** in the office's time zone, since we can't know when in the day people work. Before 10:00 all of today counts as still to come, and after it none can be booked.
- **From 10:00, today can't be made a holiday while it has work on it,** since only its own editor can take work off a closed day. Editors can set today's hours to 0, or record the day afterwards. NOTES.md asks whether that should change.
- **Nobody can undo a day's end or closing that a wrong clock or zone caused.** If a booking, a holiday, someone's hours or the time zone is saved while the clock is ahead, the office stays at that point until the clock catches up. So a clock that was a year ahead marks that year's books done, and refuses every deadline within it. Choosing a zone where it's later can close or end today in the same way.

## Starting it

    ADMIN_EMAIL=you@example.com ADMIN_PASSWORD=… stet run --watch    # then open http://127.0.0.1:8081
    stet test                                                        # both need Node 22.15 or later

Sign in as that admin, and under People set the time zone and invite an editor. `stet run` prints the mail, with the invitation's link. Once the editor has filled in My hours, you can book.

## What's proved, and what's tested

| Rule | How we know |
|-|-|
| Going by what was really worked, and with a closed day kept as it stands, a book is accepted whenever some allocation satisfies every booking | Proved from the saved rows for a new booking, and for a change once its request has passed the checks that are tested. It rests on the search being checked on every call (below). Only tested: that the last checks before a save then let it through |
| A reported shortage is exactly what can't be placed on the open days | Proved of the figure in a quote or a refusal, with the same checked search: some plan gives the book all its other hours and takes none from another book, and no plan that satisfies the other books leaves it less short. Only tested: that the figure is the least possible while another book is short, the figures in warnings and lists, the wording of a refusal, and the suggested deadline |
| Nobody is planned for more hours than they have, so two managers never get the same hours | Proved for every mutation. On a closed day, what's proved is that no mutation breaks it, going by the hours that each editor entered, even if they've since left. That the store runs mutations one at a time is taken on trust, and tested with managers who race, lost replies and crashes |
| A book keeps to its specialty, dates and hours, is only accepted whole, and leaves no other book shorter | Checked before a change is saved, and tested |
| The plan for a day that has ended never changes | Proved for every mutation, going by the office's day. That day is proved never to go back before the last one on which the plan or the time zone was saved. A clock that's set back can still reopen any day since then. Which day it is in a time zone is tested |
| Once today's plan has closed, it gains no work, and loses only what no longer fits an editor's own lowered hours | Proved for every mutation. So is that no new zone reopens it, nor a clock that's set back, if the plan or the zone has been saved since it closed. Only tested: that it closes at 10:00, that the latest booking comes off first, and that the screens show no free hours on it |
| No book is promised hours on a holiday | Proved for every mutation: a holiday is only saved for a day that's left with no planned work, and it never gains any. The proofs of acceptance and shortages above count it as a day with no hours. Only tested: the suggested deadline, the free hours and names on the screens, and that a valid holiday is accepted |
| Only an admin can add or remove a holiday, and never for a day that has passed | Proved for every mutation. The 730 days, and that a date has only one, are tested |
| A holiday leaves no book shorter without a warning | Proved that adding one leaves no book shorter whose deadline is today or later, unless a warning is sent back with it. Only tested: what the warning says, and that the one sent back has to match. That only books with hours on that day fall short is checked before a change is saved |
| Adding or removing a holiday changes no booking or record, nor the hours that anyone entered | Proved |
| Only an editor can record their own hours, and only for the 14 days before today. A record is never removed | Proved for every mutation |
| A record never changes the plan of a closed or ended day, a booking, or the hours that anyone entered | Proved |
| A record never takes a book over its hours | Proved for every mutation of the hours that were worked, with those on a closed today. That they still fit with the open days' plan is checked before a change is saved. The figure in the refusal is tested |
| A record leaves no book shorter unless it lowers that book's hours, has at most 24 hours, and only adds to a book that its editor could work on | Checked before a change is saved, and tested |
| A record is saved as it was typed, counts on every screen, and isn't silently replaced from a stale form | Tested. It's proved that each correction raises the count by which a stale form is known |
| An editor's change leaves no book shorter without a warning, planned work stays put if the rest fits without moving it, and a book keeps its editors while they have time | Tested |
| A booking is never removed, and a canceled one never changes | Proved for every mutation |
| Only editors enter specialties and hours, and nobody can change another person's, or their notes | Proved for every mutation |
| Only managers and admins book, and only its manager or an admin can change a booking | Proved for every mutation |
| Only an admin changes who is planned, or the time zone | Checked before a change is saved. The rest of what only admins may do or see is tested, and so is taking an editor who leaves out of the plan |
| Only an editor can read their own notes | It's proved that one function alone opens a note, and only for its owner, and that an editor's calendar doesn't depend on anyone else's notes. That no other reply gives one away is tested |
| A newcomer or a visitor learns nothing of the books, and someone who has left can't reach them | Tested |

**The search is checked on every call.** The search for a maximum flow isn't proved. Each of its answers has to pass checks that are, and otherwise the request fails and saves nothing. That it always passes is only tested.

**Where the proofs stop.** They take Stet's store and sign-in on trust, and which spellings count as one specialty is only tested. They also take the calendar's word for which day it is and whether it has closed. They're about the changes that this build makes, and not about rows that another saved.

**The model.** src/model_scenes.tests plays generated weeks through the real server, with bookings, changes, cancellations, freelancers, days off, holidays, records, days that close, editors who leave and restarts. Each quote, refusal, warning and shortage has to match a brute-force model that shares no code with the app. That's also what tests which book falls short, and which gets the hours that come free.

Nothing about the page is proved. Its tests read back the figures and lists that it shows, and measure the longest title or holiday's name wherever one appears. test/large_office.py books 20 editors solid for two years on the built server, records the fullest days and adds holidays.

## Reading the code

- src/allocation.stet says what a best allocation is, max_flow.stet finds one, and min_cut.stet confirms it. planner.stet connects them to the saved rows.
- src/calendar.stet says which day it is, and which is the first that's still open. The planner begins there, and closed_day.stet has the one change that a closed day allows.
- src/records.stet saves what was really worked, beside the plan. `State.shifts_of` and `shifts_between` give the hours that count, with each record in place of its day's plan.
- src/holidays.stet saves the days on which the office is shut. `State.hours_on` gives nobody hours on those, and `hours_entered` has what an editor typed.
- src/office.stet and demand.stet say what the rows mean and what a right plan is, for the claims in planner.stet, bookings.stet and quotes.stet.
- src/state.stet has the data and its rules, with promises.stet. access.stet says who may see and do what.
- src/routes.stet lists the files of queries and mutations, and site/src/app.stet lists the screens.

The tables, dialogs, tabs, menus, toasts, tooltips and comboboxes are Stet's. An editor's own month and week don't use extra/data_table or its grid, since they're calendars, with nothing to sort or filter, and changing a day takes a range, a note and sometimes a warning. Nor do the days to record, which are drawn like that week.

## Putting it online
Stet's pages are experimental, and `stet doc KNOWN.pages` lists their known bugs.

For a hosting service, run `stet release --verify --target x86_64-linux-gnu` and then `stet deploy docker`, which adds a Dockerfile and out/backup. Ship everything in out/, and give it these settings. `stet doc DEPLOY BACKUPS` has the rest.
- HOST=0.0.0.0 serves other machines, and PORT is 8080 by default. HOSTS lists the names that people call it by, separated by commas, such as notes.example.com or a router's nas.lan or nas.fritz.box. The server refuses any other, apart from an address or a local name such as localhost.
- STET_BEHIND_PROXY=https says that a proxy in front of it handles TLS. With no proxy, as on a local network, set it to `none`. Passwords and cookies then travel unencrypted.
- DATA is the folder that it saves in, which has to be on a disk that lasts. After the first start, set DATA_THERE=1, so that it won't start empty if that disk is missing. Back it up with `out/backup --from FOLDER --to NEW_FOLDER`, and never with cp.
- ADMIN_EMAIL and ADMIN_PASSWORD add an admin. Use an address that's yours, since its mail can reset the password. If no admin can sign in, a new address adds another.
- SMTP is the mail relay's HOST:PORT, and SMTP_LOGIN is user:password@HOST if it needs a login. MAIL_FROM is the sender's address, and SITE_URL is where a mail's links lead.
