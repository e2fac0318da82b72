# Editorial Hours

A publisher's planner that promises each book its checking hours before its deadline, and shifts work among editors and days to make room.

- **Editors** enter their specialties, a usual week and the days that differ, get a daily plan, and record the hours that they really worked.
- **Production managers** see whether a book fits as they type. If it doesn't, they see how many hours a freelancer would have to supply, and the earliest deadline that would fit.
- **Both** see every book, the team's week, and the free hours in each specialty.
- **Admins** invite people, give roles, enter the office's holidays and set the time zone. They can demote or disable each other.

NOTES.md has the rules, and what we decided where the spec is silent.

## Recording hours

A day's plan counts as worked once the day ends, until its editor records something else. On My plan, a link beside Today says how many days are waiting, and leads to **Days to record**:

- **As planned** records a listed day in one press.
- **Other hours** opens a form with what now counts as worked. Change a book's hours, to 0 if need be, or add another book. It isn't saved while there's text left under **Add another book**.
- **Record or correct a day** opens that form for any of the last 14 days, even one that had no plan or already has a record.

Hours that weren't worked are planned again, and you're warned if that leaves a book short. Extra hours come off the book's shortage and then its later days. A book's page shows which days are recorded, and Books points out a book that ended short for 30 days after its deadline. Its manager can give the missing hours to a freelancer from its page, and keep the deadline.

## Holidays

An admin adds and removes holidays under People, from today to 730 days ahead. Every editor is off on one, whatever hours they entered, and My plan, My hours and Team show its name. Its work moves to other days, and the admin has to confirm if that leaves a book short. Removing one makes it an ordinary day again, unless it has passed. An editor who worked anyway uses **Record or correct a day**.

## Limits

- **Only the 14 days before today can be recorded or corrected,** with at most 24 hours in each. An older day stays as it is, and so do the days of an editor who has left, since nobody else can record for them.
- **Today's plan closes at 10:00,** in the office's time zone, since we can't know when in the day people work. Before 10:00 all of today counts as still to come, and after it none can be booked. A new usual week then takes no work off today, which only today's own form can do.
- **From 10:00, today can't be made a holiday while it has work on it,** since only its own editor can take work off a closed day. Editors can set today's hours to 0, or record the day afterwards.
- **Nobody can undo a day's end or closing that a wrong clock or zone caused.** If a booking, a holiday, someone's hours or the time zone is saved while the clock is ahead, the office stays at that point until the clock catches up. So a clock that was a year ahead marks that year's books done, and refuses every deadline within it. Choosing a zone where it's later can close or end today in the same way.
- **The largest office that has been tried** has 40 editors and about 1,050 books, booked solid for two years, with nearly 300 of them short after 8 editors left. A quote that doesn't fit takes about 4 seconds there, and one for 10,000 hours took 7 while it was filling up. Any request gives up after 30.

## Starting it

    ADMIN_EMAIL=you@example.com ADMIN_PASSWORD=… stet run --watch    # then open http://127.0.0.1:8081
    stet test                                                        # both need Node 22.15 or later

Sign in as that admin, and under People set the time zone and invite an editor. `stet run` prints the mail, with the invitation's link. Once the editor has filled in My hours, you can book.

## What's proved, and what's tested

A rule that's **proved** holds for every input. One that's **checked** is enforced before each save, so a change that would break it saves nothing. One that's **tested** has only been tried on examples.

**Bookings**

| Rule | How we know |
|-|-|
| A book is accepted whenever some allocation satisfies every booking. Hours that were worked, and a closed day's, stay where they are | Proved for a new booking. For a change, it's proved once the request has been found valid, which is tested |
| A reported shortage is exactly what can't be placed on the open days | Proved for a quote or a refusal: that many freelance hours are enough, and fewer wouldn't be. If another book is already short, only the first half is proved. The figures in warnings and lists, and the suggested deadline, are tested |
| Nobody is planned for more hours than they have, so two managers never get the same hours | Proved. A closed day goes by the hours that each editor entered, even if they've since left. When a usual week is saved, it's checked that a closed day's work fitted its hours until then |
| A book keeps to its specialty, dates and hours, is only accepted whole, and leaves no other book shorter | Checked |
| Changing a booking leaves no book shorter, even after its deadline | Checked |
| Changing a booking changes no record, nor the plan of a closed or ended day | Proved |
| No booking is given a deadline that has passed, or canceled after it | Proved. That a change may keep such a deadline is tested |
| A booking is never removed, and a canceled one never changes | Proved |
| An editor's change leaves no book shorter without a warning | Tested |
| Planned work stays put if the rest fits without moving it, and a book keeps its editors while they have time | Tested |

**Days and holidays**

| Rule | How we know |
|-|-|
| The plan for a day that has ended never changes, though a record can count in its place | Proved |
| Once today's plan has closed, it gains no work, and loses only what no longer fits an editor's own lowered hours | Proved. That it closes at 10:00, and that the latest booking comes off first, are tested |
| Saving a usual week takes no work off a closed day | Proved. That the day keeps just the hours that it had, and that its editor is told, are tested |
| A day that has ended or closed doesn't reopen | Proved if the plan or the time zone has been saved since. Otherwise, setting the server's clock back does reopen it |
| No book is promised hours on a holiday | Proved. The rules above count it as a day with no hours |
| No holiday is added or removed for a day that has passed | Proved. The limit of 730 days, and of one holiday to a date, are tested |
| A holiday leaves no book shorter without a warning | Proved if the admin has confirmed no warning. That a warning is right, and that a confirmation has to match it, are tested |
| Only books that had hours on a holiday fall short by it | Checked |
| Adding or removing a holiday changes no booking or record, nor the hours that anyone entered | Proved |

**Recorded hours**

| Rule | How we know |
|-|-|
| Only the 14 days before today can be recorded | Proved that today, later days and days older than the limit can't be. That the limit is 14 is tested |
| A record can be corrected, but is never removed | Proved that it's never removed |
| A record never changes the plan of a closed or ended day, a booking, or the hours that anyone entered | Proved |
| A record never takes a book over its hours | Proved of its worked hours, including a closed today's. That its planned hours still fit too is checked |
| A record leaves no book shorter unless it lowers that book's hours, has at most 24 hours, and only adds to a book that its editor could work on | Checked |
| A record counts on every screen, and isn't silently replaced from a stale form | Tested |

**Who may do what**

| Rule | How we know |
|-|-|
| Only editors enter specialties and hours, or record what they worked. Nobody can change another person's, or their notes | Proved |
| Only managers and admins book, and only its manager or an admin can change a booking | Proved |
| Only an admin can add or remove a holiday | Proved |
| Only an admin changes which editors are planned, or the time zone | Checked. The rest of what only admins may do or see is tested |
| Only an editor can read their own notes | Proved that a saved note is only opened for its owner, and that an editor's calendar doesn't depend on anyone else's notes. That no other reply gives one away is tested |
| A newcomer or a visitor learns nothing of the books, and someone who has left can't reach them | Tested |

**The search is checked on every call.** The search for a maximum flow isn't proved, but a proved check confirms each of its answers. If that check or one before a save ever failed, the request would fail and save nothing, even for a book that fits. That they always pass is only tested.

**Where the proofs stop.** They go by what's saved, and only cover the changes that this build makes. These are only tested:
- That an editor's specialties, hours and records, and a changed or canceled booking, are saved as they were entered.
- That a valid holiday, record, cancellation or change of hours is accepted.
- That a new editor is planned, and that one who leaves no longer is.
- Which spellings count as one specialty, and which day and hour it is in the office's time zone.
- That a refusal's words give the figure that was proved.

Stet's sign-in and store are taken on trust, including that changes happen one at a time. Tests try them with managers who race, lost replies and crashes.

**The model.** src/model_scenes.tests plays generated weeks through the real server, with bookings, changes, cancellations, freelancers, days off, holidays, records, days that close, books that have ended, editors who leave and restarts. Each quote, refusal, warning and shortage has to match a brute-force model that shares no code with the app. That's also what tests which book falls short, and which gets the hours that come free.

**Nothing about the page is proved.** Its tests read back the figures and lists that it shows, and measure the longest title or holiday's name wherever one appears. They also try each way to enter a specialty or to add a book to a record, to see that a form saves only what was typed or chosen, and drops nothing.

**Speed is only tested.** test/large_office.py books 20 editors solid for two years on the built server, records the fullest days and adds holidays. slow/short_office.py fills the largest office, and holds its quotes to 15 seconds. That takes about ten minutes, so run it by hand after changing the planner.

## Reading the code

- src/allocation.stet says what a best allocation is, max_flow.stet finds one, and min_cut.stet confirms it. planner.stet connects them to the saved rows.
- src/calendar.stet says which day it is, and which is the first that's still open. The planner begins there, and closed_day.stet has what happens when an editor lowers a closed day's hours.
- src/records.stet saves what was really worked, beside the plan. `State.counted_shifts_of` and `counted_shifts_between` give the hours that count, with each record in place of its day's plan.
- src/holidays.stet saves the days on which the office is shut. `State.hours_on` gives nobody hours on those, and `hours_entered` has what an editor typed.
- src/office.stet and demand.stet say what the rows mean and what a right plan is, for the claims in planner.stet, bookings.stet and quotes.stet.
- src/state.stet has the data and its rules, with promises.stet. access.stet says who may see and do what.
- src/routes.stet lists the files of queries and mutations, and site/src/app.stet lists the screens.

The tables, dialogs, tabs, menus, toasts, tooltips and comboboxes are Stet's. An editor's own month and week don't use extra/data_table or its grid, since they're calendars, with nothing to sort or filter, and changing a day takes a range, a note and sometimes a warning. Nor do the days to record, which are drawn like that week.

## Putting it online
Stet's pages are experimental, and `stet doc KNOWN.pages` lists their known bugs.

For a hosting service, run `stet release --verify --target x86_64-linux-gnu` and then `stet deploy docker`, which adds a Dockerfile and out/backup. Ship everything in out/, and give it these settings. `stet doc DEPLOY BACKUPS` has the rest.
- HOST=0.0.0.0 serves other machines, and PORT is 8080 by default. HOSTS lists the names that people call it by, separated by commas, such as notes.example.com or a router's nas.lan or nas.fritz.box. The server refuses any other, apart from an address or a local name such as localhost.
- STET_BEHIND_PROXY=https says that a proxy in front of it handles TLS. With no proxy, as on a local network, set it to `none`. Passwords and cookies then travel unencrypted.
- DATA is the folder that it saves in, which has to be on a disk that lasts. After the first start, set DATA_THERE=1, so that it won't start empty if that disk is missing. Back it up with `out/backup --from FOLDER --to NEW_FOLDER`, and never with cp.
- ADMIN_EMAIL and ADMIN_PASSWORD add an admin. Use an address that's yours, since its mail can reset the password. If no admin can sign in, a new address adds another.
- SMTP is the mail relay's HOST:PORT, and SMTP_LOGIN is user:password@HOST if it needs a login. MAIL_FROM is the sender's address, and SITE_URL is where a mail's links lead.
