# Editorial Hours

A publisher's planner that promises each book its checking hours before its deadline, and shifts work among editors and days to make room.

- **Editors** enter their specialties, a usual week and the days that differ, and get a daily plan.
- **Production managers** see whether a book fits as they type. If it doesn't, they see how many hours a freelancer would have to supply, and the earliest deadline that would fit.
- **Both** see every book, the team's week, and the free hours in each specialty.
- **Admins** invite people, give roles and set the time zone. They can demote or disable each other.

NOTES.md has the rules, and what we decided where the spec is silent.

## Starting it

    ADMIN_EMAIL=you@example.com ADMIN_PASSWORD=… stet run --watch    # then open http://127.0.0.1:8081
    stet test                                                        # both need Node 22.15 or later

Sign in as that admin, and under People set the time zone and invite an editor. `stet run` prints the mail, with the invitation's link. Once the editor has filled in My hours, you can book.

## What's proved, and what's tested

| Rule | How we know |
|-|-|
| A book is accepted whenever some allocation satisfies every booking, and a shortage is exactly what can't be placed | Checked on every call. The search for a maximum flow isn't proved, but each of its answers has to pass a check that is. It's proved that an answer that passes places as many hours as any allocation could, that it satisfies every book if any allocation does, and that no book could get more without taking hours from another. The rest is only tested, partly against a brute-force model: that the search always passes, which days and editors suit a book, turning saved rows into the search's input, and accepting or refusing by its answer |
| Nobody is planned for more hours than they have, so two managers never get the same hours | Checked before each change to the plan, the books or the hours is saved. Tested with managers who race, lost replies and crashes |
| A book keeps to its specialty, dates and hours, no booking leaves a book shorter, and the plan for a day that has ended never changes | Checked in the same way, and tested |
| Nobody can change another person's specialties, hours or notes | Proved for every mutation. That only editors have any is tested |
| Only its manager or an admin can change a booking | Proved for every mutation. That editors and newcomers can't book is tested |
| Only an editor can read their own notes | It's proved that one function alone opens a note, and only for its owner. That no reply gives one away is tested |
| A newcomer or a visitor learns nothing of the books | Tested |

Nothing about the page is proved. Its tests read back the figures and lists that it shows. test/large_office.py books 20 editors solid for two years on the built server.

## Reading the code

- src/allocation.stet says what a best allocation is, max_flow.stet finds one, and min_cut.stet confirms it. planner.stet connects them to the saved rows.
- src/state.stet has the data and its rules, with promises.stet. access.stet says who may see and do what.
- src/routes.stet lists the files of queries and mutations, and site/src/app.stet lists the screens.

The tables, dialogs, tabs, menus, toasts, tooltips and comboboxes are Stet's. An editor's own month and week don't use extra/data_table or its grid, since they're calendars, with nothing to sort or filter, and changing a day takes a range, a note and sometimes a warning.

## Putting it online
Stet's pages are experimental, and `stet doc KNOWN.pages` lists their known bugs.

For a hosting service, run `stet release --verify --target x86_64-linux-gnu` and then `stet deploy docker`, which adds a Dockerfile and out/backup. Ship everything in out/, and give it these settings. `stet doc DEPLOY BACKUPS` has the rest.
- HOST=0.0.0.0 serves other machines, and PORT is 8080 by default. HOSTS lists the names that people call it by, separated by commas, such as notes.example.com or a router's nas.lan or nas.fritz.box. The server refuses any other, apart from an address or a local name such as localhost.
- STET_BEHIND_PROXY=https says that a proxy in front of it handles TLS. With no proxy, as on a local network, set it to `none`. Passwords and cookies then travel unencrypted.
- DATA is the folder that it saves in, which has to be on a disk that lasts. After the first start, set DATA_THERE=1, so that it won't start empty if that disk is missing. Back it up with `out/backup --from FOLDER --to NEW_FOLDER`, and never with cp.
- ADMIN_EMAIL and ADMIN_PASSWORD add an admin. Use an address that's yours, since its mail can reset the password. If no admin can sign in, a new address adds another.
- SMTP is the mail relay's HOST:PORT, and SMTP_LOGIN is user:password@HOST if it needs a login. MAIL_FROM is the sender's address, and SITE_URL is where a mail's links lead.
