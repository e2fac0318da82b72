#!/usr/bin/env python3
"""Times quotes in the largest office that has been tried, once hundreds of its books are short.

Filling it takes about ten minutes, so the gate doesn't run this. After `stet build`, run
`slow/short_office.py tmp/main`.
"""
import datetime, itertools, os, pathlib, random, re, socket, sys, tempfile, time

sys.path.insert(0, str(pathlib.Path(__file__).resolve().parent.parent / "test"))
from large_office import HORIZON, Refused, add_editor, is_accepted, request, server, shortages, timed

EDITORS, LEAVERS, REFUSALS, MOST_SECONDS = 40, 8, 40, 15
SPECIALTIES = ["Rust", "Go"]


def fill(admin, rng):
    refusals = 0
    for number in itertools.count():
        first = rng.randint(1, 530)
        specialty, hours = rng.choice(SPECIALTIES), rng.randint(40, 200)
        wanted = request(f"Book {number}", specialty, hours, first, min(HORIZON, first + rng.randint(200, 400)))
        refusals += not is_accepted(admin, wanted)
        if refusals == REFUSALS:
            return


def disable(admin, person):
    try:
        admin.call("people/set_disabled", id=person["id"], is_disabled=True)
    except Refused as refusal:
        warning = re.search(r"This would leave .*? other work\.", str(refusal))[0]
        admin.call("people/set_disabled", id=person["id"], is_disabled=True, accepted_warning=warning)


def quote(admin, wanted):
    start = time.monotonic()
    answer = admin.call("quotes/quote", request=wanted)
    seconds = time.monotonic() - start
    print(f"a quote for {wanted['hours']} hours by {wanted['deadline']}: {answer['tally']['short']} short, "
          f"fits by {answer.get('fitting_deadline')}, {seconds:.2f} s")
    assert seconds <= MOST_SECONDS
    return answer


# This books the request if it fits.
def shortage_on_booking(admin, wanted):
    try:
        admin.call("bookings/add", request=wanted)
        return 0
    except Refused as refusal:
        return int(re.search(r"supply ([\d,]+) hour", str(refusal))[1].replace(",", ""))


def check_quote(admin, wanted):
    answer = quote(admin, wanted)
    assert shortage_on_booking(admin, wanted) == answer["tally"]["short"]
    if deadline := answer.get("fitting_deadline"):
        day_before = datetime.date.fromisoformat(deadline) - datetime.timedelta(1)
        assert not is_accepted(admin, wanted | {"deadline": str(day_before)})
        assert quote(admin, wanted | {"deadline": deadline})["tally"]["short"] == 0
    return deadline


def main():
    with server() as admin:
        for number in range(EDITORS):
            add_editor(admin, number, SPECIALTIES)
        with timed("filling the office"):
            fill(admin, random.Random(1))
        with timed(f"{LEAVERS} editors leave"):
            for person in [it for it in admin.call("people/list") if it["role"] == "editor"][:LEAVERS]:
                disable(admin, person)
        books = shortages(admin)
        short = sum(hours > 0 for hours in books.values())
        print(f"{len(books)} books, {short} of them short")
        assert len(books) > 1000 and short > 250

        for hours, first, last in [(10, 3, 30), (200, 3, 30), (10_000, 3, 30), (10_000, 1, HORIZON - 90)]:
            check_quote(admin, request("Quoted", "Rust", hours, first, last))

        # Every hour is taken, so it takes an editor with a new specialty for any deadline to help.
        add_editor(admin, EDITORS, ["Python"])
        assert check_quote(admin, request("Quoted", "Python", 200, 3, 30))


with socket.socket() as probe:
    probe.bind(("127.0.0.1", 0))
    port = probe.getsockname()[1]
os.environ.update(PROGRAM=os.path.abspath(sys.argv[1]), PORT=str(port), URL=f"http://127.0.0.1:{port}")
with tempfile.TemporaryDirectory() as folder:
    os.chdir(folder)
    main()
