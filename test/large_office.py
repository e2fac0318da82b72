#!/usr/bin/env python3
"""Books a large office solid for two years on the built server, four bookings at a time.

It then records the fullest days and makes the largest request that are allowed, adds holidays,
restarts the server, and reads back the whole plan.
"""
import collections, concurrent.futures, contextlib, datetime, json, os, random, re, subprocess, time
import urllib.error, urllib.request

EDITORS, BOOKS, DAILY_HOURS, HORIZON = 20, 300, 6, 730
SPECIALTIES = ["Rust", "Go", "Python", "Databases", "Security", "Networks"]
PASSWORD = "a-password"
TODAY = datetime.datetime.now(datetime.timezone.utc).date()


class Refused(Exception):
    pass


class Client:
    def __init__(self, email=None):
        self.opener = urllib.request.build_opener(
            urllib.request.HTTPCookieProcessor(), urllib.request.ProxyHandler({}))
        if email:
            self.call("account/sign_in", email=email, password=PASSWORD)

    def call(self, route, **arguments):
        request = urllib.request.Request(
            f"{os.environ['URL']}/_calls/{route}", json.dumps(arguments).encode(),
            {"content-type": "application/json"})
        try:
            return json.load(self.opener.open(request, timeout=60))
        except urllib.error.HTTPError as error:
            raise Refused(f"{route}: {error.code} {error.read().decode()}") from None


def wait_for_log(pattern):
    for _ in range(3000):
        with open("server.log") as log:
            if found := re.search(pattern, log.read(), re.S):
                return found
        time.sleep(0.02)
    raise TimeoutError(f"the server never logged {pattern}")


@contextlib.contextmanager
def server():
    settings = {"DATA": "data", "SMTP": "log", "ADMIN_EMAIL": "admin@example.com", "ADMIN_PASSWORD": PASSWORD}
    with open("server.log", "w") as log:
        process = subprocess.Popen([os.environ["PROGRAM"]], env=os.environ | settings, stdout=log, stderr=log)
    try:
        wait_for_log(r"ready \d+")
        yield Client("admin@example.com")
    finally:
        process.terminate()
        process.wait()


@contextlib.contextmanager
def timed(what):
    start = time.monotonic()
    yield
    print(f"{what}: {time.monotonic() - start:.2f} s")


def day(number):
    return str(TODAY + datetime.timedelta(number))


def add_editor(admin, number, specialties):
    email = f"editor{number}@example.com"
    admin.call("people/invite", name=f"Editor {number}", email=email, role="editor")
    code = wait_for_log(f'to "{email}".*?#(\\w+)"')[1]
    Client().call("reset/set_password", code=code, password=PASSWORD)
    profile = {"specialties": specialties, "usual_week": [DAILY_HOURS] * 5 + [0, 0]}
    Client(email).call("availability/save_profile", change={"was": {}, "now": profile})


def request(title, specialty, hours, first, last):
    return {"title": title, "specialty": specialty, "hours": hours, "delivery": day(first), "deadline": day(last)}


def random_request(rng, number):
    first = rng.randint(2, HORIZON - 20)
    last = min(HORIZON, first + rng.randint(20, 120))
    return request(f"Book {number}", rng.choice(SPECIALTIES), rng.randint(60, 340), first, last)


def is_accepted(admin, wanted):
    try:
        admin.call("bookings/add", request=wanted)
        return True
    except Refused as refusal:
        assert "won't fit" in str(refusal), refusal
        return False


def book_the_largest(admin):
    largest = request("Largest", "Rust", 10_000, 2, HORIZON)
    with timed("the largest quote"):
        shortage = admin.call("quotes/quote", request=largest)["tally"]["short"]
    assert not is_accepted(admin, largest | {"freelance_hours": shortage - 1})
    with timed("the largest booking"):
        assert is_accepted(admin, largest | {"freelance_hours": shortage})
    return largest["hours"] - shortage


def book_begun_books(admin):
    specialty = Client("editor0@example.com").call("availability/my_profile")["specialties"][0]
    begun = [request(f"Begun {number}", specialty, 14, -14, 100) for number in range(24)]
    return {admin.call("bookings/add", request=wanted): wanted for wanted in begun}


# Each line is an hour of one book. The oldest day is left out, in case midnight passes meanwhile.
def record_the_fullest_days(admin, begun):
    editor = Client("editor0@example.com")
    lines = [{"book_id": book["id"], "hours": int(book["id"] in begun)}
             for book in admin.call("catalog/list", shelf="current")]
    with timed(f"13 records of {len(lines)} books"):
        for number in range(-13, 0):
            editor.call("records/save", day=day(number), change={"was": {"lines": []}, "now": {"lines": lines}})
    with timed("the days to record, and a day's books"):
        assert sum(len(recent["tasks"]) for recent in editor.call("records/my_days")) == 13 * 24
        assert {book["id"] for book in editor.call("records/books_for", day=day(-1))} == set(begun)
    for book_id in begun:
        assert admin.call("catalog/details", id=book_id)["book"]["tally"]["worked"] == 13
    assert admin.call("catalog/ended_short") == []


def shortages(admin):
    return {book["request"]["title"]: book["tally"]["short"] for book in admin.call("catalog/list", shelf="current")}


def add_holiday(admin, holiday):
    before, warning = shortages(admin), ""
    try:
        admin.call("holidays/add", **holiday)
    except Refused as refusal:
        warning = re.search(r"This would leave .*? other work\.", str(refusal))[0]
        assert shortages(admin) == before
        admin.call("holidays/add", **holiday, accepted_warning=warning)
    for title, short in shortages(admin).items():
        assert (short > before[title]) == (f"“{title}” {short} hour" in warning)


# Returns the dates of those that are kept.
def add_holidays(admin):
    holidays = [{"date": day(number), "name": "W" * 60} for number in [*range(300, 307), HORIZON]]
    with timed(f"{len(holidays)} holidays, with their warnings"):
        for holiday in holidays:
            add_holiday(admin, holiday)
    assert any(shortages(admin).values())
    with timed("removing a holiday"):
        admin.call("holidays/remove", seen=holidays.pop(0))
    return {holiday["date"] for holiday in holidays}


def planned_hours(admin, holidays):
    totals = collections.Counter()
    for first in range(-14, HORIZON + 7, 7):
        for editor in admin.call("plans/team_week", week=day(first))["editors"]:
            for workday in editor["days"]:
                most = 24 if workday["date"] < day(0) else DAILY_HOURS
                assert not (workday["date"] in holidays and workday["tasks"])
                assert sum(task["hours"] for task in workday["tasks"]) <= most
                for task in workday["tasks"]:
                    assert task["specialty"] in editor["specialties"] and workday["date"] <= task["deadline"]
                    totals[task["title"]] += task["hours"]
    return totals


def main():
    rng = random.Random(1)
    wishes = [random_request(rng, number) for number in range(BOOKS)]
    with server() as admin:
        for number in range(EDITORS):
            add_editor(admin, number, rng.sample(SPECIALTIES, 2))
        begun = book_begun_books(admin)
        with timed(f"{BOOKS} bookings"), concurrent.futures.ThreadPoolExecutor(4) as pool:
            answers = list(pool.map(lambda wanted: is_accepted(admin, wanted), wishes))
        promised = {wish["title"]: wish["hours"] for wish, accepted in zip(wishes, answers) if accepted}
        assert len(promised) > BOOKS // 2
        promised |= {wanted["title"]: wanted["hours"] for wanted in begun.values()}
        record_the_fullest_days(admin, begun)
        with timed("a quote that looks for a later deadline"):
            assert admin.call("quotes/quote", request=request("Rush", "Go", 900, 300, 310))["tally"]["short"] > 0
        promised["Largest"] = book_the_largest(admin)
        assert not any(shortages(admin).values())
        holidays = add_holidays(admin)
    with server() as admin:
        assert planned_hours(admin, holidays) + collections.Counter(shortages(admin)) == promised


if __name__ == "__main__":
    main()
