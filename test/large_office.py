#!/usr/bin/env python3
"""Books a large office solid for two years on the built server, four bookings at a time.

It then makes the largest request that's allowed, restarts the server, and reads back the whole plan.
"""
import collections, concurrent.futures, contextlib, datetime, json, os, random, re, subprocess, time
import urllib.error, urllib.request

EDITORS, BOOKS, DAILY_HOURS, HORIZON = 20, 300, 6, 730
SPECIALTIES = ["Rust", "Go", "Python", "Databases", "Security", "Networks"]
PASSWORD = "a-password"
TODAY = datetime.datetime.now(datetime.timezone.utc).date()


class Refused(Exception):
    pass


class Client:
    def __init__(self, email=None):
        self.opener = urllib.request.build_opener(
            urllib.request.HTTPCookieProcessor(), urllib.request.ProxyHandler({}))
        if email:
            self.call("account/sign_in", email=email, password=PASSWORD)

    def call(self, route, **arguments):
        request = urllib.request.Request(
            f"{os.environ['URL']}/_calls/{route}", json.dumps(arguments).encode(),
            {"content-type": "application/json"})
        try:
            return json.load(self.opener.open(request, timeout=60))
        except urllib.error.HTTPError as error:
            raise Refused(f"{route}: {error.code} {error.read().decode()}") from None


def wait_for_log(pattern):
    for _ in range(3000):
        with open("server.log") as log:
            if found := re.search(pattern, log.read(), re.S):
                return found
        time.sleep(0.02)
    raise TimeoutError(f"the server never logged {pattern}")


@contextlib.contextmanager
def server():
    settings = {"DATA": "data", "SMTP": "log", "ADMIN_EMAIL": "admin@example.com", "ADMIN_PASSWORD": PASSWORD}
    with open("server.log", "w") as log:
        process = subprocess.Popen([os.environ["PROGRAM"]], env=os.environ | settings, stdout=log, stderr=log)
    try:
        wait_for_log(r"ready \d+")
        yield Client("admin@example.com")
    finally:
        process.terminate()
        process.wait()


@contextlib.contextmanager
def timed(what):
    start = time.monotonic()
    yield
    print(f"{what}: {time.monotonic() - start:.2f} s")


def day(number):
    return str(TODAY + datetime.timedelta(number))


def add_editor(admin, number, specialties):
    email = f"editor{number}@example.com"
    admin.call("people/invite", name=f"Editor {number}", email=email, role="editor")
    code = wait_for_log(f'to "{email}".*?#(\\w+)"')[1]
    Client().call("reset/set_password", code=code, password=PASSWORD)
    profile = {"specialties": specialties, "usual_week": [DAILY_HOURS] * 5 + [0, 0]}
    Client(email).call("availability/save_profile", change={"was": {}, "now": profile})


def request(title, specialty, hours, first, last):
    return {"title": title, "specialty": specialty, "hours": hours, "delivery": day(first), "deadline": day(last)}


def random_request(rng, number):
    first = rng.randint(2, HORIZON - 20)
    last = min(HORIZON, first + rng.randint(20, 120))
    return request(f"Book {number}", rng.choice(SPECIALTIES), rng.randint(60, 340), first, last)


def is_accepted(admin, wanted):
    try:
        admin.call("bookings/add", request=wanted)
        return True
    except Refused as refusal:
        assert "won't fit" in str(refusal), refusal
        return False


def book_the_largest(admin):
    largest = request("Largest", "Rust", 10_000, 2, HORIZON)
    with timed("the largest quote"):
        shortage = admin.call("quotes/quote", request=largest)["tally"]["short"]
    assert not is_accepted(admin, largest | {"freelance_hours": shortage - 1})
    with timed("the largest booking"):
        assert is_accepted(admin, largest | {"freelance_hours": shortage})
    return largest["hours"] - shortage


def planned_hours(admin):
    totals = collections.Counter()
    for first in range(0, HORIZON + 7, 7):
        for editor in admin.call("plans/team_week", week=day(first))["editors"]:
            for workday in editor["days"]:
                assert sum(task["hours"] for task in workday["tasks"]) <= DAILY_HOURS
                for task in workday["tasks"]:
                    assert task["specialty"] in editor["specialties"] and workday["date"] <= task["deadline"]
                    totals[task["title"]] += task["hours"]
    return totals


def main():
    rng = random.Random(1)
    wishes = [random_request(rng, number) for number in range(BOOKS)]
    with server() as admin:
        for number in range(EDITORS):
            add_editor(admin, number, rng.sample(SPECIALTIES, 2))
        with timed(f"{BOOKS} bookings"), concurrent.futures.ThreadPoolExecutor(4) as pool:
            answers = list(pool.map(lambda wanted: is_accepted(admin, wanted), wishes))
        promised = {wish["title"]: wish["hours"] for wish, accepted in zip(wishes, answers) if accepted}
        assert len(promised) > BOOKS // 2
        with timed("a quote that looks for a later deadline"):
            assert admin.call("quotes/quote", request=request("Rush", "Go", 900, 300, 310))["tally"]["short"] > 0
        promised["Largest"] = book_the_largest(admin)
    with server() as admin:
        assert planned_hours(admin) == promised


main()
