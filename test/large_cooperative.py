#!/usr/bin/env python3
"""Fills the built server with a large cooperative, and checks a year's shares against a count
that's made here, in exact fractions."""
import http.client
import json
import os
import random
import subprocess
import time
from datetime import date, timedelta
from fractions import Fraction

STRETCHES, FISHERS, CLOSURES, STOCK_KG = 60, 2000, 120, 250_001
SEASON = [date(2024, 1, 1) + timedelta(n) for n in range(366)]
ADMIN = {"email": "admin@example.com", "password": "a-long-password"}
rng = random.Random(1)


class Client:
    def __init__(self):
        self.connection = http.client.HTTPConnection("127.0.0.1", os.environ["PORT"], timeout=30)
        self.headers = {"content-type": "application/json", "origin": os.environ["URL"]}

    def call(self, name, **arguments):
        self.connection.request("POST", f"/_calls/{name}", json.dumps(arguments), self.headers)
        reply = self.connection.getresponse()
        body = reply.read()
        assert reply.status == 200, (name, reply.status, body)
        if cookies := reply.headers.get_all("set-cookie"):
            self.headers["cookie"] = "; ".join(cookie.split(";")[0] for cookie in cookies)
        return json.loads(body)


def signed_in():
    for _ in range(300):
        try:
            client = Client()
            client.call("account/sign_in", **ADMIN)
            return client
        except ConnectionRefusedError:
            time.sleep(0.1)
    raise SystemExit("The server didn't start.")


def period(days):
    return {"first": str(days[0]), "last": str(days[-1])}


def some_days(longest):
    start = rng.randrange(len(SEASON))
    return SEASON[start : start + rng.randint(1, longest)]


def add_river(admin):
    """Returns each stretch's course, which is the stretch and all that are below it."""
    courses = {}
    for n in range(STRETCHES):
        below = rng.choice(list(courses)) if courses else None
        stretch = admin.call("stretches/add", details={"name": f"Stretch {n}", "flows_into": below})
        courses[stretch] = [stretch] + courses.get(below, [])
    return courses


def add_closures(admin, courses):
    """Returns each day and stretch that's closed."""
    closed = set()
    for _ in range(CLOSURES):
        stretch, days = rng.choice(list(courses)), some_days(60)
        reach = rng.choice(["one_stretch", "upstream"])
        closure = {"stretch_id": stretch, "reach": reach, "days": period(days), "reason": "Ban"}
        admin.call("closures/declare", closure=closure)
        covered = [s for s in courses if stretch in (courses[s] if reach == "upstream" else [s])]
        closed.update((day, s) for day in days for s in covered)
    return closed


def add_fisher(admin, courses, closed):
    """Returns how many days they lose."""
    details = {"name": "Fisher", "village": "", "account_id": None}
    fisher, waters = admin.call("fishers/add", details=details), {}
    for days in [SEASON[rng.randrange(90) :], some_days(90)]:
        stretches = rng.sample(list(courses), rng.randint(1, 3))
        permit = {"stretch_ids": stretches, "days": period(days)}
        admin.call("permits/issue", fisher_id=fisher, permit=permit)
        for day in days:
            waters.setdefault(day, []).extend(stretches)
    return sum(all((day, s) in closed for s in stretches) for day, stretches in waters.items())


def fair_shares(days_lost):
    exact = [Fraction(STOCK_KG * days, sum(days_lost)) for days in days_lost]
    shares = [int(share) for share in exact]
    by_remainder = sorted(range(len(exact)), key=lambda i: shares[i] - exact[i])
    for i in by_remainder[: STOCK_KG - sum(shares)]:
        shares[i] += 1
    return shares


def checked_sheet(admin, season, days_lost):
    began = time.monotonic()
    sheet = admin.call("rice/sheet", season_id=season)
    print(f"A sheet of {FISHERS} shares took {time.monotonic() - began:.3f} s.")
    assert [row["days_lost"] for row in sheet["rows"]] == days_lost
    assert [row["kg"] for row in sheet["rows"]] == fair_shares(days_lost)
    return sheet


settings = {"ADMIN_EMAIL": ADMIN["email"], "ADMIN_PASSWORD": ADMIN["password"], "DATA": "data"}
with open("server.log", "w") as log:
    server = subprocess.Popen(os.environ["PROGRAM"], env=os.environ | settings, stderr=log)
try:
    admin = signed_in()
    courses = add_river(admin)
    closed = add_closures(admin, courses)
    days_lost = [add_fisher(admin, courses, closed) for _ in range(FISHERS)]
    details = {"name": "2024", "days": period(SEASON), "stock_kg": STOCK_KG}
    season = admin.call("seasons/add", details=details)
    admin.call("rice/make_final", seen=checked_sheet(admin, season, days_lost)["figures"])
    assert checked_sheet(admin, season, days_lost)["figures"]["season"]["is_final"]
finally:
    server.terminate()
    server.wait()
