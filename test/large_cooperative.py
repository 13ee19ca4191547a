#!/usr/bin/env python3
"""Fills the built server with a large cooperative, and checks a year's shares and balances
against a count that's made here, in exact fractions."""
import bisect
import random
import time
from datetime import date, timedelta
from fractions import Fraction

from built_server import as_admin

STRETCHES, FISHERS, CLOSURES, STOCK_KG, ADVANCES, RATE = 60, 2000, 120, 250_001, 100, 100
SEASON = [date(2024, 1, 1) + timedelta(n) for n in range(366)]
rng = random.Random(1)


def period(days):
    return {"first": str(days[0]), "last": str(days[-1])}


def some_days(longest):
    start = rng.randrange(len(SEASON))
    return SEASON[start : start + rng.randint(1, longest)]


def add_river(admin):
    """Returns each stretch's course, which is the stretch and all that are below it."""
    courses = {}
    for n in range(STRETCHES):
        below = rng.choice(list(courses)) if courses else None
        stretch = admin.call("stretches/add", details={"name": f"Stretch {n}", "flows_into": below})
        courses[stretch] = [stretch] + courses.get(below, [])
    return courses


def add_closures(admin, courses):
    """Returns each day and stretch that's closed."""
    closed = set()
    for _ in range(CLOSURES):
        stretch, days = rng.choice(list(courses)), some_days(60)
        reach = rng.choice(["one_stretch", "upstream"])
        closure = {"stretch_id": stretch, "reach": reach, "days": period(days), "reason": "Ban"}
        admin.call("closures/declare", closure=closure)
        covered = [s for s in courses if stretch in (courses[s] if reach == "upstream" else [s])]
        closed.update((day, s) for day in days for s in covered)
    return closed


def add_fisher(admin, courses, closed):
    """Returns the days that they lose."""
    details = {"name": "Fisher", "village": "", "account_id": None}
    fisher, waters = admin.call("fishers/add", details=details), {}
    for days in [SEASON[rng.randrange(90) :], some_days(90)]:
        stretches = rng.sample(list(courses), rng.randint(1, 3))
        permit = {"stretch_ids": stretches, "days": period(days)}
        admin.call("permits/issue", fisher_id=fisher, permit=permit)
        for day in days:
            waters.setdefault(day, []).extend(stretches)
    return [day for day, stretches in waters.items() if all((day, s) in closed for s in stretches)]


def fair_shares(days_lost, stock_kg):
    exact = [Fraction(stock_kg * days, sum(days_lost)) for days in days_lost]
    shares = [int(share) for share in exact]
    by_remainder = sorted(range(len(exact)), key=lambda i: shares[i] - exact[i])
    for i in by_remainder[: stock_kg - sum(shares)]:
        shares[i] += 1
    return shares


def fair_balances(days_lost, advanced, stock_kg):
    others = list(range(len(days_lost)))
    while True:
        parts = dict(zip(others, fair_shares([days_lost[i] for i in others], stock_kg)))
        over = {i for i in others if advanced[i] > parts[i]}
        if not over:
            return [parts[i] - kg if i in parts else 0 for i, kg in enumerate(advanced)]
        stock_kg -= sum(advanced[i] for i in over)
        others = [i for i in others if i not in over]


def give_advances(admin, season, rows, losses):
    """Returns what each fisher has had. Each call works out every share, so only some have any."""
    advanced, began = [0] * len(rows), time.monotonic()
    for i in rng.sample([i for i, row in enumerate(rows) if row["may_have_kg"]], ADVANCES):
        day = rng.choice(losses[i])
        earned_kg = RATE * sum(lost <= day for lost in losses[i])
        advanced[i] = rng.randint(1, min(earned_kg, rows[i]["may_have_kg"]))
        seen = {"season_id": season, "fisher_id": rows[i]["fisher_id"], "changes": 0}
        admin.call("advances/give", seen=seen, typed_kg=str(advanced[i]), handed_over={"chosen": str(day)})
    print(f"An advance took {(time.monotonic() - began) / ADVANCES:.3f} s.")
    return advanced


def checked_sheet(admin, season, days_lost, advanced, stock_kg):
    began = time.monotonic()
    sheet = admin.call("rice/sheet", season_id=season)
    print(f"A sheet of {FISHERS} shares took {time.monotonic() - began:.3f} s.")
    assert [row["days_lost"] for row in sheet["rows"]] == days_lost
    assert [row["kg"] for row in sheet["rows"]] == fair_shares(days_lost, stock_kg)
    assert [row["balance_kg"] for row in sheet["rows"]] == fair_balances(days_lost, advanced, stock_kg)
    return sheet


def cut_season(admin, season, details, losses, advanced):
    """Cuts off as many days as the advances allow, sees that one more is refused, and undoes it."""

    def left_unearned(last):
        left = [sum(day <= last for day in days) for days in losses]
        return [i for i, n in enumerate(left) if n < len(losses[i]) and advanced[i] > RATE * n]

    fewest = bisect.bisect_left(SEASON, True, key=lambda last: not left_unearned(last)) + 1
    too_short, shortest = (details | {"days": period(SEASON[:n])} for n in [fewest - 1, fewest])
    refusal = admin.call("seasons/update", 400, id=season, change={"was": details, "now": too_short})
    assert f"(roll no. {left_unearned(SEASON[fewest - 2])[0] + 1})" in str(refusal), refusal
    began = time.monotonic()
    admin.call("seasons/update", id=season, change={"was": details, "now": shortest})
    print(f"A change of dates took {time.monotonic() - began:.3f} s.")
    admin.call("seasons/update", id=season, change={"was": shortest, "now": details})


with as_admin() as admin:
    courses = add_river(admin)
    closed = add_closures(admin, courses)
    losses = [add_fisher(admin, courses, closed) for _ in range(FISHERS)]
    days_lost = [len(days) for days in losses]
    details = {"name": "2024", "days": period(SEASON), "stock_kg": STOCK_KG, "advance_rate": RATE}
    season = admin.call("seasons/add", details=details)
    sheet = checked_sheet(admin, season, days_lost, [0] * FISHERS, STOCK_KG)
    advanced = give_advances(admin, season, sheet["rows"], losses)
    cut_season(admin, season, details, losses, advanced)

    # With half the stock, about half of them have had more than their share.
    halved = details | {"stock_kg": STOCK_KG // 2}
    admin.call("seasons/update", id=season, change={"was": details, "now": halved})
    sheet = checked_sheet(admin, season, days_lost, advanced, STOCK_KG // 2)
    admin.call("rice/make_final", seen=sheet["figures"])
    sheet = checked_sheet(admin, season, days_lost, advanced, STOCK_KG // 2)
    assert sheet["figures"]["season"]["is_final"]
