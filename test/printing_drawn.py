#!/usr/bin/env -S python3 -B
"""Prints plans that are drawn by lot, so that the sheets end in all sorts of places.

To try more of them, give the number as an argument.
"""
import os
import random
import sys

from support import chromium, sheets
from support.sheets import A4, LETTER, sideways

PAPERS = [A4, sideways(A4), LETTER, sideways(LETTER)]

# The first name is as wide as one can be.
NAMES = {"madder": "W" * 24, "indigo": "Bartholomew Featherstone", "ochre": "Cy", "moss": "Dot"}
TAPS = ["Orchard Pump", "Glasshouse Tap", "Fountain Tap", "Bandstand Tap", "Lodge Tap"]


def drawn_plan(lot):
    team = lot.sample(list(NAMES), lot.randint(1, 3))
    owners = lot.choices(team, weights=[lot.randint(1, 9) for _ in team], k=50)
    staff = [[badge, {"name": NAMES[badge], "hours": lot.randint(1, 40)}] for badge in team]
    cares = [{"owner": badge, "is_pinned": lot.random() < 0.2} for badge in owners]
    return {"rota": {"staff": staff, "cares": cares}, "shut": []}


with chromium.open_site(os.environ["SITE"]) as (tab, address):
    for seed in range(int(sys.argv[1]) if sys.argv[1:] else 8):
        lot = random.Random(seed)
        plan = drawn_plan(lot)
        sheets.open_plan(tab, address, plan)

        # Once a week has passed, a leaf also has a paragraph on what has changed hands since.
        tab.click("Move on to 14 June")
        for _, gardener in plan["rota"]["staff"]:
            if lot.random() < 0.4:
                tab.click(f"{gardener['name']} is away")
        for tap in lot.sample(TAPS, lot.choice([0, 0, 1, 2, 5])):
            tab.click(tap)

        week = "The week of 14 June 2027"
        if lot.random() < 0.5:
            tab.click("Open the week of 27 September")
            week = "The week of 27 September 2027, a week to come"

        print("Plan", seed, flush=True)
        sheets.check(tab, PAPERS[seed % len(PAPERS)], week)
