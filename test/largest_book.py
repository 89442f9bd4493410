#!/usr/bin/env python3
"""Runs the built server on the largest rink and the largest paste, races presses, and kills it."""
import time, urllib.error
from concurrent.futures import ThreadPoolExecutor
from serving import call, server

PANELS, PASTE_BYTES = 80, 200_000


def is_accepted(route, **arguments):
    try:
        call(route, **arguments)
        return True
    except urllib.error.HTTPError as refusal:
        assert refusal.code < 500, refusal.read()
        return False


def every_other_panel(panel):
    """These are in an order that makes the chains very long."""
    return [(panel - step - 1) % PANELS + 1 for step in range(PANELS - 1, 0, -1)]


def largest_sheet(wishes_of):
    sheet = "Panel,Business,First year,Would rather have\n"
    for panel in range(1, PANELS + 1):
        wishes = " ".join(map(str, wishes_of(panel)))
        sheet += f"{panel},Sponsor {panel},{1940 + panel},{wishes}\n"
    while len(sheet) < PASTE_BYTES - 30:
        sheet += f",Newcomer {len(sheet)},,\n"
    return sheet


def boards():
    began = time.monotonic()
    shown = call("boards/all")
    print(f"{len(shown['vacancies'])} open panels took {time.monotonic() - began:.2f} s")
    return shown


def plan(leaving=()):
    began = time.monotonic()
    shown = call("plan/show", leaving=list(leaving))
    print(f"a plan of {len(shown['steps'])} steps took {time.monotonic() - began:.2f} s")
    return shown


def race(route, **arguments):
    began = time.monotonic()
    with ThreadPoolExecutor(8) as pool:
        outcomes = list(pool.map(lambda _: is_accepted(route, **arguments), range(8)))
    assert outcomes.count(True) == 1, outcomes
    print(f"eight calls of {route} took {time.monotonic() - began:.2f} s")


def turn(panel):
    return call("panels/one", number=panel)["vacancy"]["next"]["turn"]


def start_book(wishes_of):
    prices = {"prime": 900, "standard": 600, "budget": 400}
    season = time.gmtime().tm_year
    call("setup/lay_out", season=season, on_each_side=20, on_each_end=20, prices=prices)
    call("sheet/paste", text=largest_sheet(wishes_of))


def open_even_panels():
    for row in call("directory/list")["rows"][1:PANELS:2]:
        call("renewals/record_departure", seen=call("directory/one", id=row["id"])["standing"])


with server():
    start_book(every_other_panel)
    everyone = [holder["id"] for holder in plan()["holders"]]
    assert len(plan(everyone)["steps"]) == PANELS
    plan(everyone[:1])
    open_even_panels()
    boards()
    call("offers/make", seen=turn(2))
    race("moves/record", seen=turn(2))

with server():
    assert [tile.get("sponsor") for tile in boards()["tiles"][:3]] == [None, "Sponsor 1", "Sponsor 3"]

# In a second book, each of 40 sponsors says yes to the next panel along.
with server(DATA="agreed"):
    start_book(lambda panel: [panel % PANELS + 1])
    open_even_panels()
    for panel in range(2, PANELS + 1, 2):
        call("offers/make", seen=turn(panel))
        call("offers/record_yes", seen=turn(panel))
    race("moves/record_agreed", seen=plan()["to_record"])

with server(DATA="agreed"):
    holders = [tile.get("sponsor") for tile in boards()["tiles"]]
    assert holders == [f"Sponsor {i}" if i % 2 else None for i in range(PANELS)], holders

# In a third, those 40 are all asked with one press.
with server(DATA="offers"):
    start_book(lambda panel: [panel % PANELS + 1])
    open_even_panels()
    race("offers/make_planned", seen=plan()["to_offer"])

with server(DATA="offers"):
    offered = [(step["name"], step["to"]) for step in plan()["steps"] if step["is_offered"]]
    assert offered == [(f"Sponsor {i}", i + 1) for i in range(1, PANELS, 2)], offered
