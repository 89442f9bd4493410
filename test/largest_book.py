#!/usr/bin/env python3
"""Runs the built server on the largest rink and the largest paste, races a move, and kills it."""
import contextlib, json, os, subprocess, time, urllib.error, urllib.request
from concurrent.futures import ThreadPoolExecutor

PANELS, PASTE_BYTES = 80, 200_000
MANAGER = {"email": "manager@example.com", "password": "a-long-password"}
browser = urllib.request.build_opener(
    urllib.request.ProxyHandler({}), urllib.request.HTTPCookieProcessor()
)


@contextlib.contextmanager
def server():
    settings = {"ADMIN_EMAIL": MANAGER["email"], "ADMIN_PASSWORD": MANAGER["password"]}
    process = subprocess.Popen(
        [os.environ["PROGRAM"]],
        env=os.environ | settings,
        stdout=subprocess.PIPE,
        stderr=subprocess.DEVNULL,
    )
    try:
        assert process.stdout.readline().startswith(b"ready")
        call("account/sign_in", **MANAGER)
        yield
    finally:
        process.kill()
        process.wait()


def call(route, **arguments):
    request = urllib.request.Request(
        f"{os.environ['URL']}/_calls/{route}",
        json.dumps(arguments).encode(),
        {"content-type": "application/json"},
    )
    with browser.open(request, timeout=30) as reply:
        return json.load(reply)


def is_accepted(route, **arguments):
    try:
        call(route, **arguments)
        return True
    except urllib.error.HTTPError as refusal:
        assert refusal.code < 500, refusal.read()
        return False


def largest_sheet():
    """Every sponsor wants every other panel, in an order that makes the chains very long."""
    sheet = "Panel,Business,First year,Would rather have\n"
    for panel in range(1, PANELS + 1):
        wishes = " ".join(str((panel - step - 1) % PANELS + 1) for step in range(PANELS - 1, 0, -1))
        sheet += f"{panel},Sponsor {panel},{1940 + panel},{wishes}\n"
    while len(sheet) < PASTE_BYTES - 30:
        sheet += f",Newcomer {len(sheet)},,\n"
    return sheet


def boards():
    began = time.monotonic()
    shown = call("boards/all")
    print(f"{len(shown['vacancies'])} open panels took {time.monotonic() - began:.2f} s")
    return shown


with server():
    prices = {"prime": 900, "standard": 600, "budget": 400}
    season = time.gmtime().tm_year
    call("setup/lay_out", season=season, on_each_side=20, on_each_end=20, prices=prices)
    call("sheet/paste", text=largest_sheet())
    for row in call("directory/list")["rows"][1:PANELS:2]:
        call("renewals/record_departure", seen=call("directory/one", id=row["id"])["standing"])

    call("offers/make", seen=boards()["vacancies"][0]["next"]["turn"])
    offered = boards()["vacancies"][0]["next"]["turn"]
    with ThreadPoolExecutor(8) as pool:
        outcomes = list(pool.map(lambda _: is_accepted("moves/record", seen=offered), range(8)))
    assert outcomes.count(True) == 1, outcomes

with server():
    assert [tile.get("sponsor") for tile in boards()["tiles"][:3]] == [None, "Sponsor 1", "Sponsor 3"]
