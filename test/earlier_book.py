#!/usr/bin/env python3
"""Opens a book that commit 9c96021 saved, which earlier_book.zip holds.

Dunn Fuel was pasted into it with every detail on two lines. Vi is a manager, and has invited Ann.
"""
import os, zipfile
from serving import MANAGER, call, server

with zipfile.ZipFile(os.path.join(os.path.dirname(__file__), "earlier_book.zip")) as saved:
    saved.extractall("earlier")

pasted = {
    "name": "Dunn Fuel",
    "person": "Pat Sam",
    "phone": "555-0111 555-0112",
    "email": "pat@x.example sam@x.example",
    "notes": "Oil\npropane",
}
edited = pasted | {"phone": "555-0111 555-0112 (cell)"}

with server(DATA="earlier"):
    [dunn] = call("directory/list")["rows"]
    assert (dunn["name"], dunn["panel"], dunn["first_year"]) == ("Dunn Fuel", 1, 1990), dunn
    assert dunn["wishes"] == [3, 2], dunn
    assert call("directory/one", id=dunn["id"])["details"] == pasted

    # Ann's invitation has no recorded sender, so it stays.
    _, vi, ann = call("people/list")
    call("people/set_role", id=vi["id"], role="volunteer")
    assert ann["is_invited"] and ann in call("people/list")

    history = call("history/list")
    call("account/sign_in", email=vi["email"], password=MANAGER["password"])
    call("sponsors/update", id=dunn["id"], change={"was": pasted, "now": edited})

with server(DATA="earlier"):
    assert call("directory/one", id=dunn["id"])["details"] == edited
    assert call("history/list") == history
