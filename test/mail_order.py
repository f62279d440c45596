#!/usr/bin/env python3
# A letter has to wait for one that's already on its way. A scene's relay delivers each mail as it
# arrives, so this runs the built server against a real one that holds a mail back.
import threading
import time

from booth_server import SATURDAY, Client, inbox, running_server, wait_for

is_holding = threading.Event()


def hold_first_news(mail):
    assert "ann@example.com" in mail["To"]
    if mail["Subject"].startswith("News") and not is_holding.is_set():
        is_holding.set()
        time.sleep(3)


def confirm_and_cancel():
    admin, ann = Client(), Client()
    admin.call("account/sign_in", email="admin@example.com", password="a-password")
    booth = {"name": "Lions Pancakes", "directions": "", "time_zone": "UTC"}
    admin.call("fair/save_details", change={"now": booth})
    till = admin.call("jobs/add", details={"name": "Till", "duties": ""})
    date, open_hours, morning = str(SATURDAY), {"from": 8, "to": 14}, {"from": 8, "to": 11}
    admin.call("days/add", date=date, open=open_hours)
    admin.call("days/set_need", date=date, job_id=till, span=morning, people=1)

    joining = {"name": "Ann", "email": "ann@example.com", "password": "a-password"}
    ann.call("account/join", **joining)
    wait_for("Ann's code", lambda: inbox)
    ann.call("account/join", **joining, code=inbox.pop().splitlines()[0])
    terms = {"window": open_hours, "most_hours": 3, "ruled_out": [], "note": ""}
    offer_id = ann.call("offers/make", date=date, terms=terms)

    shift = {"job_id": till, "span": morning}
    admin.call("shifts/assign", offer_id=offer_id, seen=terms, shift=shift)
    wait_for("the relay to hold the first letter", is_holding.is_set)
    time.sleep(1)
    admin.call("shifts/cancel", offer_id=offer_id, shift=shift)
    wait_for("both letters", lambda: len(inbox) >= 2)

    news = inbox[-1].split("\n\nThe latest")[0]
    day = f"Saturday, {SATURDAY:%B} {SATURDAY.day}"
    assert news.endswith(f"You're no longer down for Till from 8 am to 11 am on {day}."), inbox


with running_server(hold_first_news):
    confirm_and_cancel()
