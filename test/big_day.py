#!/usr/bin/env python3
# Planning 300 offers has to take under a second, which only the built server can show.
import random
import time

from booth_server import SATURDAY, Client, inbox, running_server, wait_for

JOBS, OPEN = 8, {"from": 6, "to": 22}
dice, date, admin = random.Random(1), str(SATURDAY), Client()
members = {}  # by the id of their offer


def timed(export, caller=admin, **arguments):
    started = time.monotonic()
    answer = caller.call(export, **arguments)
    seconds = time.monotonic() - started
    print(f"{export}: {seconds:.2f} s")
    return answer, seconds


def plan():
    # The best of three, since other scripts run beside this one.
    tries = [timed("plan/for_day", chosen=date) for _ in range(3)]
    day_plan, seconds = min(tries, key=lambda it: it[1])
    assert len(day_plan["offers"]) == 300 and seconds < 1, seconds
    return day_plan


def missing(day_plan):
    return sum(gap["vital"] * (gap["span"]["to"] - gap["span"]["from"]) for gap in day_plan["gaps"])


def set_up():
    admin.call("account/sign_in", email="admin@example.com", password="a-password")
    booth = {"name": "Lions Pancakes", "directions": "", "time_zone": "UTC"}
    admin.call("fair/save_details", change={"now": booth})
    admin.call("days/add", date=date, open=OPEN)
    jobs = []
    for number in range(JOBS):
        details = {"name": f"Job {number}", "duties": "", "minimum": 4 + number}
        jobs.append(admin.call("jobs/add", details=details))
        for hour in range(OPEN["from"], OPEN["to"]):
            span, people = {"from": hour, "to": hour + 1}, dice.randint(5, 25)
            admin.call("days/set_need", date=date, job_id=jobs[-1], span=span, people=people)

    for number in range(300):
        member = Client()
        joining = {"name": f"Member {number}", "email": f"{number}@example.com", "password": "a-password"}
        member.call("account/join", **joining)
        wait_for("a code", lambda: inbox)
        member.call("account/join", **joining, code=inbox.pop().splitlines()[0])
        window = {"from": dice.randint(6, 13), "to": dice.randint(15, 22)}
        terms = {"window": window, "most_hours": dice.randint(2, 8), "ruled_out": [dice.choice(jobs)]}
        members[member.call("offers/make", date=date, terms=terms)] = member
    return jobs


with running_server():
    jobs = set_up()
    proposals = [
        {"offer_id": offer["id"], "terms": offer["terms"], "shift": shift}
        for offer in plan()["offers"]
        for shift in offer["proposed"]
    ]
    timed("shifts/confirm", date=date, seen=proposals)

    was = {"name": "Job 0", "duties": "", "minimum": 4}
    admin.call("jobs/change", id=jobs[0], change={"was": was, "now": {**was, "minimum": 99}})
    before = plan()
    move = next(move for gap in before["gaps"] for move in gap["moves"])
    timed("moves/make", seen=move)
    assert missing(plan()) == missing(before) - (move["to"]["span"]["to"] - move["to"]["span"]["from"])

    # A yes gives the total that both screens showed.
    day_plan = plan()
    suggestion = next(it for gap in day_plan["gaps"] for it in gap["suggestions"])
    offer = next(it for it in day_plan["offers"] if it["id"] == suggestion["offer_id"])
    member, extra = members[offer["id"]], suggestion["extra"]
    asking = {"offer_id": offer["id"], "terms": offer["terms"], "proposed": offer["proposed"], "extra": extra}
    timed("requests/ask", seen=asking)
    [question], _ = timed("requests/mine", member)
    timed("requests/answer", member, seen=question, is_yes=True)
    total = sum(it["hours"] for it in timed("roster/list")[0] if it["name"] == offer["name"])
    assert total == question["hours_in_all"] == offer["hours_that_day"] + extra["span"]["to"] - extra["span"]["from"]

    # Nearly every shift is cut, and what's left is just what lay within the new hours.
    short = {"from": 13, "to": 14}
    roster = admin.call("roster/list")
    cuts, _ = timed("days/cuts_for", date=date, open=short)
    timed("days/change_hours", date=date, seen=cuts, change={"was": OPEN, "now": short})
    kept = sorted((it["name"], it["job"]["id"]) for it in roster if it["span"]["from"] <= 13 < it["span"]["to"])
    left = admin.call("roster/list")
    assert sorted((it["name"], it["job"]["id"]) for it in left) == kept
    assert all(it["span"] == short for it in left)
    lost = sum(cut["lost"]["span"]["to"] - cut["lost"]["span"]["from"] for cut in cuts)
    assert lost == sum(it["hours"] for it in roster) - len(left)

    # Every offer now runs past the day's end, and can still be changed or withdrawn.
    offer = plan()["offers"][-1]
    change = {"was": offer["terms"], "now": {**offer["terms"], "note": "Bad knee"}}
    member = members[offer["id"]]
    timed("offers/change", member, id=offer["id"], change=change)
    timed("offers/withdraw_for", seen=member.call("offers/mine")[0])
    assert member.call("offers/mine") == []
