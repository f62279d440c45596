#!/usr/bin/env python3
# Takes the built server through a day of 300 offers. Planning it has to take under a second each
# time. The steps at the end also check the other calls' results at that size, and print their times.
import random
import time

from booth_server import SATURDAY, Client, inbox, running_server, wait_for

JOBS, OPEN = 8, {"from": 6, "to": 22}
dice, date, admin = random.Random(1), str(SATURDAY), Client()
members = {}  # by the id of their offer


def timed(export, caller=admin, **arguments):
    started = time.monotonic()
    answer = caller.call(export, **arguments)
    seconds = time.monotonic() - started
    print(f"{export}: {seconds:.2f} s")
    return answer, seconds


def plan():
    # The best of three, since other scripts run beside this one.
    tries = [timed("plan/for_day", chosen=date) for _ in range(3)]
    day_plan, seconds = min(tries, key=lambda it: it[1])
    assert len(day_plan["offers"]) == 300 and seconds < 1, seconds
    return day_plan


def length(span):
    return span["to"] - span["from"]


def hours_below_minimum(day_plan):
    return sum(gap["vital"] * length(gap["span"]) for gap in day_plan["gaps"])


def open_booth():
    admin.call("account/sign_in", email="admin@example.com", password="a-password")
    booth = {"name": "Lions Pancakes", "directions": "", "time_zone": "UTC"}
    admin.call("fair/save_details", change={"now": booth})
    admin.call("days/add", date=date, open=OPEN)
    jobs = []
    for number in range(JOBS):
        details = {"name": f"Job {number}", "duties": "", "minimum": 4 + number}
        jobs.append(admin.call("jobs/add", details=details))
        for hour in range(OPEN["from"], OPEN["to"]):
            span, people = {"from": hour, "to": hour + 1}, dice.randint(5, 25)
            admin.call("days/set_need", date=date, job_id=jobs[-1], span=span, people=people)
    return jobs


def make_offers(jobs):
    for number in range(300):
        member = Client()
        joining = {"name": f"Member {number}", "email": f"{number}@example.com", "password": "a-password"}
        member.call("account/join", **joining)
        wait_for("a code", lambda: inbox)
        member.call("account/join", **joining, code=inbox.pop().splitlines()[0])
        window = {"from": dice.randint(6, 13), "to": dice.randint(15, 22)}
        terms = {"window": window, "most_hours": dice.randint(2, 8), "ruled_out": [dice.choice(jobs)]}
        members[member.call("offers/make", date=date, terms=terms)] = member


def every_proposal_can_be_confirmed():
    proposals = [
        {"offer_id": offer["id"], "terms": offer["terms"], "shift": shift}
        for offer in plan()["offers"]
        for shift in offer["proposed"]
    ]
    timed("shifts/confirm", date=date, seen=proposals)


def a_move_fills_its_hours_of_a_minimum(first_job):
    was = {"name": "Job 0", "duties": "", "minimum": 4}
    admin.call("jobs/change", id=first_job, change={"was": was, "now": {**was, "minimum": 99}})
    before = plan()
    move = next(move for gap in before["gaps"] for move in gap["moves"])
    timed("moves/make", seen=move)
    assert hours_below_minimum(plan()) == hours_below_minimum(before) - length(move["to"]["span"])


def a_yes_gives_the_total_that_both_screens_showed():
    day_plan = plan()
    suggestion = next(it for gap in day_plan["gaps"] for it in gap["suggestions"])
    offer = next(it for it in day_plan["offers"] if it["id"] == suggestion["offer_id"])
    member, extra = members[offer["id"]], suggestion["extra"]
    asking = {"offer_id": offer["id"], "terms": offer["terms"], "proposed": offer["proposed"], "extra": extra}
    timed("requests/ask", seen=asking)
    [question], _ = timed("requests/mine", member)
    timed("requests/answer", member, seen=question, is_yes=True)
    total = sum(it["hours"] for it in timed("roster/list")[0] if it["name"] == offer["name"])
    assert total == question["hours_in_all"] == offer["hours_that_day"] + length(extra["span"])


def a_cut_to_one_hour_leaves_just_that_hour():
    short = {"from": 13, "to": 14}
    roster = admin.call("roster/list")
    cuts, _ = timed("days/cuts_for", date=date, open=short)
    timed("days/change_hours", date=date, seen=cuts, change={"was": OPEN, "now": short})
    kept = sorted((it["name"], it["job"]["id"]) for it in roster if it["span"]["from"] <= 13 < it["span"]["to"])
    left = admin.call("roster/list")
    assert sorted((it["name"], it["job"]["id"]) for it in left) == kept
    assert all(it["span"] == short for it in left)
    lost = sum(length(cut["lost"]["span"]) for cut in cuts)
    assert lost == sum(it["hours"] for it in roster) - len(left)


def an_offer_past_closing_can_be_changed_and_withdrawn():
    offer = plan()["offers"][-1]
    change = {"was": offer["terms"], "now": {**offer["terms"], "note": "Bad knee"}}
    member = members[offer["id"]]
    timed("offers/change", member, id=offer["id"], change=change)
    timed("offers/withdraw_for", seen=member.call("offers/mine")[0])
    assert member.call("offers/mine") == []


# Joining 300 people is the slow part, so each step goes on from the day that the last one left.
with running_server():
    jobs = open_booth()
    make_offers(jobs)
    every_proposal_can_be_confirmed()
    a_move_fills_its_hours_of_a_minimum(jobs[0])
    a_yes_gives_the_total_that_both_screens_showed()
    a_cut_to_one_hour_leaves_just_that_hour()
    an_offer_past_closing_can_be_changed_and_withdrawn()
