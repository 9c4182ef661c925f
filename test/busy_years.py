#!/usr/bin/env python3
"""Gives the built server 500 garments of the most steps allowed, and checks their plan and schedule.
It also gives a step the most logs that it can have."""
import datetime
import json
import os
import subprocess
import tempfile
import time
import urllib.request
import uuid

URL = os.environ["URL"]
browser = urllib.request.build_opener(
    urllib.request.ProxyHandler({}), urllib.request.HTTPCookieProcessor()
)


def call(export, **arguments):
    headers = {
        "content-type": "application/json",
        "origin": URL,
        "idempotency-key": str(uuid.uuid4()),
    }
    request = urllib.request.Request(f"{URL}/_calls/{export}", json.dumps(arguments).encode(), headers)
    with browser.open(request, timeout=30) as reply:
        return json.loads(reply.read() or "null")


def wait_for_server():
    for _ in range(300):
        try:
            return browser.open(f"{URL}/healthz", timeout=5).close()
        except OSError:
            time.sleep(0.1)
    raise SystemExit("the server didn't start")


def add_garments(wearer_id, fittings):
    """Adds 500. Each has 60 steps of 2 minutes, of which those at these positions are fittings."""
    details = {"title": "Coat", "kind": "jacket", "color": "plum"}
    first = call("garments/add", wearer_id=wearer_id, details=details, start="no_steps")
    for position in range(60):
        outline = {"title": "x" * 80, "minutes": 2, "is_fitting": position in fittings}
        call("outlines/add", garment_id=first, outline=outline)
    for _ in range(499):
        call("garments/add", wearer_id=wearer_id, details=details, start={"same_as": first})


def check_plan():
    wearer_id = call("people/add", name="Maya")
    add_garments(wearer_id, fittings=[50])
    day = str(datetime.date.today() + datetime.timedelta(days=7))
    call("visits/add", person_id=wearer_id, arrangement={"day": day})
    call("planning/set_time", day=day, hours=40, minutes=99)

    started = time.monotonic()
    plan = call("planning/overview", picked=day)["plan"]
    print(f"The plan took {time.monotonic() - started:.2f} s.")
    assert (len(plan["to_fit"]), len(plan["out_of_reach"])) == (24, 476)


def check_schedule():
    """Every other step is a fitting, and Maya comes on every day, which makes the most bookings."""
    wearer_id = call("people/add", name="Maya")
    add_garments(wearer_id, fittings=range(1, 60, 2))
    for day in call("scheduling/get")["days"][1:]:
        call("visits/add", person_id=wearer_id, arrangement={"day": day["date"]})
    for garment in call("garments/list")[::2]:
        dated = garment["details"] | {"needed_by": str(datetime.date.today())}
        call("garments/change", id=garment["id"], details={"was": garment["details"], "now": dated})
    week = [{"weekday": weekday, "hours": 24} for weekday in range(1, 8)]
    call("hours/set_week", typed={"was": call("hours/get")["week"], "now": week})

    started = time.monotonic()
    schedule = call("scheduling/get")
    print(f"The schedule took {time.monotonic() - started:.2f} s.")

    # All 500 are sewn on one day and fitted on the next, 30 times over.
    assert len(schedule["slots"]) == 500 * 60
    assert all(slot["day"] == slot["step"] for slot in schedule["slots"])
    assert [outlook["is_at_risk"] for outlook in schedule["outlooks"]] == [True] * 250 + [False] * 250


def check_sooner():
    """Nobody comes, and her only time is in a year, which makes the longest search for a visit."""
    wearer_id = call("people/add", name="Maya")
    add_garments(wearer_id, fittings=range(1, 60, 2))
    for garment in call("garments/list"):
        dated = garment["details"] | {"needed_by": str(datetime.date.today())}
        call("garments/change", id=garment["id"], details={"was": garment["details"], "now": dated})
    dates = [day["date"] for day in call("scheduling/get")["days"]]
    call("hours/set_own_time", day=dates[-2], minutes=2)

    started = time.monotonic()
    outlooks = call("scheduling/get")["outlooks"]
    print(f"The schedule with no visits took {time.monotonic() - started:.2f} s.")

    # The first gets those 2 minutes, but any of the others could have.
    assert [outlook.get("if_sewn_sooner") for outlook in outlooks] == [None] + [dates[-1]] * 499


def check_logs():
    """The longest step is logged a minute at a time."""
    wearer_id = call("people/add", name="Maya")
    details = {"title": "Quilt", "kind": "other", "color": "plum"}
    quilt = call("garments/add", wearer_id=wearer_id, details=details, start="no_steps")
    call("outlines/add", garment_id=quilt, outline={"title": "Sew", "minutes": 1440, "is_fitting": False})
    day = str(datetime.date.today() + datetime.timedelta(days=7))
    call("visits/add", person_id=wearer_id, arrangement={"day": day})
    call("planning/set_time", day=day, hours=25)

    place = {"garment_id": quilt, "step_id": 1}
    for _ in range(1440):
        call("logbook/add", place=place, minutes=1)
    [step] = call("garments/one", id=quilt)["steps"]
    assert step["done"] and len(step["logs"]) == 1439

    call("progress/set_ticked", place=place, is_ticked=False)
    call("logbook/take_back", place=place, seen=step["logs"])
    call("garments/remove", seen={"garment": call("garments/one", id=quilt), "notes": ""})
    assert call("planning/overview", picked=day)["budget"]["left"] == 1500 - 1438


def on_a_new_server(check):
    with tempfile.TemporaryDirectory() as folder:
        settings = {"DATA": f"{folder}/data", "ADMIN_EMAIL": "rosa@example.com", "ADMIN_PASSWORD": "a-password"}
        server = subprocess.Popen([os.environ["PROGRAM"]], env=os.environ | settings, stderr=subprocess.DEVNULL)
        try:
            wait_for_server()
            call("account/sign_in", email="rosa@example.com", password="a-password")
            check()
        finally:
            server.terminate()
            server.wait()


on_a_new_server(check_plan)
on_a_new_server(check_schedule)
on_a_new_server(check_sooner)
on_a_new_server(check_logs)
