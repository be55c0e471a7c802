#!/usr/bin/env python3
"""Runs the built server with records from 1970, the largest list that can be pasted, and many yearly holidays."""
import datetime
import json
import os
import subprocess
import time
import urllib.request

URL = os.environ["URL"]
EMAIL, PASSWORD = "admin@example.com", "a-long-password"
MONTHS = "january february march april may june july august september october november december".split()
cookie = ""


def call(name, **arguments):
    global cookie
    headers = {"content-type": "application/json", "origin": URL, "cookie": cookie}
    body = json.dumps(arguments, ensure_ascii=False).encode()
    started = time.monotonic()
    with urllib.request.urlopen(urllib.request.Request(f"{URL}/_calls/{name}", body, headers), timeout=30) as reply:
        cookie = reply.headers.get("set-cookie", cookie).split(";")[0]
        text = reply.read()
    print(f"{name}: {len(text)} bytes in {time.monotonic() - started:.3f} s")
    return json.loads(text) if text else None


def wait_for_server():
    for _ in range(300):
        try:
            return urllib.request.urlopen(f"{URL}/healthz", timeout=5).close()
        except OSError:
            time.sleep(0.1)
    raise SystemExit("the server didn't start")


def entries_for(year):
    holidays = [{"kind": "holiday", "name": f"Feast {month}", "first": f"{year}-{month:02}-15"} for month in range(1, 13)]
    breaks = [
        {"kind": "school_break", "name": "Break", "first": f"{year}-{month:02}-01", "last": f"{year}-{month:02}-10"}
        for month in range(1, 13, 2)
    ]
    strike = [{"kind": "disruption", "name": "Strike", "first": f"{year}-06-15"}] if year % 10 == 0 else []
    return holidays + breaks + strike


def confirm_everything():
    while waiting := call("review/queue")["oldest"]:
        call("review/confirm_all", seen=[pending["page"]["listed"]["entry"] for pending in waiting])


def check():
    wait_for_server()
    call("account/sign_in", email=EMAIL, password=PASSWORD)
    region = {"name": "North", "weekend": "saturday_and_sunday", "time_zone": "UTC", "records_begin": "1970-01-01"}
    region_id = call("regions/add", region=region)
    entries = [entry for year in range(1970, 2030) for entry in entries_for(year)]
    for start in range(0, len(entries), 500):
        call("entries/enter_many", region_id=region_id, all=entries[start : start + 500], note="")
    confirm_everything()

    # The chosen day has passed, so the answer doesn't depend on when this runs.
    chosen = datetime.date(2023, 6, 15)
    question = {"region_id": region_id, "day": str(chosen)}
    days = call("results/every_day", question=question)
    feasts = [datetime.date(year, 6, 15) for year in range(2022, 1969, -1) if year % 10 != 0]
    expected = [str(feast) for feast in feasts if feast.weekday() < 5]
    assert [day["date"] for day in days if day["verdict"] == "fit"] == expected
    assert len(days) == (chosen - datetime.date(1970, 1, 1)).days
    found = call("results/find", question=question, matches={}, left_out={})
    assert found["counts"]["fit"] == len(expected) and len(found["strips"]) == 10

    longest = [
        {"kind": "disruption", "name": "𠀋" * 77 + f"{number:03}", "first": "1970-01-01", "last": "2099-12-31"}
        for number in range(500)
    ]
    assert call("entries/enter_many", region_id=region_id, all=longest, note="𠀋" * 500)["added"] == 500
    assert call("review/queue")["total"] == 500
    assert call("results/find", question=question, matches={}, left_out={}) == found


def check_yearly():
    """Each of the first 12 days of each month gets a holiday for all 130 years, with the longest name."""
    region = {"name": "South", "weekend": "saturday_and_sunday", "time_zone": "UTC", "records_begin": "1970-01-01"}
    region_id = call("regions/add", region=region)
    for month in range(1, 13):
        for day in range(1, 13):
            yearly = {"pattern": {"fixed": {"day": day, "month": MONTHS[month - 1], "day_off": "next"}}, "first_year": 1970}
            details = {"name": "𠀋" * 76 + f"{month:02}{day:02}", "yearly": yearly}
            last_id = call("entries/enter", region_id=region_id, details=details, note="")["id"]
    confirm_everything()

    rows = [{"name": details["name"], "first": f"{1970 + row % 130}-12-12"} for row in range(500)]
    assert call("entries/enter_many", region_id=region_id, all=rows, note="𠀋" * 500)["added"] == 0
    seen = call("entries/one", id=last_id)["listed"]["entry"]
    call("review/retract_years", seen=seen, years={"only": 2000}, reason="Not that year")

    days = call("results/every_day", question={"region_id": region_id, "day": "2023-12-12"})
    feasts = [datetime.date(year, 12, 12) for year in range(2022, 1969, -1) if year != 2000]
    assert [day["date"] for day in days if day["verdict"] == "fit"] == [str(it) for it in feasts if it.weekday() < 5]

    # In December 2023, the 2nd and 3rd have no free day within a week, and the 9th and 10th do.
    december = call("calendar/year", region_id=region_id, asked=2023)["months"][11]
    assert [day["tags"][0]["text"].lstrip("𠀋") for day in december[12:15]] == ["1209 (observed)", "1210 (observed)", "Working day"]


def check_confirm_now():
    """The longest list is confirmed at once. So is a whole yearly holiday, but not by one of its dates."""
    region = {"name": "East", "weekend": "saturday_and_sunday", "time_zone": "UTC", "records_begin": "1970-01-01"}
    region_id = call("regions/add", region=region)
    ticked = {"region_id": region_id, "note": "𠀋" * 500, "confirm_now": True}
    names = ["𠀋" * 77 + f"{number:03}" for number in range(500)]
    longest = [{"kind": "disruption", "name": name, "first": "1970-01-01", "last": "2099-12-31"} for name in names]
    assert call("entries/enter_many", all=longest, **ticked) == {"added": 500, "confirmed": 500, "rows_waiting": 0}

    yearly = {"pattern": {"fixed": {"day": 1, "month": "may", "day_off": "no"}}, "first_year": 1970}
    for name in names:
        call("entries/enter", region_id=region_id, details={"name": name, "yearly": yearly}, note="")
    rows = [{"name": name, "first": "2099-05-01"} for name in names]
    assert call("entries/enter_many", all=rows, **ticked) == {"added": 0, "confirmed": 0, "rows_waiting": 500}
    assert call("entries/enter", details={"name": names[0], "yearly": yearly}, **ticked)["is_newly_confirmed"]
    assert call("review/waiting_count") == 499


server = subprocess.Popen([os.environ["PROGRAM"]], env={**os.environ, "ADMIN_EMAIL": EMAIL, "ADMIN_PASSWORD": PASSWORD})
try:
    check()
    check_yearly()
    check_confirm_now()
finally:
    server.terminate()
    server.wait()
