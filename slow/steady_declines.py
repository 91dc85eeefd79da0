#!/usr/bin/env python3
"""Has a trio decline every second, for up to 100 s, while a follow-up of 498 parties is being
matched, and times the matching after the last. It takes about two minutes, so the gate skips it:

    stet build && PROGRAM=tmp/main slow/steady_declines.py"""
import random
import subprocess
import sys
import tempfile
import time
from concurrent.futures import ThreadPoolExecutor
from pathlib import Path

sys.path.insert(0, str(Path(__file__).resolve().parent.parent / "test"))
from harness import call, join, log_in_agency, start, trios_in

NANNIES, FAMILIES = 166, 332


def nearest(members, at, offsets):
    return [members[(at + offset) % len(members)]["id"] for offset in sorted(offsets, key=abs)]


def submissions(families, nannies):
    """Everyone lives on a ring, with a nanny at every second family."""
    for at, family in enumerate(families):
        yield family, {
            "role": "family", "ranked_nannies": nearest(nannies, at // 2, range(-9, 11)),
            "ranked_families": nearest(families, at, [n for n in range(-10, 11) if n != 0]),
            "children": [{"age_months": 30, "hours": [{"day": "monday", "from": "08:00", "to": "16:00"}]}],
            "weekly_budget": 2000, "hosting": "either", "pets": [],
        }
    for at, nanny in enumerate(nannies):
        yield nanny, {
            "role": "nanny", "ranked_families": nearest(families, 2 * at, range(-9, 11)),
            "available": [{"day": "monday", "from": "00:00", "to": "24:00"}],
            "max_daily_hours": 10, "max_weekly_hours": 50, "max_children": 4, "max_infants": 2,
            "solo_rate": 22, "shared_rate": 32,
        }


def fill_and_close(agency, path, sent):
    enrolled = {party["id"] for party in call(agency, "GET", path + "/parties")["parties"]}
    for member, submission in sent:
        if member["id"] not in enrolled:
            call(agency, "POST", path + "/parties", {"name": member["name"], "role": submission["role"]}, 201)
    for member, submission in sent:
        call(member["token"], "PUT", path + "/submission", submission, 204)
    call(agency, "POST", path + "/close", status=202)


def is_matched(agency, path):
    return call(agency, "GET", path)["status"] == "matched"


def seconds_until_matched(agency, path):
    began = time.monotonic()
    while not is_matched(agency, path):
        assert time.monotonic() - began < 300, "the round wasn't matched"
        time.sleep(0.05)
    return time.monotonic() - began


def check():
    agency = log_in_agency()
    with ThreadPoolExecutor(3) as workers:
        members = list(workers.map(join, [f"party{n}" for n in range(FAMILIES + NANNIES)]))
    token_of = {member["id"]: member["token"] for member in members}
    sent = list(submissions(members[:FAMILIES], members[FAMILIES:]))
    new_round = {"name": "Ring", "closes_at": "2999-01-01T00:00:00Z"}
    first = "/rounds/" + call(agency, "POST", "/rounds", new_round, 201)["id"]
    fill_and_close(agency, first, sent)
    one_matching = seconds_until_matched(agency, first)

    second = "/rounds/" + call(agency, "POST", first + "/follow-up", new_round, 201)["id"]
    fill_and_close(agency, second, sent)
    declined = []
    for trio in random.Random(1).sample(trios_in(call(agency, "GET", first + "/proposals")), 100):
        time.sleep(1)
        call(token_of[trio[0]], "POST", first + "/proposal/decline")
        if is_matched(agency, second):
            break
        declined.append(set(trio))

    wait = seconds_until_matched(agency, second)
    print(f"one matching took {one_matching:.1f} s, and the follow-up took {wait:.1f} s after {len(declined)} declines")
    assert wait < 2.5 * one_matching, "the declines held up the follow-up"
    proposed = trios_in(call(agency, "GET", second + "/proposals"))
    assert not any(set(trio) in declined for trio in proposed), "a declined trio is back"


with tempfile.TemporaryDirectory() as folder:
    server = start(log=subprocess.DEVNULL, DATA=folder)
    try:
        check()
    finally:
        server.kill()
        server.wait()
