#!/usr/bin/env python3
"""Runs the largest round that the limits allow through the built server, and kills the server as
it matches. Then every trio accepts and declines, and all 500 are followed up. That round's trios
dissolve after its own follow-up has opened, and join it late. Behavior, races and other failures
are tested in src/scenes/."""
import random
import time
from concurrent.futures import ThreadPoolExecutor

from harness import PASSWORD, call, join, log_in_agency, start, trios_in

DAYS = ["monday", "tuesday", "wednesday", "thursday", "friday", "saturday", "sunday"]
EACH_ROLE = 250
rng = random.Random(1)


def hours():
    """Four spans a day, which all include 08:00 to 08:15 and so overlap with everyone's."""
    return [{"day": day, "from": f"{hour:02}:00", "to": f"{hour:02}:{rng.choice([15, 30, 45])}"}
            for day in DAYS for hour in [8, rng.randrange(9, 13), rng.randrange(13, 18), rng.randrange(18, 24)]]


def neighbors(ids, at, offsets):
    """Everyone ranks their 20 nearest on a ring, which makes one pool with over 30,000 trios."""
    return rng.sample([ids[(at + offset) % EACH_ROLE] for offset in offsets], 20)


def submit_all(round_path, tokens, families, nannies):
    for at in range(EACH_ROLE):
        call(tokens[at], "PUT", round_path + "/submission", {
            "role": "family",
            "ranked_nannies": neighbors(nannies, at, range(-9, 11)),
            "ranked_families": neighbors(families, at, [n for n in range(-10, 11) if n != 0]),
            "children": [{"age_months": rng.randrange(217), "hours": hours()} for _ in range(6)],
            "weekly_budget": 100_000_000, "hosting": "either", "pets": ["dog"] * 20,
            "avoids_pets": ["cat"] * 20,
        }, 204)
        call(tokens[EACH_ROLE + at], "PUT", round_path + "/submission", {
            "role": "nanny",
            "ranked_families": neighbors(families, at, range(-10, 10)),
            "available": [{"day": day, "from": f"{hour:02}:00", "to": f"{hour + 6:02}:00"}
                          for day in DAYS for hour in [0, 6, 12, 18]],
            # Under 24, so that each trio's stretches are measured too. No day has that much care.
            "max_daily_hours": 23, "max_weekly_hours": 168, "max_children": 12, "max_infants": 12,
            "solo_rate": 99_999.99, "shared_rate": 100_000,
        }, 204)


def wait_for_report(agency, round_path):
    began = time.monotonic()
    while call(agency, "GET", round_path)["status"] != "matched":
        assert time.monotonic() - began < 120, "the round wasn't matched"
        time.sleep(0.1)
    print(f"matched in {time.monotonic() - began:.1f} s")
    return call(agency, "GET", round_path + "/proposals")


server = start()
try:
    agency = log_in_agency()
    new_round = {"name": "Largest", "closes_at": "2999-01-01T00:00:00Z"}
    path = "/rounds/" + call(agency, "POST", "/rounds", new_round, 201)["id"]
    names = [f"party{n}" for n in range(2 * EACH_ROLE)]
    with ThreadPoolExecutor(3) as workers:
        tokens = [member["token"] for member in workers.map(join, names)]
    ids = [call(agency, "POST", path + "/parties", {"name": name, "role": role}, 201)["id"]
           for name, role in zip(names, ["family"] * EACH_ROLE + ["nanny"] * EACH_ROLE)]
    call(agency, "POST", path + "/parties", {"name": "agency", "role": "nanny"}, 409)
    assert len(call(tokens[0], "GET", path + "/parties")["parties"]) == len(names)
    submit_all(path, tokens, ids[:EACH_ROLE], ids[EACH_ROLE:])

    call(agency, "POST", path + "/close", status=202)
    server.kill()
    server.wait()
    server = start()
    report = wait_for_report(agency, path)
    placed = {trio[seat]["id"]: trio for trio in report["proposals"] for seat in ["nanny", "host", "guest"]}
    assert len(placed) == 3 * len(report["proposals"]) == len(ids) - len(report["unplaced"])
    assert len(report["proposals"]) == EACH_ROLE // 2, "a family was left out"
    for trio in report["proposals"]:
        assert trio["host"]["weekly_cost"] + trio["guest"]["weekly_cost"] == trio["nanny"]["weekly_pay"]
    for token, party in zip(tokens, ids):
        assert call(token, "GET", path + "/proposal").get("proposal") == placed.get(party)

    assert report["is_fairest"] is False, "the search can't finish on this round"
    server.terminate()
    assert server.wait(30) == 0, "the server didn't stop cleanly"
    server = start()
    assert call(agency, "GET", path + "/proposals") == report, "a restart changed the report"

    token_of = dict(zip(ids, tokens))
    for trio in trios_in(report):
        replies = [call(token_of[party], "POST", path + "/proposal/accept") for party in trio]
        assert [reply["status"] for reply in replies] == ["proposed", "proposed", "confirmed"]
        assert call(token_of[rng.choice(trio)], "POST", path + "/proposal/decline") == {"status": "dissolved"}

    began = time.monotonic()
    next_path = "/rounds/" + call(agency, "POST", path + "/follow-up", new_round, 201)["id"]
    print(f"followed up in {time.monotonic() - began:.2f} s")
    server.kill()
    server.wait()
    server = start()
    for token in tokens:
        assert call(token, "GET", next_path + "/submission") == call(token, "GET", path + "/submission")
    call(agency, "POST", next_path + "/close", status=202)
    next_trios = trios_in(wait_for_report(agency, next_path))
    assert len(next_trios) == EACH_ROLE // 2, "a family was left out of the follow-up"
    assert not set(map(frozenset, next_trios)) & set(map(frozenset, trios_in(report))), "a declined trio is back"

    last_path = "/rounds/" + call(agency, "POST", next_path + "/follow-up", new_round, 201)["id"]
    leaver = next_trios[0][0]
    began = time.monotonic()
    for trio in next_trios[1:]:
        assert call(token_of[rng.choice(trio)], "POST", next_path + "/proposal/decline") == {"status": "dissolved"}
    call(token_of.pop(leaver), "DELETE", "/me", {"password": PASSWORD}, 204)
    print(f"{len(next_trios)} trios joined late in {time.monotonic() - began:.2f} s")
    server.kill()
    server.wait()
    server = start()
    assert call(agency, "GET", last_path + "/parties") == call(agency, "GET", path + "/parties")
    for token in token_of.values():
        assert call(token, "GET", last_path + "/submission") == call(token, "GET", path + "/submission")
    call(agency, "POST", last_path + "/close", status=202)
    last_trios = trios_in(wait_for_report(agency, last_path))
    assert len(last_trios) == EACH_ROLE // 2, "a family that joined late was left out"
    assert not set(map(frozenset, last_trios)) & set(map(frozenset, trios_in(report) + next_trios)), "a declined trio is back"
finally:
    server.kill()
    server.wait()
