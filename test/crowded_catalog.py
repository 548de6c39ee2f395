#!/usr/bin/env python3
"""Fills the built server with sightings so alike that tens of millions of pairs are open."""
import itertools

from built_server import admin_of_new_server

FLUKE_MARKINGS = """white_left white_right white_center left_tip_gone right_tip_gone left_notch
    right_notch raked_flukes barnacle_rings dark_spots""".split()
WAYS_TO_TICK_THREE = list(itertools.combinations(FLUKE_MARKINGS, 3))


def add_flukes(client, count, ways):
    for markings in itertools.islice(itertools.cycle(ways), count):
        card = {"date": "2026-07-01", "place": "Maui", "side": "flukes", "markings": markings}
        client.call("sightings/add", entry={**card, "remarks": "", "field_notes": ""})


def match_and_withdraw(client):
    before = client.timed("overview/totals")
    assert (before["animals"], before["open_pairs"]) == (20_000, 36_656_783), before
    question = client.timed("matching/next")
    assert question["first"]["markings"] == question["second"]["markings"]
    assert "saved" in client.timed("matching/answer", seen=question, verdict="same")
    assert client.timed("matching/next") not in [None, question]
    effect = client.timed("withdrawals/effect", ids=[1])
    client.timed("withdrawals/withdraw", seen=effect, reason="")
    assert client.call("overview/totals") == before


def tell_two_apart(client):
    assert client.timed("overview/totals")["open_pairs"] == 49_995_000
    question = client.timed("matching/next")
    assert "saved" in client.timed("matching/answer", seen=question, verdict="different")
    assert client.timed("overview/totals")["open_pairs"] == 49_994_999


print("20,000 flukes with three markings each")
with admin_of_new_server() as admin:
    add_flukes(admin, 20_000, WAYS_TO_TICK_THREE)
    match_and_withdraw(admin)

print("10,000 flukes that are all alike")
with admin_of_new_server() as admin:
    add_flukes(admin, 10_000, WAYS_TO_TICK_THREE[:1])
    tell_two_apart(admin)
