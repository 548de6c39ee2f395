#!/usr/bin/env python3
"""Fills the built server with sightings so alike that tens of millions of pairs are open.

Listing those would pass a request's memory limit, so this fails for any call that tries to.
"""
import itertools
import random

from built_server import QUERY, admin_of_new_server

FLUKE_MARKINGS = """white_left white_right white_center left_tip_gone right_tip_gone left_notch
    right_notch raked_flukes barnacle_rings dark_spots""".split()
WAYS_TO_TICK_THREE = list(itertools.combinations(FLUKE_MARKINGS, 3))


def add_flukes(client, count, ways):
    cards = []
    for markings in itertools.islice(itertools.cycle(ways), count):
        card = {
            "date": "2026-07-01",
            "place": "Maui",
            "side": "flukes",
            "markings": markings,
            "remarks": "",
        }
        number = client.call("sightings/add", entry={**card, "field_notes": ""})
        cards.append({**card, "number": number})
    return cards


def match_and_withdraw(client):
    before = client.timed("overview/totals")
    assert (before["animals"], before["open_pairs"]) == (20_000, 36_656_783), before
    question = client.timed("matching/next")
    assert question["first"]["markings"] == question["second"]["markings"]
    assert "saved" in client.timed("matching/answer", seen=question, verdict="same")
    assert client.timed("matching/next") not in [None, question]
    effect = client.timed("withdrawals/effect", ids=[1])
    client.timed("withdrawals/withdraw", seen=effect, reason="")
    assert client.call("overview/totals") == before


def tell_two_apart(client):
    assert client.timed("overview/totals")["open_pairs"] == 49_995_000
    question = client.timed("matching/next")
    assert "saved" in client.timed("matching/answer", seen=question, verdict="different")
    assert client.timed("overview/totals")["open_pairs"] == 49_994_999
    client.timed("withdrawals/withdraw", seen=client.call("withdrawals/effect", ids=[1]), reason="")
    assert client.call("overview/totals")["open_pairs"] == 49_995_000


def answer_at_random(client, cards, similar_count):
    """Draws answers among a few sightings, and checks the totals and her next pair against them."""
    rng = random.Random(1)
    few = rng.sample([card for card in cards if are_similar(card, cards[0])], 40)
    for pair in rng.sample(list(itertools.combinations(few, 2)), 80):
        first, second = sorted(pair, key=lambda card: card["number"])
        verdict = rng.choice(["same", "different", "different", "unsure"])
        client.call("matching/answer", seen={"first": first, "second": second}, verdict=verdict)

    client.timed("sessions/take_back", id=client.call("sessions/tally")["undoable"]["id"])
    standing = {**QUERY, "filter": "status:standing", "page_size": 100}
    answers = client.call("answers/list", query=standing)["rows"]
    settled = settled_pairs(answers)
    settled_count = sum(are_similar(cards[one - 1], cards[other - 1]) for one, other in settled)
    totals = client.timed("overview/totals")
    assert totals["open_pairs"] == similar_count - settled_count, totals
    assert totals["answered_pairs"] + totals["skipped_pairs"] == settled_count, totals

    question = client.timed("matching/next")
    assert question["first"]["markings"] == question["second"]["markings"]
    asked = (question["first"]["number"], question["second"]["number"])
    assert asked not in settled | {(it["first"], it["second"]) for it in answers}


def are_similar(one, other):
    first, second = set(one["markings"]), set(other["markings"])
    return 2 * len(first & second) >= len(first | second)


def settled_pairs(answers):
    animals = {it[end]: {it[end]} for it in answers for end in ["first", "second"]}
    for it in answers:
        if it["verdict"] == "same":
            joined = animals[it["first"]] | animals[it["second"]]
            animals.update(dict.fromkeys(joined, joined))

    return {
        (min(pair), max(pair))
        for it in answers
        if it["verdict"] != "unsure"
        for pair in itertools.product(animals[it["first"]], animals[it["second"]])
        if pair[0] != pair[1]
    }


def use_the_other_screens(client, cards):
    for name in ["answers/mine", "sightings/list", "animals/list", "weak_links/list"]:
        client.call(name, query=QUERY)
    for name in ["animals/history", "sighting_details/of", "comparing/look_alikes"]:
        client.call(name, number=1)
    client.call("comparing/search", number=1, typed="")
    client.call("comparing/compare", one=1, other=2)
    client.call("disputes/list", wanted_page=1)
    client.call("same_whale/mark", seen=cards[-25:])
    client.call("corrections/remove", seen=cards[-25:])


print("20,000 flukes with three markings each")
with admin_of_new_server() as admin:
    flukes = add_flukes(admin, 20_000, WAYS_TO_TICK_THREE)
    match_and_withdraw(admin)
    answer_at_random(admin, flukes, 36_656_783)
    use_the_other_screens(admin, flukes)

print("10,000 flukes that are all alike")
with admin_of_new_server() as admin:
    flukes = add_flukes(admin, 10_000, WAYS_TO_TICK_THREE[:1])
    tell_two_apart(admin)
    answer_at_random(admin, flukes, 49_995_000)
    use_the_other_screens(admin, flukes)
