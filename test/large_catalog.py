#!/usr/bin/env python3
"""Fills the built server with a large catalog, and times the calls that people wait for.

The sightings are of known whales and the answers are truthful, so it also checks that the server
ends up with the right animals. Pass a number of whales to try another size.
"""
import random
import sys

from built_server import QUERY, admin_of_new_server

WHALES = int(sys.argv[1]) if len(sys.argv) > 1 else 400
SIGHTINGS_EACH = 5
LARGEST_PAGE = 1000
FLANK_MARKINGS = """hooked_fin notched_fin white_fin_tip knuckles white_patch white_flipper barnacles
    diatoms rake_marks propeller_scars rope_scars shark_bites""".split()
TABLES = ["answers/mine", "answers/list", "sightings/list", "animals/list", "weak_links/list"]


def add_whale(client, rng):
    side, markings = rng.choice(["left", "right"]), rng.sample(FLANK_MARKINGS, 5)
    cards = []
    for year in range(2015, 2015 + SIGHTINGS_EACH):
        seen = rng.sample(markings, 4)
        card = {
            "date": f"{year}-07-01",
            "place": "Sitka Sound",
            "side": side,
            "markings": [marking for marking in FLANK_MARKINGS if marking in seen],
            "remarks": "",
        }
        number = client.call("sightings/add", entry={**card, "field_notes": ""})
        cards.append({**card, "number": number})
    return cards


def exercise(client):
    rng = random.Random(1)
    whales = [add_whale(client, rng) for _ in range(WHALES)]
    for cards in whales:
        for first, second in zip(cards, cards[1:]):
            client.call("matching/answer", seen={"first": first, "second": second}, verdict="same")

    totals = client.timed("overview/totals")
    print(totals)
    assert (totals["sightings"], totals["animals"]) == (WHALES * SIGHTINGS_EACH, WHALES)
    assert totals["weak_links"] == WHALES * (SIGHTINGS_EACH - 1)
    assert client.timed("weak_links/list", query=QUERY)["total"] == totals["weak_links"]
    assert client.timed("comparing/compare", one=1, other=2)["weak_link"]
    question = client.timed("matching/next")
    client.timed("matching/answer", seen=question, verdict="different")
    assert len(client.timed("animals/history", number=3)["sightings"]) == SIGHTINGS_EACH
    assert client.timed("animals/list", query=QUERY)["total"] == WHALES
    client.timed("answers/list", query=QUERY)
    effect = client.timed("withdrawals/effect", ids=[2])
    client.timed("withdrawals/withdraw", seen=effect, reason="")
    assert client.call("overview/totals")["animals"] == WHALES + 1

    # It's now a check's turn, but every weak link is her own, so it looks through both kinds.
    answer_until_third_question(client)
    assert client.timed("matching/next")
    flood_with_disputes(client, whales[1:])
    remove_named_sightings(client, whales[1:])
    for count in [3, 100, LARGEST_PAGE]:
        use_same_whale(client, rng, count)


def answer_until_third_question(client):
    while client.call("answers/mine", query=QUERY)["total"] % 3 != 2:
        client.call("matching/answer", seen=client.call("matching/next"), verdict="unsure")


def flood_with_disputes(client, whales):
    for cards in whales:
        question = {"first": cards[0], "second": cards[2]}
        assert "refused" in client.call("matching/answer", seen=question, verdict="different")

    last_page = client.timed("disputes/list", wanted_page=len(whales))
    assert last_page["count"] == len(whales)
    assert whales[0][0]["number"] in [dispute["first"] for dispute in last_page["listed"]]


def remove_named_sightings(client, whales):
    for cards in whales:
        animal = client.call("animals/history", number=cards[0]["number"])["animal"]
        client.call("animals/rename", seen=animal, nickname=f"Whale {animal['number']}")

    client.timed("corrections/remove", seen=[cards[0] for cards in whales])
    first, second = whales[-1][:2]
    animal = client.call("animals/history", number=second["number"])["animal"]
    assert animal["nicknames"] == [f"Whale {first['number']}"]


def use_same_whale(client, rng, count):
    cards = []
    while len(cards) < count:
        cards += add_whale(client, rng)

    print(f"Same whale, for {count} sightings")
    outcome = client.timed("same_whale/mark", seen=cards[:count])
    assert outcome == {"one_animal": [cards[0]["number"], count - 1]}, outcome
    assert len(client.timed("animals/history", number=cards[0]["number"])["sightings"]) == count


def long_requests():
    """Yields each shape of long text, in each text of each call that searches."""
    shapes = {
        "many words": " ".join(f"{n:06}" for n in range(70_000)),
        "many values": ",".join(f"{key}:{n}" for key in ["side", "verdict"] for n in range(30_000)),
        "one word repeated": "a " * 30_000,
        "one long word": "é" * 200_000,
    }
    for shape, text in shapes.items():
        yield shape, "comparing/search", {"number": 1, "typed": text}
        for name in TABLES:
            for part in ["search", "filter", "sort"]:
                yield f"{part} of {shape}", name, {"query": {**QUERY, part: text}}


def send_long_requests(client):
    """Each should take a few hundredths of a second, but gets three tries on a busy machine."""
    slow = [
        f"{name} ({what})"
        for what, name, arguments in long_requests()
        if all(client.seconds(name, **arguments) > 1 for _ in range(3))
    ]
    assert not slow, f"These took over a second: {', '.join(slow)}"


with admin_of_new_server() as admin:
    exercise(admin)
    send_long_requests(admin)
