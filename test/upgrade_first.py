#!/usr/bin/env python3
"""Starts the built server on data that was saved by the first release, whose types are saved/0001.

first_release.tar.gz has four tickets, with a limit of $100 on all but the last:
101  "Rear wheel" at $150 got a yes as "A wheel", became "New wheel" and is under way.
102  "Front brake" was started at $60, raised to $140 and refused.
103  "Tube" is finished, "Fork" rose from its yes of $300 to $310, and "Seat" is undecided.
104  "Chain" got a yes at $40 and was finished, and the bicycle was handed back.
"""
from client import call, revise, running_server, unpack, worksheet


def repairs(number):
    parts = ["title", "answer", "progress", "is_stopped_part_way"]
    return [tuple(repair[part] for part in parts) for repair in worksheet(number)["repairs"]]


def yes(price, note):
    return {"yes": [price, note]}


def waiting():
    return sorted(callback["card"]["number"] for callback in call("board/call_list"))


def expect_the_others_as_they_were():
    assert repairs(102) == [("Front brake", "no", "not_started", False)]
    assert repairs(103) == [
        ("Tube", "not_asked", "done", False),
        ("Fork", yes(300, "Bent"), "not_started", False),
        ("Seat", "undecided", "not_started", False),
    ]
    assert repairs(104) == [("Chain", yes(40, "Worn"), "done", False)]


unpack("first_release.tar.gz")

with running_server():
    expect_the_others_as_they_were()
    assert repairs(101) == [("Rear wheel", yes(150, "New wheel"), "started", False)]
    assert not any(it["is_booked"] for n in range(101, 105) for it in worksheet(n)["repairs"])
    assert waiting() == [103]
    assert [card["stage"] for card in call("board/workshop")] == ["workable", "ready", "stalled"]
    assert call("history/of_ticket", number=101)[1]["events"] == [{"explained": "Rear wheel"}]
    revise(101, worksheet(101)["repairs"][0], note="Used wheel")

# A second start doesn't upgrade the yes again, to the words that have changed since.
with running_server():
    expect_the_others_as_they_were()
    assert repairs(101) == [("Rear wheel", yes(150, "New wheel"), "not_started", True)]
    assert waiting() == [101, 103]
    revise(101, worksheet(101)["repairs"][0], note="New wheel")
    assert waiting() == [103]
