#!/usr/bin/env python3
"""Starts the built server on data that was saved by the second release, whose types are saved/0002.

second_release.tar.gz has four tickets, each with a limit of $100:
101  It has no repairs.
102  "Chain" got a yes at $40, and is finished.
103  "Tube" at $15 is cleared.
104  "Front brake" was started at $60, and stopped by a rise to $140.
"""
from client import call, running_server, unpack, worksheet


def columns():
    return [card["stage"] for card in call("board/workshop")]


def labels(number):
    return [(repair["title"], repair["is_booked"]) for repair in worksheet(number)["repairs"]]


unpack("second_release.tar.gz")

with running_server():
    assert columns() == ["to_inspect", "ready", "workable", "stalled"]
    assert [labels(number) for number in range(101, 105)] == [
        [], [("Chain", False)], [("Tube", False)], [("Front brake", False)],
    ]
    assert call("history/of_ticket", number=102)[1]["events"] == [{"answered": ["Chain", 40, "yes"]}]
    call("repairs/find_nothing_else", number=101)
    call("tickets/book", number=102, job={"title": "Bell", "price": 10})

with running_server():
    assert columns() == ["ready", "workable", "workable", "stalled"]
    assert labels(102) == [("Chain", False), ("Bell", True)]
