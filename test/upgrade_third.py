#!/usr/bin/env python3
"""Starts the built server on data that was saved by the third release, whose types are saved/0003.

third_release.tar.gz has two tickets, each with a "Cable" that was edited from $8 to $0 and finished:
101  The bicycle was handed back.
102  "Tune-up" was then booked at $90.
"""
from client import call, running_server, unpack, worksheet


def prices(number):
    return [(it["title"], it["price"], it.get("waived_price")) for it in worksheet(number)["repairs"]]


unpack("third_release.tar.gz")

with running_server():
    assert prices(101) == [("Cable", 0, None)]
    assert prices(102) == [("Cable", 0, None), ("Tune-up", 90, None)]
    assert call("history/of_ticket", number=101)[2]["events"] == [{"repriced": ["Cable", 8, 0]}]
    call("repairs/put_on_the_house", number=102, seen=worksheet(102)["repairs"][1])

with running_server():
    assert prices(102) == [("Cable", 0, None), ("Tune-up", 0, 90)]
