#!/usr/bin/env python3
"""Sends the built server its largest requests, whose cost a scene can't show."""
import itertools
import json

from client import call, post, revise, running_server, terms_of, worksheet

INTAKE = {"details": {"customer": "Ann", "bicycle": "Tourer", "request": ""}, "phone": "555-0142"}

# As many repairs as a ticket takes, each with the longest name and words and the highest price.
LONGEST = [{"title": chr(0x1F600 + i) * 80, "price": 100_000, "note": "🚲" * 500} for i in range(100)]


def check_in(limit, findings):
    number = call("tickets/check_in", intake=INTAKE, limit=limit)
    for finding in findings:
        call("repairs/add", number=number, finding=finding)
    return number


def yes_to_everything(number):
    sheet = worksheet(number)
    replies = [
        {"repair_id": it["id"], **terms_of(it), "verdict": "yes"} for it in sheet["repairs"]
    ]
    left_out = {"note": "", "is_stopped_part_way": False}
    quote = {**sheet, "repairs": [{**it, **left_out} for it in sheet["repairs"]]}
    outcome = {"replies": replies, "limit": sheet["limit"]}
    return {"number": number, "seen": quote, "outcome": outcome, "note": ""}


def finish(number):
    for repair in worksheet(number)["repairs"]:
        call("repairs/set_progress", number=number, seen=repair, progress="done")


def stop_everything(number, **edits):
    """Starts each repair, and then makes an edit that stops it."""
    for repair in worksheet(number)["repairs"]:
        call("repairs/set_progress", number=number, seen=repair, progress="started")
    for repair in worksheet(number)["repairs"]:
        revise(number, repair, **edits)


def the_largest_ticket_goes_from_check_in_to_its_bill():
    number = check_in(0, LONGEST)
    call("callbacks/record", **yes_to_everything(number))
    stop_everything(number, note="🔧" * 500)
    assert len(call("board/call_list")[0]["card"]["stopped"]) == 100
    call("callbacks/record", **yes_to_everything(number))
    for repair in worksheet(number)["repairs"]:
        call("repairs/put_back_together", number=number, seen={**repair, "answer": "not_asked"})
    assert len(call("history/of_ticket", number=number)) == 403
    finish(number)
    call("tickets/hand_back", number=number, seen=worksheet(number))
    query = {"search": f"#{number}"}
    assert call("archive/search", query=query)["rows"][0]["bill"] == 10_000_000


def the_largest_booking_goes_from_check_in_to_its_bill():
    number = call("tickets/check_in", intake=INTAKE, limit=100_000, jobs=LONGEST)
    nearly_full = call("tickets/check_in", intake=INTAKE, limit=0, jobs=LONGEST[1:])
    call("tickets/book", number=nearly_full, job=LONGEST[0])
    assert len(call("history/of_ticket", number=number)[0]["events"]) == 101
    finish(number)
    call("repairs/find_nothing_else", number=number)
    assert call("tickets/one", number=number)["stage"] == "ready"
    call("tickets/hand_back", number=number, seen=worksheet(number))
    assert call("archive/search", query={"search": f"#{number}"})["rows"][0]["bill"] == 10_000_000

    # Jobs that all have the same name are refused at the second, so these differ.
    too_many = [{"title": f"Job {i}", "price": 1} for i in range(55_000)]
    status, text, _ = post("tickets/check_in", {"intake": INTAKE, "limit": 0, "jobs": too_many})
    assert status == 400 and b"jobs[100].title" in text, (status, text[:200])


def the_largest_ticket_goes_on_the_house():
    number = check_in(0, LONGEST)
    for repair in worksheet(number)["repairs"]:
        call("repairs/put_on_the_house", number=number, seen=repair)
    finish(number)
    assert sum(repair["waived_price"] for repair in worksheet(number)["repairs"]) == 10_000_000
    last = LONGEST[99]["title"]
    assert call("price_book/suggest", typed=last) == [{"title": last, "price": 100_000}]
    call("tickets/hand_back", number=number, seen=worksheet(number))
    assert call("archive/search", query={"search": f"#{number}"})["rows"][0]["bill"] == 0


def one_digit_written_every_way_is_found_quickly():
    for _ in range(2_000):
        check_in(0, [])
    words = ["5" + "".join(marks) for marks in itertools.product("-.()+", repeat=7)]
    tries = [post("archive/search", {"query": {"search": " ".join(words)}}) for _ in range(5)]
    for status, text, _ in tries:
        assert status == 200 and json.loads(text)["total"] >= 2_000, (status, text[:200])
    assert min(seconds for _, _, seconds in tries) < 0.5, [seconds for _, _, seconds in tries]


def sample_requests():
    """A valid request, about a new ticket, to each of the shop's exports that takes some text."""
    finding = {"title": "Wheel", "price": 50, "note": ""}
    number = check_in(100, [finding, {"title": "Fork", "price": 300}])
    sheet = worksheet(number)
    wheel, fork = sheet["repairs"]
    in_pieces = check_in(100, [finding])
    stop_everything(in_pieces, price=101)
    stopped = worksheet(in_pieces)["repairs"][0]
    requests = {
        "archive/search": {"query": {"search": "ann", "filter": "", "sort": "customer"}},
        "callbacks/miss": {"left_message": True, "note": ""},
        "callbacks/record": yes_to_everything(number),
        "price_book/suggest": {"typed": "rim"},
        "repairs/add": {"finding": {**finding, "title": "Bell"}, "above": wheel["id"]},
        "repairs/move": {"id": fork["id"], "above": wheel["id"]},
        "repairs/put_back_together": {"number": in_pieces, "seen": stopped},
        "repairs/put_on_the_house": {"seen": wheel},
        "repairs/remove": {"seen": wheel},
        "repairs/revise": {"id": wheel["id"], "change": {"was": finding, "now": finding}},
        "repairs/set_progress": {"seen": wheel, "progress": "done"},
        "tickets/book": {"job": {**finding, "title": "Bell"}},
        "tickets/check_in": {"intake": INTAKE, "limit": 100, "jobs": [finding]},
        "tickets/correct": {"change": {"was": INTAKE, "now": INTAKE}},
        "tickets/hand_back": {"seen": sheet},
    }
    has_no_ticket = ["archive/search", "price_book/suggest", "tickets/check_in"]
    return {
        export: args if export in has_no_ticket else {"number": number, **args}
        for export, args in requests.items()
    }


def paths_in(value, path=()):
    """Where a request has a text or a list."""
    if isinstance(value, dict):
        for key, part in value.items():
            yield from paths_in(part, (*path, key))
    elif isinstance(value, list):
        yield path
        yield from paths_in(value[0], (*path, 0))
    elif isinstance(value, str):
        yield path


def inflated(value, path):
    """The request with that part grown to nearly the 2 MB that the server reads."""
    if path:
        grown = value.copy()
        grown[path[0]] = inflated(value[path[0]], path[1:])
        return grown
    if isinstance(value, str):
        return "é " * 600_000
    return value[:1] * (1_900_000 // len(json.dumps(value[0])))


def is_answered_quickly(export, path):
    status, text, seconds = post(export, inflated(sample_requests()[export], path))
    assert status in (200, 400, 404), (export, path, status, text[:200])
    return seconds < 0.2


def no_request_holds_up_the_shop():
    slow = []
    for export in sample_requests():
        args = sample_requests()[export]
        call(export, **args)
        for path in paths_in(args):
            # These take a few milliseconds, so one of five tries is quick even on a busy machine.
            if not any(is_answered_quickly(export, path) for _ in range(5)):
                slow.append((export, path))
    assert not slow, slow


with running_server():
    the_largest_ticket_goes_from_check_in_to_its_bill()
    the_largest_booking_goes_from_check_in_to_its_bill()
    the_largest_ticket_goes_on_the_house()
    for _ in range(10):
        finish(check_in(100, [{"title": f"Spoke {i}", "price": 1} for i in range(100)]))
    no_request_holds_up_the_shop()
    one_digit_written_every_way_is_found_quickly()
