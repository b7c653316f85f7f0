#!/usr/bin/env python3
"""Sends the built server its largest requests, whose cost a scene can't show."""
import http.client
import json
import os
import subprocess
import time

PORT = int(os.environ["PORT"])
EMAIL, PASSWORD = "owner@example.com", "a-long-password"
cookie = ""


def post(export, args):
    global cookie
    connection = http.client.HTTPConnection("127.0.0.1", PORT, timeout=60)
    body = json.dumps(args, ensure_ascii=False, separators=(",", ":")).encode()
    headers = {"content-type": "application/json", "cookie": cookie}
    began = time.monotonic()
    connection.request("POST", f"/_calls/{export}", body, headers)
    reply = connection.getresponse()
    text = reply.read()
    seconds = time.monotonic() - began
    connection.close()
    cookies = [value.split(";")[0] for value in reply.headers.get_all("set-cookie", [])]
    cookie = "; ".join(cookies) or cookie
    return reply.status, text, seconds


def call(export, **args):
    status, text, _ = post(export, args)
    assert status == 200, (export, status, text)
    return json.loads(text)


INTAKE = {"details": {"customer": "Ann", "bicycle": "Tourer", "request": ""}, "phone": "555-0142"}


def check_in(limit, findings):
    number = call("tickets/check_in", intake=INTAKE, limit=limit)
    for finding in findings:
        call("repairs/add", number=number, finding=finding)
    return number


def worksheet(number):
    return call("tickets/one", number=number)["worksheet"]


def yes_to_everything(number):
    sheet = worksheet(number)
    replies = [
        {"repair_id": it["id"], "title": it["title"], "price": it["price"], "verdict": "yes"}
        for it in sheet["repairs"]
    ]
    quote = {**sheet, "repairs": [{**it, "note": ""} for it in sheet["repairs"]]}
    outcome = {"replies": replies, "limit": sheet["limit"]}
    return {"number": number, "seen": quote, "outcome": outcome, "note": ""}


def finish(number):
    for repair in worksheet(number)["repairs"]:
        call("repairs/set_progress", number=number, seen=repair, progress="done")


def the_largest_ticket_goes_from_check_in_to_its_bill():
    titles = [chr(0x1F600 + i) * 80 for i in range(100)]
    number = check_in(0, [{"title": it, "price": 100_000, "note": "🚲" * 500} for it in titles])
    call("callbacks/record", **yes_to_everything(number))
    finish(number)
    call("tickets/hand_back", number=number, seen=worksheet(number))
    query = {"search": f"#{number}"}
    assert call("archive/search", query=query)["rows"][0]["bill"] == 10_000_000


def main():
    settings = {"DATA": "data", "ADMIN_EMAIL": EMAIL, "ADMIN_PASSWORD": PASSWORD}
    with open("server.log", "w") as log:
        server = subprocess.Popen(os.environ["PROGRAM"], env={**os.environ, **settings}, stderr=log)
    try:
        sign_in()
        the_largest_ticket_goes_from_check_in_to_its_bill()
        for _ in range(10):
            finish(check_in(100, [{"title": f"Spoke {i}", "price": 1} for i in range(100)]))
        no_request_holds_up_the_shop()
    finally:
        server.terminate()
        server.wait()


def sign_in():
    for _ in range(300):
        try:
            return call("account/sign_in", email=EMAIL, password=PASSWORD)
        except ConnectionRefusedError:
            time.sleep(0.1)
    raise SystemExit("The server didn't start.")


def no_request_holds_up_the_shop():
    args = yes_to_everything(check_in(100, [{"title": "Wheel", "price": 150}]))
    args["outcome"]["replies"] *= 20_000
    times = [post("callbacks/record", args)[2], post("price_book/suggest", {"typed": "é" * 900_000})[2]]
    assert max(times) < 0.25, times


main()
