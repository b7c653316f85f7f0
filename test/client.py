"""Starts the built server and calls it as its owner, for the scripts in this folder."""
import contextlib
import http.client
import json
import os
import pathlib
import subprocess
import time

PORT = int(os.environ["PORT"])
EMAIL, PASSWORD = "owner@example.com", "a-long-password"
cookie = ""


def post(export, args):
    global cookie
    connection = http.client.HTTPConnection("127.0.0.1", PORT, timeout=60)
    body = json.dumps(args, ensure_ascii=False, separators=(",", ":")).encode()
    headers = {"content-type": "application/json", "cookie": cookie}
    began = time.monotonic()
    connection.request("POST", f"/_calls/{export}", body, headers)
    reply = connection.getresponse()
    text = reply.read()
    seconds = time.monotonic() - began
    connection.close()
    cookies = [value.split(";")[0] for value in reply.headers.get_all("set-cookie", [])]
    cookie = "; ".join(cookies) or cookie
    return reply.status, text, seconds


def call(export, **args):
    status, text, _ = post(export, args)
    assert status == 200, (export, status, text)
    return json.loads(text)


def sign_in():
    for _ in range(300):
        try:
            return call("account/sign_in", email=EMAIL, password=PASSWORD)
        except ConnectionRefusedError:
            time.sleep(0.1)
    raise SystemExit("The server didn't start.")


def unpack(archive):
    """Unpacks an earlier release's data folder, for the server to start on."""
    subprocess.run(["tar", "xzf", pathlib.Path(__file__).with_name(archive)], check=True)


@contextlib.contextmanager
def running_server():
    settings = {"DATA": "data", "ADMIN_EMAIL": EMAIL, "ADMIN_PASSWORD": PASSWORD}
    with open("server.log", "a") as log:
        server = subprocess.Popen(os.environ["PROGRAM"], env={**os.environ, **settings}, stderr=log)
    try:
        sign_in()
        yield
    finally:
        server.terminate()
        server.wait()


def worksheet(number):
    return call("tickets/one", number=number)["worksheet"]


def terms_of(repair):
    return {part: repair[part] for part in ["title", "price", "note"]}


def revise(number, repair, **edits):
    was = terms_of(repair)
    change = {"was": was, "now": {**was, **edits}}
    call("repairs/revise", number=number, id=repair["id"], change=change)
