#!/usr/bin/env python3
"""Plays the longest attempt on the largest page, against the built server."""
import http.cookiejar
import json
import os
import subprocess
import time
import urllib.request
import uuid

URL = os.environ["URL"]
browser = urllib.request.build_opener(urllib.request.HTTPCookieProcessor(http.cookiejar.CookieJar()))


def call(name, **arguments):
    headers = {"content-type": "application/json", "origin": URL, "idempotency-key": str(uuid.uuid4())}
    request = urllib.request.Request(f"{URL}/_calls/{name}", json.dumps(arguments).encode(), headers)
    with browser.open(request, timeout=30) as reply:
        return json.loads(reply.read() or "null")


def wait_for_server():
    for _ in range(300):
        try:
            return browser.open(f"{URL}/healthz", timeout=5).close()
        except OSError:
            time.sleep(0.1)
    raise SystemExit("The server didn't start.")


def play():
    call("account/sign_in", email="admin@example.com", password="a-long-password")

    # The way to item 80 is to jump to the end and walk back, which is the slowest kind to find.
    lines = [f"{'heading' if n == 150 else 'text'}: {n:03}{'語' * 197}" for n in range(1, 151)]
    jumps = {"headings": True, "links": True, "fields": True, "wrap": True}
    details = {"title": "Largest", "lines": "\n".join(lines), "target": lines[79], "jumps": jumps}
    number = call("practice/start", exercise_id=call("exercises/add", details=details))

    route = ["next_heading"] * 930 + ["previous_item"] * 70
    for done, move in enumerate(route):
        call("practice/press", number=number, moves_seen=done, move=move)

    attempt = call("practice/my_attempt", number=number)
    assert len(attempt["trail"]) == 1000
    assert attempt["review"]["is_reached"]
    assert len(attempt["review"]["shortest"]) == 71


settings = {"ADMIN_EMAIL": "admin@example.com", "ADMIN_PASSWORD": "a-long-password"}
server = subprocess.Popen([os.environ["PROGRAM"]], env=os.environ | settings, stderr=subprocess.DEVNULL)
try:
    wait_for_server()
    play()
finally:
    server.terminate()
    server.wait()
