#!/usr/bin/env python3
"""Starts the built server on data that was saved by the last build that let anyone join.

There Ann joined by herself, finished Library by four presses of Next item, and then gave it up
20 times with no moves.
"""
import pathlib
import tarfile

from built_server import call, serving


def check_ann():
    call("account/sign_in", email="ann@example.com", password="her-own-password")
    record = call("progress/my_record")
    assert [row["score"] for row in record["attempts"]] == [{"gave_up": 0}] * 20 + [{"reached": [4, 1]}]
    met = [habit for habit in record["habits"] if habit["standing"] != "not_needed"]
    assert met == [{"jump": "Next heading", "standing": "neglected", "taken": 0, "missed": 1}]

    first = call("practice/my_attempt", number=1)
    assert [heard["item"]["label"] for heard in first["trail"]] == ["Home", "Welcome", "Open daily", "Hours"]
    assert first["review"]["shortest"] == ["next_heading"]


def check_admin():
    call("account/sign_in", email="admin@example.com", password="a-long-password")
    assert [(it["name"], it["role"]) for it in call("people/list")] == [("Admin", "admin"), ("Ann", "learner")]


data = pathlib.Path("data")
data.mkdir(mode=0o700)
with tarfile.open(pathlib.Path(__file__).with_name("before_invitations.tar.gz")) as saved:
    for member in saved:
        (data / member.name).write_bytes(saved.extractfile(member).read())

with serving(DATA=str(data), DATA_THERE="1"):
    check_ann()
    check_admin()
