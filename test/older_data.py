#!/usr/bin/env python3
"""Starts the built server on data that earlier builds saved.

before_invitations is from the last build that let anyone join. There Ann joined by herself,
finished Library by four presses of Next item, and then gave it up 20 times with no moves.

before_levels is from the last build whose headings had no levels. There Di finished the sample
"The island ferry" by Next item alone, started it again, and pressed Next heading once.

before_marks is from the last build that told "Hours—Saturday" from "Hours — Saturday". There the
admin published a page with both.
"""
import json
import pathlib
import tarfile
import urllib.error

from built_server import ALL_MOVES, call, serving


def check_ann():
    call("account/sign_in", email="ann@example.com", password="her-own-password")
    record = call("progress/my_record")
    assert [row["score"] for row in record["attempts"]] == [{"gave_up": 0}] * 20 + [{"reached": [4, 1]}]
    met = [habit for habit in record["habits"] if habit["standing"] != "not_needed"]
    assert met == [{"jump": "Next heading", "standing": "neglected", "taken": 0, "missed": 1}]

    first = call("practice/my_attempt", number=1)
    assert [heard["item"]["label"] for heard in first["trail"]] == ["Home", "Welcome", "Open daily", "Hours"]
    assert first["review"]["shortest"] == ["next_heading"]


def check_admin():
    call("account/sign_in", email="admin@example.com", password="a-long-password")
    assert [(it["name"], it["role"]) for it in call("people/list")] == [("Admin", "admin"), ("Ann", "learner")]


OLD_FERRY_JUMPS = {"headings": True, "links": True, "fields": False, "wrap": False}
LEVELS_OFF = {f"level_{level}": False for level in range(1, 7)}


def check_di():
    call("account/sign_in", email="di@example.com", password="her-own-password")
    record = call("progress/my_record")
    assert [row["score"] for row in record["attempts"]] == ["under_way", {"reached": [15, 3]}]
    assert [(it["jump"], it["standing"], it["taken"], it["missed"]) for it in record["habits"]] == [
        ("Previous heading", "not_needed", 0, 0),
        ("Next heading", "neglected", 0, 2),
        ("Previous heading by level", "not_needed", 0, 0),
        ("Next heading by level", "not_needed", 0, 0),
        ("Previous link", "not_needed", 0, 0),
        ("Next link", "neglected", 0, 1),
        ("Previous field", "not_needed", 0, 0),
        ("Next field", "not_needed", 0, 0),
    ]

    assert [(it["jump"], it["title"], it["figures"]) for it in record["suggestions"]] == [
        ("Next heading", "The island ferry", {"uses": 2, "moves": 3}),
        ("Next link", "The island ferry", {"uses": 1, "moves": 3}),
    ]

    first, second = (call("practice/my_attempt", number=number) for number in (1, 2))
    assert first["jumps"] == second["jumps"] == OLD_FERRY_JUMPS | LEVELS_OFF
    assert [heard["move"] for heard in first["trail"]] == ["next_item"] * 15
    assert first["review"]["shortest"] == ["next_heading", "next_heading", "next_link"]
    [heard] = second["trail"]
    assert heard["move"] == "next_heading"
    assert heard["item"] == {"kind": "heading", "label": "Island Ferries"}

    assert not call("practice/press", number=2, moves_seen=1, move="next_heading", buttons=ALL_MOVES)
    assert call("practice/press", number=2, moves_seen=2, move="next_link", buttons=ALL_MOVES)
    assert call("progress/my_record")["attempts"][0]["score"] == {"reached": [3, 3]}


def check_samples():
    call("account/sign_in", email="admin@example.com", password="a-long-password")
    saved = [call("exercises/to_edit", id=row["id"]) for row in call("exercises/list")]
    assert len(saved) == 5 and all(details["jumps"] | LEVELS_OFF == details["jumps"] for details in saved)


def check_twins():
    call("account/sign_in", email="admin@example.com", password="a-long-password")
    [offer] = call("progress/my_exercises")
    number = call("practice/start", exercise_id=offer["id"])
    assert not call("practice/press", number=number, moves_seen=0, move="next_link", buttons=ALL_MOVES)
    assert call("practice/press", number=number, moves_seen=1, move="next_link", buttons=ALL_MOVES)
    assert [row["is_published"] for row in call("exercises/list")] == [True]


def set_published(id, is_published):
    call("exercises/set_published", seen=call("exercises/sheet", id=id)["exercise"], is_published=is_published)


def check_twins_stay_unpublished():
    [row] = call("exercises/list")
    assert row["title"] == "Hours"
    set_published(row["id"], False)
    try:
        set_published(row["id"], True)
    except urllib.error.HTTPError as refusal:
        message = json.load(refusal)["message"]
        assert message == "Another item reads the same as the target. Edit the page before you publish it."
    else:
        raise AssertionError("It was published again.")
    assert [row["is_published"] for row in call("exercises/list")] == [False]


def serving_from(name):
    data = pathlib.Path(name)
    data.mkdir(mode=0o700)
    with tarfile.open(pathlib.Path(__file__).with_name(f"{name}.tar.gz")) as saved:
        for member in saved:
            (data / member.name).write_bytes(saved.extractfile(member).read())
    return serving(DATA=str(data), DATA_THERE="1")


with serving_from("before_invitations"):
    check_ann()
    check_admin()

with serving_from("before_levels"):
    check_di()
    check_samples()

with serving_from("before_marks"):
    check_twins()
    check_twins_stay_unpublished()
