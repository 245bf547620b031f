#!/usr/bin/env python3
"""Plays the longest attempt on the largest page, and asks for suggestions, on the built server."""
from built_server import ALL_MOVES, call, serving


def play(heading, jump, levels):
    call("account/sign_in", email="admin@example.com", password="a-long-password")

    # The way to item 80 is to jump to the end and walk back, which is the slowest kind to find.
    lines = [f"{heading if n == 150 else 'text'}: {n:03}{'語' * 197}" for n in range(1, 151)]
    jumps = {"headings": True, "links": True, "fields": True, "wrap": True}
    jumps |= {f"level_{level}": True for level in levels}
    details = {"title": "Largest", "lines": "\n".join(lines), "target": lines[79], "jumps": jumps}
    number = call("practice/start", exercise_id=call("exercises/add", details=details))

    route = [jump] * 930 + ["previous_item"] * 70
    for done, move in enumerate(route):
        call("practice/press", number=number, moves_seen=done, move=move, buttons=ALL_MOVES)

    attempt = call("practice/my_attempt", number=number)
    assert len(attempt["trail"]) == 1000
    assert attempt["review"]["is_reached"]
    assert len(attempt["review"]["shortest"]) == 71
    return details


def suggest_among_copies(details):
    ids = [call("exercises/add", details=details) for _ in range(100)]
    for id in ids:
        call("exercises/set_published", seen=call("exercises/sheet", id=id)["exercise"], is_published=True)

    # Two misses outweigh the shortcut that was taken before.
    for _ in range(2):
        number = call("practice/start", exercise_id=ids[0])
        call("practice/press", number=number, moves_seen=0, move="next_item", buttons=ALL_MOVES)
        call("practice/give_up", number=number, moves_seen=1, buttons=ALL_MOVES)

    suggested = call("progress/my_record")["suggestions"]
    assert [(it["exercise_id"], it["figures"]) for it in suggested] == [
        (id, {"uses": 1, "moves": 71}) for id in ids[:3]
    ]


with serving(ADMIN_EMAIL="admin@example.com", ADMIN_PASSWORD="a-long-password"):
    play("heading", "next_heading", levels=[])
    suggest_among_copies(play("heading 6", "next_level_6", levels=range(1, 7)))
