#!/usr/bin/env python3
"""Checks that a student is served while an officer's figures for 3,000 others are worked out.

This is too slow for the gate. Run it after `stet build`.
"""
import timeit
from concurrent.futures import ThreadPoolExecutor

from start_up import serve_on_one_core
from campus import sign_up

STUDENTS = 3000


def join_with_no_match(student):
    """Every pair fails only at the last question, which makes the most work."""
    asked = student.call("answers/mine")
    for it in asked:
        importance = "deal_breaker" if it is asked[-1] else "a_lot"
        answer = {"own": 0, "could_live_with": [1], "importance": importance}
        student.call("answers/save", seen=it["question"], change={"was": None, "now": answer})
    student.call("listing/join", intro="")


def seconds_for(client, export):
    return timeit.timeit(lambda: client.call(export), number=1)


def play(officer):
    students = [sign_up(number) for number in range(STUDENTS)]
    with ThreadPoolExecutor(8) as pool:
        list(pool.map(join_with_no_match, students))
        roster, longest = pool.submit(seconds_for, officer, "students/roster"), 0
        while not roster.done():
            longest = max(longest, seconds_for(students[0], "account/my_name"))

    print(f"A student waited up to {longest:.2f} s of the {roster.result():.2f} s that it took.")
    assert longest < 0.1 + roster.result() / 4
    stages = [row["stage"] for row in officer.call("students/roster")["students"]]
    assert stages == ["no_matches"] * STUDENTS


serve_on_one_core(play)
