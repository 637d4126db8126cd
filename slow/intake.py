#!/usr/bin/env python3
"""Drafts and places 2,000 students who all match at 100%, while another student uses the site.

This is too slow for the gate. Run it after `stet build`. An argument sets the number of questions.
"""
import sys
import time
from concurrent.futures import ThreadPoolExecutor

from start_up import serve_on_one_core
from campus import LOG, paired_ids, proposals, shown_pairs, sign_up

STUDENTS = 2000
QUESTIONS = int(sys.argv[1]) if len(sys.argv) > 1 else 40


def add_questions(officer):
    choices = [{"id": 0, "label": "No"}, {"id": 1, "label": "Yes"}]
    for number in range(len(officer.call("questions/list")), QUESTIONS):
        wording = {"topic": "noise", "prompt": f"Question {number}?", "choices": choices}
        officer.call("questions/add", wording=wording)


def join_and_agree(student):
    """A deal breaker that everyone passes makes the most work."""
    for it in student.call("answers/mine"):
        answer = {"own": 0, "could_live_with": [1, 0], "importance": "deal_breaker"}
        student.call("answers/save", seen=it["question"], change={"was": None, "now": answer})
    student.call("listing/join", intro="", lowest_score=100)


def while_a_student_waits(student, officer, export, **arguments):
    """Returns the officer's reply, how long that took, and the student's longest wait."""
    with ThreadPoolExecutor(1) as pool:
        start, longest = time.monotonic(), 0
        reply = pool.submit(officer.call, export, **arguments)
        while not reply.done():
            asked = time.monotonic()
            student.call("listing/leave")  # A write, which would wait for any lock.
            longest = max(longest, time.monotonic() - asked)
        seconds = time.monotonic() - start
    print(f"{export} took {seconds:.2f} s, and a student waited up to {longest:.2f} s.")
    return reply.result(), seconds, longest


def placement_mails():
    return LOG.read_text().count("has placed you with a roommate. Sign in")


def play(officer):
    add_questions(officer)
    *students, bystander = [sign_up(number) for number in range(STUDENTS + 1)]
    with ThreadPoolExecutor(16) as pool:
        list(pool.map(join_and_agree, students))

    draft, seconds, longest = while_a_student_waits(bystander, officer, "placement/draft")
    assert seconds < 15 and longest < 0.25
    in_order = zip(students[::2], students[1::2])
    assert shown_pairs(draft) == [(one.name, other.name, 100) for one, other in in_order]

    # The most pairs that can stay, and then the most students who can be left to draft.
    for staying in (STUDENTS // 2 - 1, 0):
        paired = paired_ids(draft["pairs"][:staying])
        rest, seconds, longest = while_a_student_waits(
            bystander, officer, "placement/draft_the_rest", paired=paired
        )
        assert seconds < 15 and longest < 0.25
        assert rest["pairs"] == draft["pairs"][staying:]

    # A retired question's deal breakers are still tested, and everyone passes these too.
    for written in officer.call("questions/list")[1:]:
        officer.call("questions/set_retired", id=written["question"]["id"], is_retired=True)
    again, seconds, longest = while_a_student_waits(bystander, officer, "placement/draft")
    assert seconds < 15 and longest < 0.25 and again == draft

    outcome, _, _ = while_a_student_waits(
        bystander, officer, "placement/confirm", proposals=proposals(draft)
    )
    assert outcome == {"made": STUDENTS // 2, "skipped": []}
    assert len(officer.call("pairs/list")) == STUDENTS // 2
    deadline = time.monotonic() + 120
    while placement_mails() < STUDENTS and time.monotonic() < deadline:
        time.sleep(1)
    assert placement_mails() == STUDENTS


serve_on_one_core(play)
