#!/usr/bin/env python3
"""Takes 300 students through the built server, has dozens accept at once, and places the rest."""
import http.client
import itertools
import json
import os
import random
import re
import subprocess
import time
import timeit
import uuid
from concurrent.futures import ThreadPoolExecutor
from pathlib import Path

STUDENTS = 300
PASSWORD = "a long test password"
POINTS = {"a_little": 1, "a_lot": 3, "deal_breaker": 5}
LONG_TEXT, LONG_BLANK = "É" * 300_000, " " * 1_800_000  # As JSON, each nearly fills a request.
LOG = Path("server.log")


class Refused(Exception):
    pass


class Client:
    cookie = ""
    address = "127.0.0.1"

    def call(self, export, **arguments):
        headers = {
            "content-type": "application/json",
            "origin": os.environ["URL"],
            "cookie": self.cookie,
            "idempotency-key": str(uuid.uuid4()),
        }
        connection = http.client.HTTPConnection(
            "127.0.0.1", int(os.environ["PORT"]), timeout=60, source_address=(self.address, 0)
        )
        connection.request("POST", f"/_calls/{export}", json.dumps(arguments), headers)
        reply = connection.getresponse()
        body = reply.read()
        connection.close()
        if reply.status == 400:
            raise Refused(body)
        assert reply.status < 300, (export, reply.status, body)
        if cookies := reply.headers.get_all("set-cookie"):
            self.cookie = "; ".join(cookie.split(";")[0] for cookie in cookies)
        return json.loads(body or "null")


def wait_for_log(pattern, after=0):
    for _ in range(6000):
        if found := re.search(pattern, LOG.read_bytes()[after:].decode(), re.DOTALL):
            return found
        time.sleep(0.01)
    raise TimeoutError(pattern)


def sign_up(number):
    student, email = Client(), f"s{number}@example.com"
    student.name, student.answers = f"Student {number}", []
    student.address = f"127.0.0.{1 + number // 500}"  # One address gets 600 sign-ups an hour.
    logged = LOG.stat().st_size
    details = dict(name=student.name, email=email, password=PASSWORD)
    student.call("account/join", **details)
    code = wait_for_log(rf'to "{email}".*?mail: +"?(\w+-\w+-\w+)"?\n', after=logged)[1]
    student.call("account/join", **details, code=code)
    return student


def join_list(student):
    chance = random.Random(student.name)
    for asked in student.call("answers/mine"):
        ids = [choice["id"] for choice in asked["question"]["wording"]["choices"]]
        answer = {
            "own": chance.choice(ids),
            "could_live_with": chance.sample(ids, 2),
            "importance": chance.choices(list(POINTS), [6, 5, 1])[0],
        }
        student.call("answers/save", seen=asked["question"], change={"was": None, "now": answer})
        student.answers.append(answer)
    student.call("listing/join", intro="x" * 280)


def satisfaction(judge, other):
    earned = 0
    for wish, given in zip(judge.answers, other.answers):
        if given["own"] in wish["could_live_with"]:
            earned += POINTS[wish["importance"]]
        elif wish["importance"] == "deal_breaker":
            return None
    return earned * 100 // sum(POINTS[wish["importance"]] for wish in judge.answers)


def check_list(student, listed):
    sides = {it.name: (satisfaction(student, it), satisfaction(it, student)) for it in listed}
    del sides[student.name]
    expected = {name: min(both) for name, both in sides.items() if None not in both}
    shown = student.call("matches/list", search="", limit=STUDENTS)["best"]
    assert {match["name"]: match["scores"]["pair"] for match in shown} == expected
    assert [match["scores"]["pair"] for match in shown] == sorted(expected.values(), reverse=True)


def seconds_for(student, export, arguments):
    """Takes the best of three tries, since the machine may be busy."""
    return min(timeit.repeat(lambda: student.call(export, **arguments), number=1, repeat=3))


def check_long_text(listed, newcomer):
    """A long text should cost about the same with many matches as it does with none."""
    popular = max(listed, key=lambda it: it.call("matches/list", search="", limit=0)["found"])
    for export, arguments in [
        ("matches/one", dict(id=LONG_TEXT)),
        ("matches/habits", dict(id=LONG_TEXT)),
        ("matches/list", dict(search=LONG_TEXT, limit=1)),
        ("matches/list", dict(search=LONG_BLANK, limit=1)),
    ]:
        many, none = (seconds_for(it, export, arguments) for it in (popular, newcomer))
        assert many < 5 * none + 0.1, f"{export} took {many:.2f} s, or {none:.2f} s with no matches"


def ask_the_best(student):
    for match in student.call("matches/list", search="", limit=3)["best"]:
        try:
            student.call("requests/send", seen=match, note="")
        except Refused as refusal:
            assert "already asked you" in str(refusal), refusal


def check_daily_limit(students):
    """Asking every match at once, on every core, still reaches only ten."""
    eager = max(students, key=lambda it: it.call("matches/list", search="", limit=0)["found"])

    def ask(match):
        try:
            eager.call("requests/send", seen=match, note="")
        except Refused as refusal:
            assert re.search("already asked|Try again in 2[34] hours", str(refusal)), refusal

    with ThreadPoolExecutor(24) as pool:
        list(pool.map(ask, eager.call("matches/list", search="", limit=STUDENTS)["best"]))
    assert sum(not request["is_incoming"] for request in eager.call("requests/mine")) == 10


def accept(student, request):
    try:
        student.call("pairing/accept", seen=request)
        return True
    except Refused as refusal:
        assert re.search("already have a roommate|request is closed", str(refusal)), refusal
        return False


def check_pairings(students, accepted):
    standings = {student.name: student.call("listing/progress")["standing"] for student in students}
    roommates = {name: it["paired"]["name"] for name, it in standings.items() if "paired" in it}
    assert len(roommates) == 2 * accepted > 0
    assert all(roommates[roommate] == name for name, roommate in roommates.items())
    left = [student for student in students if student.name not in roommates]
    for student in left:
        check_list(student, left)
    return left


def retire_the_first(officer, students, count):
    for asked in students[0].call("answers/mine")[:count]:
        officer.call("questions/set_retired", id=asked["question"]["id"], is_retired=True)
    for student in students:
        student.retired, student.answers = student.answers[:count], student.answers[count:]


def fails_retired(judge, other):
    return any(
        wish["importance"] == "deal_breaker" and given["own"] not in wish["could_live_with"]
        for wish, given in zip(judge.retired, other.retired)
    )


def slow_draft(students):
    """Counts everyone's possible partners again for each pair. `students` are in account order."""
    scores = {student: {} for student in students}
    for one, other in itertools.permutations(students, 2):
        if fails_retired(one, other) or fails_retired(other, one):
            continue
        sides = satisfaction(one, other), satisfaction(other, one)
        if None not in sides and min(sides) >= max(one.lowest, other.lowest):
            scores[one][other] = min(sides)
    pairs = []
    while hardest := min(filter(scores.get, scores), key=lambda it: len(scores[it]), default=None):
        partner = max(scores[hardest], key=scores[hardest].get)
        pairs.append((hardest, partner, scores[hardest][partner]))
        del scores[hardest], scores[partner]
        for partners in scores.values():
            partners.pop(hardest, None)
            partners.pop(partner, None)
    return pairs


def take_back(student):
    try:
        student.call("listing/take_back_agreement")
        return True
    except Refused as refusal:
        assert "no longer on the list" in str(refusal), refusal
        return False


def check_placement(officer, left):
    """One of each pair takes their agreement back while the draft is confirmed twice."""
    retire_the_first(officer, left, 4)
    for student in left:
        check_list(student, left)
        student.lowest = random.Random(student.name).choice([0, 50, 70])
        student.call("listing/agree", change={"was": None, "now": student.lowest})
    draft, expected = officer.call("placement/draft"), slow_draft(left)
    assert len(expected) > 1
    assert shown_pairs(draft) == [(one.name, other.name, score) for one, other, score in expected]
    check_the_rest(officer, left, draft)

    with ThreadPoolExecutor(8) as pool:
        taken_back, outcomes = [], []
        for at, (one, _, _) in enumerate(expected):
            if at == len(expected) // 2:
                confirm = lambda: officer.call("placement/confirm", proposals=proposals(draft))
                outcomes = [pool.submit(confirm), pool.submit(confirm)]
            taken_back.append(pool.submit(take_back, one))
    assert sum(it.result()["made"] for it in outcomes) == sum(not it.result() for it in taken_back)
    for (one, other, _), is_saved in zip(expected, taken_back):
        roommate = one.call("listing/progress")["standing"].get("paired", {}).get("name")
        assert roommate == (None if is_saved.result() else other.name)


def check_the_rest(officer, students, draft):
    """Every second pair stays, and everyone else is drafted around them."""
    staying = {"pairs": draft["pairs"][::2]}
    names = {name for pair in shown_pairs(staying) for name in pair[:2]}
    expected = slow_draft([it for it in students if it.name not in names])
    rest = officer.call("placement/draft_the_rest", paired=paired_ids(staying["pairs"]))
    assert shown_pairs(rest) == [(one.name, other.name, score) for one, other, score in expected]
    assert len(names) + 2 * len(expected) + len(rest["left_out"]) == len(students)


def paired_ids(pairs):
    return [pair[side]["id"] for pair in pairs for side in ("first", "second")]


def shown_pairs(draft):
    return [(it["first"]["name"], it["second"]["name"], it["score"]) for it in draft["pairs"]]


def proposals(draft):
    return [
        dict(first_id=pair["first"]["id"], second_id=pair["second"]["id"], score=pair["score"])
        for pair in draft["pairs"]
    ]


def check_mail(news, expected):
    """None of this news is out of date, so none of it may be dropped."""
    deadline = time.monotonic() + 60
    while (sent := LOG.read_text().count(f"{news}. Sign in")) < expected:
        assert time.monotonic() < deadline, (news, sent, expected)
        time.sleep(0.1)
    assert sent == expected


def play(officer):
    students = [sign_up(number) for number in range(STUDENTS)]
    with ThreadPoolExecutor(8) as pool:
        list(pool.map(join_list, students))
    for student in students:
        check_list(student, students)
        ask_the_best(student)
    check_daily_limit(students)
    check_long_text(students, sign_up(STUDENTS))

    waiting = [
        (student, request)
        for student in students
        for request in student.call("requests/mine")
        if request["is_incoming"]
    ]
    with ThreadPoolExecutor(24) as pool:
        accepted = sum(pool.map(lambda it: accept(*it), waiting))
    check_placement(officer, check_pairings(students, accepted))
    check_mail("request was accepted", accepted)
    check_mail("has placed you with a roommate", 2 * (len(officer.call("pairs/list")) - accepted))


def serve(scene, **settings):
    settings |= {"ADMIN_EMAIL": "admin@example.com", "ADMIN_PASSWORD": PASSWORD, "SMTP": "log"}
    with LOG.open("w") as log:
        server = subprocess.Popen(
            [os.environ["PROGRAM"]], env=os.environ | settings, stdout=log, stderr=log
        )
    try:
        wait_for_log(r"ready \d+")
        officer = Client()
        officer.call("account/sign_in", email="admin@example.com", password=PASSWORD)
        officer.call("questions/add_suggested")
        scene(officer)
    finally:
        server.terminate()
        server.wait()


if __name__ == "__main__":
    serve(play)
