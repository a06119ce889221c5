"""Checks that older data opens with no groups, and with the board and the line that it had.

The last release without groups saved before_groups.tar.gz. It has the tour of `water_tour` in
src/tours.tests, a merged copy of Osian, and the test's curator. The figures are what it gave.
"""
import pathlib
import sys
import tarfile
import tempfile

from server import call, signed_in


def check_as_it_was():
    assert call("board/overview")["totals"] == {"questions": 6, "answers": 2, "km": 700}
    villages = [(it["name"], *it["totals"].values()) for it in call("board/villages")]
    assert villages == [("Khuri", 2, 2, 700), ("Osian", 2, 0, 0), ("Bagru", 2, 0, 0)], villages
    line = [(it["text"], it["answers"]) for it in call("line/list")]
    assert line == [("W2?", 0), ("F?", 0), ("W3?", 0), ("G?", 0), ("W1?", 1), ("S?", 1)], line
    assert [len(members) for members in call("groups/list")] == [1] * 6


def check_places():
    waiting = call("board/questions", search="", page=1)["journeys"][:4]
    places = [(it["question"]["text"], it["place_in_line"]) for it in waiting]
    assert places == [("G?", 4), ("W3?", 3), ("F?", 2), ("W2?", 1)], places


def check_joining():
    sides = {it[0]["text"]: {"question": it[0]["id"], "members": it} for it in call("groups/list")}
    call("groups/join", seen={"first": sides["W1?"], "second": sides["W2?"]})
    assert call("board/overview")["totals"] == {"questions": 6, "answers": 2, "km": 962}


with tempfile.TemporaryDirectory() as folder:
    with tarfile.open(pathlib.Path(__file__).with_name("before_groups.tar.gz")) as saved:
        saved.extractall(folder)
    with signed_in(sys.argv[1], f"{folder}/data"):
        check_as_it_was()
        check_places()
        check_joining()
