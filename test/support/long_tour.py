"""Opens a stop in each of many villages, and checks the board as it joins their questions and merges them."""
import sys
import tempfile
import time

from server import call, signed_in

STOPS = 400
QUESTIONS_PER_STOP = 3


def visit(number):
    position = {"latitude": 25 + number % 20 / 10, "longitude": 72 + number // 20 / 10}
    place = {"name": f"Village {number}", "district": "Pali", "position": position}
    stop = call("stops/open", village=call("villages/add", place=place))
    longest_words = {"text": "पानी? " * 100, "speaker": ""}
    for offer in call("stops/detail", id=stop)["offers"]:
        call("entries/answer", stop=stop, question=offer["question"]["entry"]["id"], words=longest_words)
    for _ in range(QUESTIONS_PER_STOP):
        call("entries/ask", stop=stop, words=longest_words)


def approve_everything():
    while waiting := call("review/list", tray="waiting", search="", page=1)["submissions"]:
        for submission in waiting:
            call("review/approve", seen=submission)


def timed(export, **arguments):
    start = time.monotonic()
    result = call(export, **arguments)
    print(f"{export}: {(time.monotonic() - start) * 1000:.0f} ms")
    return result


def check_newest_places(expected):
    """The last stop's questions have these places, on every page that shows them."""
    newest = call("board/overview")["unanswered"]
    for listed in [
        newest,
        timed("board/questions", search="", page=1)["journeys"][:3],
        timed("board/village", id=STOPS)["asked"][::-1][:3],
        [timed("board/question", id=it["id"])["journey"] for it in newest],
    ]:
        assert [it["place_in_line"] for it in listed] == expected


def check_board():
    totals = timed("board/overview")["totals"]
    assert totals["questions"] == STOPS * QUESTIONS_PER_STOP, totals
    assert totals["answers"] == (STOPS - 1) * 3, totals
    assert len(timed("board/villages")) == STOPS
    assert timed("board/questions", search="nowhere", page=1)["journeys"] == []
    assert timed("board/questions", search="É" * 600, page=1)["journeys"] == []

    # The first village's questions were all answered by the second, a tenth of a degree north.
    assert timed("board/village", id=1)["totals"] == {"questions": 3, "answers": 3, "km": 33}
    check_newest_places([3, 2, 1])


def join_everything():
    """Joins the groups in pairs, until there's one."""
    while len(groups := call("groups/list")) > 1:
        sides = [{"question": members[0]["id"], "members": members} for members in groups]
        send = timed if len(sides) == 2 else call
        for first, second in zip(sides[::2], sides[1::2]):
            send("groups/join", seen={"first": first, "second": second})


def check_joined_board():
    """Every answer now reaches every question from an earlier stop, but still counts once."""
    answers = (STOPS - 1) * 3
    totals = timed("board/overview")["totals"]
    assert (totals["questions"], totals["answers"]) == (STOPS * QUESTIONS_PER_STOP, answers), totals
    lines = [it["totals"] for it in timed("board/villages")]
    assert [it["answers"] for it in lines] == list(range(answers, -1, -3))
    assert sum(it["km"] for it in lines) == totals["km"]
    assert timed("board/village", id=1)["totals"] == lines[0]

    first = timed("board/question", id=1)
    assert (len(first["journey"]["halts"]), len(first["joined"])) == (STOPS - 1, totals["questions"] - 1)
    assert timed("board/questions", search="", page=60)["journeys"][-1]["village_count"] == STOPS - 1
    assert timed("board/questions", search="nowhere", page=1)["journeys"] == []
    check_newest_places([1, 1, 1])

    assert timed("line/list")[-1]["answers"] == answers
    assert timed("stops/preview", village=1)["question_count"] == 0
    assert len(timed("stops/detail", id=STOPS)["offers"][0]["also_reaches"]) == STOPS - 2


def separate_everything():
    """Separating a group's first question is the most work, so it goes first."""
    first, _, *others = [it["id"] for it in timed("groups/list")[0]]
    timed("groups/separate", question=first)
    for question in others:
        call("groups/separate", question=question)
    assert len(call("groups/list")) == STOPS * QUESTIONS_PER_STOP


def merge_all_but_first():
    """Each village goes into the one before it, and takes all of its copies along."""
    for kept in range(STOPS - 1, 1, -1):
        listed = call("villages/list")
        send = timed if kept == 2 else call
        send("villages/merge", seen={"merged": listed[kept], "kept": listed[kept - 1]})


def check_merged_board():
    assert [len(it["copies"]) for it in timed("villages/list")] == [0, STOPS - 2]

    # Only the answers to the first village's questions aren't set aside.
    totals = timed("board/overview")["totals"]
    assert totals == {"questions": STOPS * QUESTIONS_PER_STOP, "answers": 3, "km": 33}, totals
    assert timed("board/village", id=STOPS)["village"]["id"] == 2
    check_newest_places([1197, 1196, 1195])
    assert timed("stops/preview", village=2)["question_count"] == 0
    assert timed("stops/open", village=2) == STOPS
    assert [it.get("answered_at") for it in timed("stops/detail", id=STOPS)["offers"]] == [None] * 3
    assert sum(it["answers"] for it in timed("stops/list")) == 3
    assert sum(it["answers"] for it in timed("line/list")) == 3


with tempfile.TemporaryDirectory() as folder, signed_in(sys.argv[1], f"{folder}/data"):
    for number in range(STOPS):
        visit(number)
        approve_everything()
    check_board()
    join_everything()
    check_joined_board()
    separate_everything()
    check_board()
    merge_all_but_first()
    check_merged_board()
