"""Opens a stop in each of many villages, and checks the public totals before and after merging them."""
import http.cookiejar
import json
import os
import socket
import subprocess
import sys
import tempfile
import time
import urllib.request

STOPS = 400
QUESTIONS_PER_STOP = 3

PORT = int(os.environ["PORT"])
ORIGIN = f"http://127.0.0.1:{PORT}"
browser = urllib.request.build_opener(
    urllib.request.ProxyHandler({}), urllib.request.HTTPCookieProcessor(http.cookiejar.CookieJar())
)


def call(export, **arguments):
    headers = {"content-type": "application/json", "origin": ORIGIN}
    request = urllib.request.Request(f"{ORIGIN}/_calls/{export}", json.dumps(arguments).encode(), headers)
    with browser.open(request, timeout=30) as reply:
        return json.loads(reply.read() or "null")


def wait_for_server():
    for _ in range(300):
        try:
            return socket.create_connection(("127.0.0.1", PORT)).close()
        except ConnectionRefusedError:
            time.sleep(0.1)
    sys.exit("The server didn't start.")


def visit(number):
    position = {"latitude": 25 + number % 20 / 10, "longitude": 72 + number // 20 / 10}
    place = {"name": f"Village {number}", "district": "Pali", "position": position}
    stop = call("stops/open", village=call("villages/add", place=place))
    longest_words = {"text": "पानी? " * 100, "speaker": ""}
    for offer in call("stops/detail", id=stop)["offers"]:
        call("entries/answer", stop=stop, question=offer["question"]["entry"]["id"], words=longest_words)
    for _ in range(QUESTIONS_PER_STOP):
        call("entries/ask", stop=stop, words=longest_words)


def approve_everything():
    while waiting := call("review/list", tray="waiting", search="", page=1)["submissions"]:
        for submission in waiting:
            call("review/approve", seen=submission)


def timed(export, **arguments):
    start = time.monotonic()
    result = call(export, **arguments)
    print(f"{export}: {(time.monotonic() - start) * 1000:.0f} ms")
    return result


def check_board():
    totals = timed("board/overview")["totals"]
    assert totals["questions"] == STOPS * QUESTIONS_PER_STOP, totals
    assert totals["answers"] == (STOPS - 1) * 3, totals
    assert len(timed("board/villages")) == STOPS
    assert timed("board/questions", search="nowhere", page=1)["journeys"] == []
    assert timed("board/questions", search="É" * 600, page=1)["journeys"] == []

    # The first village's questions were all answered by the second, a tenth of a degree north.
    assert timed("board/village", id=1)["totals"] == {"questions": 3, "answers": 3, "km": 33}


def merge_all_but_first():
    """Each village goes into the one before it, and takes all of its copies along."""
    for kept in range(STOPS - 1, 1, -1):
        listed = call("villages/list")
        send = timed if kept == 2 else call
        send("villages/merge", seen={"merged": listed[kept], "kept": listed[kept - 1]})


def check_merged_board():
    assert [len(it["copies"]) for it in timed("villages/list")] == [0, STOPS - 2]

    # Only the answers to the first village's questions aren't set aside.
    totals = timed("board/overview")["totals"]
    assert totals == {"questions": STOPS * QUESTIONS_PER_STOP, "answers": 3, "km": 33}, totals
    assert timed("board/village", id=STOPS)["village"]["id"] == 2
    assert timed("stops/preview", village=2)["question_count"] == 0
    assert timed("stops/open", village=2) == STOPS
    assert sum(it["answers"] for it in timed("stops/list")) == 3
    assert sum(it["answers"] for it in timed("line/list")) == 3


with tempfile.TemporaryDirectory() as folder:
    login = {"email": "curator@example.com", "password": "a-long-test-password"}
    settings = {
        "DATA": f"{folder}/data",
        "ADMIN_EMAIL": login["email"],
        "ADMIN_PASSWORD": login["password"],
    }
    server = subprocess.Popen([sys.argv[1]], env=os.environ | settings, stderr=subprocess.DEVNULL)
    try:
        wait_for_server()
        call("account/sign_in", **login)
        for number in range(STOPS):
            visit(number)
            approve_everything()
        check_board()
        merge_all_but_first()
        check_merged_board()
    finally:
        server.terminate()
        server.wait()
