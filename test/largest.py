#!/usr/bin/env python3
"""Fills the built server to the app's limits, and checks that its calls still work, and quickly."""
import contextlib
import http.client
import json
import math
import os
import re
import subprocess
import sys
import tempfile
import threading
import time
import uuid
from concurrent.futures import ThreadPoolExecutor

PORT = int(os.environ["PORT"])
LISTS, MEANINGS, LANGUAGES, SYNONYMS = 100, 1000, 60, 8
SOUND_LINES, SOUNDS = 40, 10
WIDE = "𝒶"  # Limits count characters, and this one takes four bytes.

# Every other save waits for a mutation. This is the server's CPU time, which a busy machine hardly
# changes.
MAX_SECONDS = 2


class Server:
    def __init__(self, folder):
        self.log = os.path.join(folder, "log")
        settings = {**os.environ, "DATA": os.path.join(folder, "data"), "SMTP": "log"}
        with open(self.log, "w") as log:
            self.process = subprocess.Popen(
                [os.environ["PROGRAM"]], env=settings, stdout=log, stderr=log
            )

    def wait_for_line(self, pattern):
        for _ in range(600):
            with open(self.log) as log:
                if found := re.search(pattern, log.read()):
                    return found
            time.sleep(0.05)
        raise AssertionError(f"the server never logged {pattern}")

    def cpu_seconds(self):
        with open(f"/proc/{self.process.pid}/stat") as stat:
            fields = stat.read().rpartition(")")[2].split()
        return (int(fields[11]) + int(fields[12])) / os.sysconf("SC_CLK_TCK")


@contextlib.contextmanager
def new_server():
    with tempfile.TemporaryDirectory() as folder:
        server = Server(folder)
        try:
            server.wait_for_line("audit: begins")
            yield server
        finally:
            server.process.terminate()
            server.process.wait()


class User:
    def __init__(self, server, name):
        self.server, self.cookie, self.thread = server, "", threading.local()
        account = {"name": name, "email": f"{name}@example.com", "password": "a-password"}
        self.call("account/join", **account, code=None)
        mail = server.wait_for_line(rf'to "{name}@example.com".*\n.*mail: +(\S+)\n')
        self.call("account/join", **account, code=mail[1])

    def call(self, export, **arguments):
        if not hasattr(self.thread, "connection"):
            self.thread.connection = http.client.HTTPConnection("127.0.0.1", PORT, timeout=60)
        headers = {
            "content-type": "application/json",
            "cookie": self.cookie,
            "idempotency-key": str(uuid.uuid4()),
            "origin": f"http://127.0.0.1:{PORT}",
        }
        self.thread.connection.request("POST", f"/_calls/{export}", json.dumps(arguments), headers)
        reply = self.thread.connection.getresponse()
        body = reply.read()
        assert reply.status == 200, f"{export} got {reply.status}: {body.decode()}"
        self.cookie = reply.getheader("set-cookie", self.cookie).split(";")[0]
        return json.loads(body)

    def quickly(self, export, **arguments):
        start = self.server.cpu_seconds()
        result = self.call(export, **arguments)
        seconds = self.server.cpu_seconds() - start
        print(f"{export} took {seconds:.2f} s")
        assert seconds <= MAX_SECONDS, f"{export} took {seconds:.2f} s"
        return result


def for_each(items, call):
    with ThreadPoolExecutor(8) as pool:
        return list(pool.map(call, items))


def longest(number, size):
    return str(number).ljust(size, WIDE)


def start_largest_list(user):
    """Returns the list's id, its meanings and its languages, all of which the user speaks."""
    list_id = user.call("lists/start", details={"title": "Largest", "introduction": ""})
    lines = "\n".join(longest(number, 60) for number in range(MEANINGS))
    user.call("meanings/add", list_id=list_id, lines=lines)
    for number in range(LANGUAGES):
        details = {"name": longest(number, 40), "place": ""}
        user.call("languages/add", list_id=list_id, details=details)
    languages = user.call("languages/all", list_id=list_id)
    for_each(languages, lambda it: user.call("invitations/accept", code=it["invitation"]))
    return list_id, user.call("meanings/all", list_id=list_id), languages


def new_word(language, meaning, number):
    return {
        "question": {
            "language_id": language["id"],
            "meaning_id": meaning["id"],
            "gloss": meaning["gloss"],
        },
        "details": {"spelling": longest(number, 80), "note": WIDE * 300},
    }


def as_judged(board):
    return [word["judged"] for word in board["words"]]


def sight_of(words):
    return {word["id"]: word.get("group") for word in words}


def check_progress(linguist, list_id, answered):
    """`answered` has a count for each language's one speaker."""
    languages = linguist.quickly("languages/all", list_id=list_id)
    expected = [{"answered": count, "asked": MEANINGS} for count in answered]
    assert [it["speakers"][0]["progress"] for it in languages] == expected
    for language, count in zip(languages[:2], answered):
        ids = {"language_id": language["id"], "speaker_id": language["speakers"][0]["id"]}
        assert len(linguist.quickly("progress/still_to_answer", **ids)) == MEANINGS - count


def a_speaker_with_the_most_words(server):
    ana = User(server, "ana")
    list_id, meanings, (language, *_) = start_largest_list(ana)
    words = [new_word(language, it, number) for it in meanings for number in range(SYNONYMS)]
    for_each(words, lambda word: ana.call("words/add", **word, is_shared=True))
    language_id = language["id"]
    check_progress(ana, list_id, [MEANINGS] + [0] * (LANGUAGES - 1))

    ana.quickly("words/withdraw_all", language_id=language_id)
    assert ana.quickly("results/overview", list_id=list_id)["words"] == 0
    answers = ana.quickly("forms/own_words", language_id=language_id)["answers"]
    assert [it["word"]["is_shared"] for it in answers] == [False] * len(words)

    # Each of these rewrites the largest notebook.
    word, own = answers[0]["word"], {"language_id": language_id}
    ana.quickly("words/share", **own, seen=word)
    ana.quickly("words/withdraw", **own, word_id=word["id"])
    ana.quickly("words/delete", **own, seen=word)
    ana.quickly("words/add", **words[0] | {"details": word["details"]}, is_shared=False)
    assert ana.quickly("forms/blanks_left", **own) == []


def a_list_with_a_word_in_nearly_every_place(server):
    lena = User(server, "lena")
    list_id, meanings, (empty, *languages) = start_largest_list(lena)

    def fill(meaning):
        for language in languages:
            word = new_word(language, meaning, 0) | {"details": {"spelling": "vai", "note": ""}}
            lena.call("words/add", **word, is_shared=True)
        board = as_judged(lena.call("boards/of_meaning", meaning_id=meaning["id"]))
        moves = [{"words": board, "placement": "new_group"}]
        lena.call("groups/place", moves=moves, sight=sight_of(board))

    for_each(meanings, fill)
    pairs = lena.quickly("results/overview", list_id=list_id)["pairs"]
    assert sum(it["score"]["related"] == MEANINGS for it in pairs) == math.comb(len(languages), 2)
    ids = {"first_id": languages[0]["id"], "second_id": languages[1]["id"]}
    assert len(lena.quickly("results/pair", list_id=list_id, **ids)["lines"]) == MEANINGS
    assert lena.quickly("results/widest_gaps", list_id=list_id)[0]["gain"] == len(languages)
    assert len(lena.quickly("forms/blanks_left", language_id=empty["id"])) == MEANINGS
    assert len(lena.quickly("side_list/all", list_id=list_id)) == MEANINGS
    check_progress(lena, list_id, [0] + [MEANINGS] * len(languages))


def write_most_matches(linguist, list_id):
    """Every sound begins as the longest spellings go on, so each has to be tried at each place."""
    lines = "\n".join(
        " ".join(WIDE * 3 + chr(0x20000 + line * SOUNDS + at) for at in range(SOUNDS))
        for line in range(SOUND_LINES)
    )
    change = {"was": {"lines": ""}, "now": {"lines": lines}}
    assert linguist.quickly("matches/update", list_id=list_id, change=change)["lines"] == lines


def a_board_with_the_most_words(server):
    lena = User(server, "lena")
    list_id, (meaning, *_), languages = start_largest_list(lena)
    write_most_matches(lena, list_id)

    # Each word is alike to just one other, which makes the most suggestions.
    words = [
        new_word(language, meaning, at // 2 * SYNONYMS + number)
        for at, language in enumerate(languages)
        for number in range(SYNONYMS)
    ]
    for_each(words, lambda word: lena.call("words/add", **word, is_shared=True))
    waiting = lena.quickly("boards/of_meaning", meaning_id=meaning["id"])
    lena.quickly("groups/place", moves=waiting["suggestions"], sight=sight_of(as_judged(waiting)))
    board = as_judged(lena.quickly("boards/of_meaning", meaning_id=meaning["id"]))
    assert len({it["group"] for it in board}) == len(words) // 2

    # This leaves the most grouped words to be checked against what she saw.
    in_place = {"words": [board[0]], "placement": {"beside": board[0]}}
    lena.quickly("groups/place", moves=[in_place], sight=sight_of(board))

    everything = {"words": board, "placement": "borrowed"}
    lena.quickly("groups/place", moves=[everything], sight=sight_of(board))
    assert lena.quickly("results/overview", list_id=list_id)["borrowed"] == len(words)


def a_list_where_every_word_waits(server):
    lena = User(server, "lena")
    list_id, meanings, languages = start_largest_list(lena)
    write_most_matches(lena, list_id)

    def fill(numbered):
        row, meaning = numbered
        for at, language in enumerate(languages):
            word = new_word(language, meaning, 0)
            word["details"] = {"spelling": longest(f"Ā'{row}-{at // 2}", 80), "note": ""}
            lena.call("words/add", **word, is_shared=True)

    for_each(enumerate(meanings), fill)
    check_progress(lena, list_id, [MEANINGS] * LANGUAGES)
    side_list = lena.quickly("side_list/all", list_id=list_id)
    assert [it["suggestions"] for it in side_list] == [LANGUAGES // 2] * MEANINGS
    board = lena.quickly("boards/of_meaning", meaning_id=meanings[0]["id"])
    lena.quickly("groups/place", moves=board["suggestions"], sight=sight_of(as_judged(board)))


def a_speaker_on_many_lists(server):
    ana = User(server, "ana")
    linguists = [User(server, f"linguist{number}") for number in range(15)]

    def invite_ana(linguist):
        for _ in range(LISTS):
            for language in linguist.call("languages/all", list_id=linguist.call("example/load")):
                ana.call("invitations/accept", code=language["invitation"])

    for_each(linguists, invite_ana)
    lists = ana.quickly("lists/mine")
    assert [len(it["own_languages"]) for it in lists] == [6] * len(linguists) * LISTS
    assert ana.quickly("lists/summary", list_id=lists[0]["id"]) == lists[0]
    assert ana.quickly("lists/former_languages") == []


if not os.path.exists("/proc/self/stat"):
    with open(os.environ["SKIP_FILE"], "w") as reason:
        reason.write("it reads the server's CPU time from /proc")
    raise SystemExit

# A full list takes 60,000 calls to fill, so those are left to slow/full_list.sh.
if "--full-list" in sys.argv:
    scenes = [a_list_with_a_word_in_nearly_every_place, a_list_where_every_word_waits]
else:
    scenes = [a_speaker_on_many_lists, a_speaker_with_the_most_words, a_board_with_the_most_words]

for scene in scenes:
    with new_server() as running:
        scene(running)
