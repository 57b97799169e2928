#!/usr/bin/env python3
"""Runs the built server on real sockets: a lesson, a restart, an upgrade and the largest sizes."""
import os
import socket
import subprocess
import tarfile
import time
from concurrent.futures import ThreadPoolExecutor
from pathlib import Path

PORT = int(os.environ["PORT"])
TOKEN = "0123456789abcdef0123"
LONG_NAMES = [f"{i:064}" for i in range(500)]
LESSON = Path(__file__).resolve().parent.parent / "lessons" / "english.txt"

# Data folders that earlier builds left, after they were given the sample lesson. before-questions is
# from the last build without questions. These are from the last in which U+02BC was a letter:
#   before-apostrophes  DEFINE m\u02bca = open, and LABEL es time = \u200b
#   wordless-call       DEFINE \u02bc = open, and LABEL es \u02bc = coma
#   matching-calls      DEFINE m\u02bca = open, and DEFINE m'a = no open
# And this is from the first in which it wasn't:
#   open-question       SAVE kickoff, ASK kickoff, and Ana's SHOUT 30 time
OLD_FOLDERS = Path(__file__).resolve().parent / "folders"


class Client:
    def __init__(self, name, language):
        self.socket = socket.create_connection(("127.0.0.1", PORT), timeout=60)
        self.lines = self.socket.makefile(encoding="utf-8")
        self.latest = {}  # The last line of each kind, without its first word.
        assert self.ask(f"JOIN {name} {language}") == "OK"
        self.read_until("FITS", "QUESTION")

    def read_until(self, *kinds):
        for line in self.lines:
            kind, _, self.latest[kind] = line.rstrip("\n").partition(" ")
            if kind in kinds:
                return line.rstrip("\n")
        raise AssertionError("the server closed the connection")

    def ask(self, request):
        self.socket.sendall(f"{request}\n".encode())
        return self.read_until("OK", "ERR")

    def change(self, request):
        assert self.ask(request) == "OK", request
        self.read_until("FITS")

    def collect(self, kind, end):
        """Returns the lines of one kind, without their first word, up to a line of another."""
        found = []
        while self.read_until(kind, end).split()[0] == kind:
            found.append(self.latest[kind])
        return found

    def list(self, request, kind):
        self.socket.sendall(f"{request}\n".encode())
        return self.collect(kind, "OK")

    def leave(self):
        self.lines.close()
        self.socket.close()

    def board(self):
        return int(self.latest["BOARD"].split()[0])

    def catch_up_to(self, board):
        while self.board() < board:
            self.read_until("FITS")


def sign_in_tutor():
    tutor = Client("Tess", "en")
    assert tutor.ask(f"TUTOR {TOKEN}") == "OK"
    return tutor


def start_server(data):
    command = [os.environ["PROGRAM"], "--listen", f"127.0.0.1:{PORT}"]
    settings = dict(os.environ, TUTORS=f"tess:{TOKEN}", DATA=data)
    return subprocess.Popen(command, env=settings, stdout=subprocess.PIPE)


def with_server(data, scene):
    server = start_server(data)
    try:
        assert server.stdout.readline().startswith(b"listening")
        started = time.monotonic()
        scene()
        print(f"{scene.__name__}: {time.monotonic() - started:.1f} s")
        server.terminate()
        assert server.wait(20) == 0
    finally:
        server.kill()


def teach_the_lesson():
    tutor = sign_in_tutor()
    for line in LESSON.read_text(encoding="utf-8").splitlines():
        tutor.change(line)


def practice_after_a_restart():
    ana = Client("Ana", "es")
    ana.change("MOVE ball -20 5 h11 -20 5 a7 -20 8 a9 0 14 h7 25 5")
    assert ana.latest["FITS"] == "¡atrás! | ¡te llegan! | ¡a tu derecha! | ¡cambia de banda!"
    for call in ["go back", "man on", "on your right", "switch it"]:
        assert ana.ask(f"SHOUT {ana.board()} {call}") == "OK right"
    for call in ["time", "on your left", "offside"]:
        assert ana.ask(f"SHOUT {ana.board()} {call}") == "OK wrong"


def open_an_old_folder():
    ana = Client("Ana", "es")
    assert ana.board() == 29 and "h9=carrier" in ana.latest["MARKS"]
    assert ana.latest["FITS"] == "¡a tu izquierda! | ¡solo!"
    tutor = sign_in_tutor()
    assert tutor.list("DRILLS", "DRILL") == [] and tutor.list("SCORES", "SCORE") == []
    assert tutor.ask("SAVE kickoff") == "OK" and tutor.ask("ASK kickoff") == "OK"


def keep_an_old_apostrophe_and_a_blank_label():
    ana = Client("Ana", "es")
    assert ana.board() == 31 and ana.latest["FITS"] == "m\u02bca | ¡a tu izquierda! | \u200b"
    assert len(ana.list("CALLS", "CALL")) == 8
    assert ana.ask("SHOUT 31 m'a") == "OK right"


def use_a_call_that_is_only_an_apostrophe():
    ana = Client("Ana", "es")
    assert ana.latest["FITS"] == "coma | ¡a tu izquierda! | ¡solo!"
    for apostrophe in "\u02bc'":
        assert ana.ask(f"SHOUT 31 {apostrophe}") == "OK right"
    tutor = sign_in_tutor()
    assert tutor.ask("DROP") == "ERR bad_arguments"
    assert tutor.ask("DEFINE \u02bc = offside") == "ERR bad_arguments"
    assert tutor.ask("HELLO ?!") == "ERR unknown_command"
    tutor.change("DROP \u02bc")
    assert ana.ask("SHOUT 31 \u02bc") == "ERR bad_arguments"


def reveal_an_old_answer():
    ana = Client("Ana", "es")
    assert ana.latest["QUESTION"] == "30 1"
    assert ana.ask("SHOUT 30 man on") == "ERR already_answered"
    assert sign_in_tutor().ask("REVEAL") == "OK"
    assert ana.read_until("VERDICT") == "VERDICT 30 Ana right time | ¡solo!"
    assert ana.read_until("BECAUSE") == "BECAUSE h9=carrier a9=distant"


def refuse_calls_that_now_match(data):
    saved = {file: file.read_bytes() for file in Path(data).iterdir()}
    server = start_server(data)
    try:
        assert server.wait(20) != 0 and server.stdout.read() == b""
    finally:
        server.kill()
    assert {file: file.read_bytes() for file in saved} == saved


def fill_the_calls():
    """200 calls with the most conditions, and the most labels on one, all as long as can be."""
    tutor = sign_in_tutor()
    conditions = " and ".join(["no offside", "open behind"] * 4)
    for i in range(200):
        tutor.change(f"DEFINE {i:0120} = {conditions}")
    for i in range(100):
        tutor.change(f"LABEL {i:035} {0:0120} = {i:1>120}")
    assert tutor.ask("DEFINE another = open") == "ERR too_many"
    assert tutor.latest["FITS"].count("|") == 199


def use_the_longest_call_at_full_width():
    """It gets the most labels, with the longest tags, and the learner has none of those tags."""
    tutor = sign_in_tutor()
    phrase = "０" * 119 + "１"
    for i in reversed(range(100)):
        tutor.change(f"LABEL x-{i:033} {phrase} = {i:2>120}")
    learner = Client("Ana", "x-" * 17 + "x")
    assert learner.ask(f"SHOUT {learner.board()} {phrase}") == "OK right"
    assert learner.read_until("VERDICT").endswith(f" {1:0120} | {0:2>120}")


def paste_the_longest_call_and_label():
    """They have direction marks throughout, and the call is found with full-width spaces."""
    tutor = sign_in_tutor()
    phrase, label = "a " * 59 + "aa", "👈" * 30
    wide = "\u200f".join(phrase.replace("a", "ａ").replace(" ", "\u3000"))
    tutor.change("\ufeffDEFINE " + "\u200e".join(phrase) + " = open")
    tutor.change(f"LABEL en {wide} = \u202b{label}\u202c")
    assert tutor.ask(f"SHOUT {tutor.board()} {wide}") == "OK right"
    assert tutor.read_until("VERDICT").endswith(f" {phrase} | {label}")
    assert tutor.ask(f"DROP {wide}ａ") == "ERR bad_arguments"
    tutor.change(f"DROP {wide}")


def drag_and_shout_in_a_crowd():
    """100 learners each drag and shout at once, with all 200 calls fitting."""
    learners = [Client(f"p{i}", f"{i:035}") for i in range(100)]
    first = learners[0].board()

    def practice(learner):
        learner.change(f"MOVE a1 {learners.index(learner) / 10} 50")
        assert learner.ask(f"SHOUT {first} {0:0120}") == "OK right"
        learner.catch_up_to(first + len(learners))
        return learner.latest["BOARD"]

    with ThreadPoolExecutor(len(learners)) as pool:
        assert len(set(pool.map(practice, learners))) == 1


def explain_to_a_crowd():
    """100 learners each ask at once about a board that all 200 calls fit."""
    learners = [Client(f"p{i}", "x-" * 17 + "x") for i in range(100)]
    board = learners[0].board()
    with ThreadPoolExecutor(len(learners)) as pool:
        told = list(pool.map(lambda learner: learner.list(f"EXPLAIN {board}", "WHY"), learners))

    calls = [call.split() for call in learners[0].list("CALLS", "CALL")]
    assert len(calls) == 200 and learners[0].ask(f"SHOUT {board} {1:0120}") == "OK right"
    learners[0].read_until("BECAUSE")
    roles = learners[0].latest["BECAUSE"]  # The calls all have the same conditions.
    for lines in told:
        assert lines == [f"{call[0]} | {call[-1]} | {roles}" for call in calls]


def fill_the_drills_and_answers():
    """200 drills and 500 answers, with the longest names, to a question that 200 calls fit."""
    tutor = sign_in_tutor()
    for name in LONG_NAMES[:200]:
        assert tutor.ask(f"SAVE {name}") == "OK"
    assert tutor.ask("SAVE another") == "ERR too_many"
    assert tutor.list("DRILLS", "DRILL") == LONG_NAMES[:200]
    assert tutor.ask(f"ASK {LONG_NAMES[199]} mirrored") == "OK"
    for name in LONG_NAMES[::-1] + ["another"]:
        learner = Client(name, "en")
        reply = learner.ask(f"SHOUT {learner.board()} {1:0120}")
        assert reply == ("ERR too_many" if name == "another" else "OK noted")
        learner.leave()


def reveal_to_a_crowd():
    """100 learners each get all 500 verdicts, with another variety's label."""
    learners = [Client(f"p{i}", "x-" * 17 + "x") for i in range(100)]
    tutor = sign_in_tutor()
    assert tutor.latest["QUESTION"] == f"{tutor.board()} 500"
    verdicts = [f"{tutor.board()} {name} right {1:0120} | {0:2>120}" for name in LONG_NAMES[::-1]]
    assert tutor.ask("REVEAL") == "OK"
    for learner in learners:
        assert learner.collect("VERDICT", "FITS") == verdicts
    assert tutor.list("SCORES", "SCORE") == [f"{name} 1 1" for name in LONG_NAMES]
    assert tutor.ask("CLEAR") == "OK" and tutor.list("SCORES", "SCORE") == []


for path in OLD_FOLDERS.glob("*.tar.xz"):
    with tarfile.open(path) as archive:
        archive.extractall(path.name.removesuffix(".tar.xz"))

with_server("lesson", teach_the_lesson)
with_server("lesson", practice_after_a_restart)
with_server("lesson", paste_the_longest_call_and_label)
with_server("before-questions", open_an_old_folder)
with_server("before-apostrophes", keep_an_old_apostrophe_and_a_blank_label)
with_server("wordless-call", use_a_call_that_is_only_an_apostrophe)
with_server("open-question", reveal_an_old_answer)
refuse_calls_that_now_match("matching-calls")
with_server("full", fill_the_calls)
with_server("full", use_the_longest_call_at_full_width)
with_server("full", drag_and_shout_in_a_crowd)
with_server("full", explain_to_a_crowd)
with_server("full", fill_the_drills_and_answers)
with_server("full", reveal_to_a_crowd)
