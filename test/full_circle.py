#!/usr/bin/env python3
"""Plays the largest round through the built server: twelve players, five lines and the longest texts.

The guessers all act at once, and the server is killed and started again halfway through. They then
challenge every line. Each guess and the answer are looked up as words that have come up before.
"""
import json
import os
import subprocess
import time
import urllib.request
import uuid
from concurrent.futures import ThreadPoolExecutor

URL = os.environ["URL"]


def start_server():
    server = subprocess.Popen([os.environ["PROGRAM"]], stderr=subprocess.DEVNULL)
    for _ in range(300):
        try:
            urllib.request.urlopen(f"{URL}/healthz")
            return server
        except OSError:
            time.sleep(0.1)
    server.kill()
    raise SystemExit("the server didn't start")


class Player:
    def __init__(self, name):
        self.browser = urllib.request.build_opener(urllib.request.HTTPCookieProcessor())
        self.call("account/join", name=name, email=f"{name}@example.com", password="wetter-as-it-dries")

    def call(self, export, **arguments):
        headers = {"Content-Type": "application/json", "Idempotency-Key": str(uuid.uuid4()), "Origin": URL}
        request = urllib.request.Request(f"{URL}/_calls/{export}", json.dumps(arguments).encode(), headers)
        return json.loads(self.browser.open(request, timeout=30).read() or "null")


def all_at_once(players, act):
    with ThreadPoolExecutor(len(players)) as pool:
        list(pool.map(act, players))


def guess_text(line, index):
    return f"{line} {index} ".ljust(60, "🧽")


def check_notes(circle, guessers, answer_note):
    def check(player):
        index = guessers.index(player)
        for line in range(1, 6):
            note = player.call("repeats/find", circle_id=circle, text=guess_text(line, index))
            assert note == {"guess": [f"player{index + 1}", 1]}, note
        assert player.call("repeats/find", circle_id=circle, text="E" * 60) == answer_note
        assert player.call("repeats/find", circle_id=circle, text="1" * 500_000) is None

    all_at_once(guessers, check)


def play_line(circle, guessers, line):
    def guess(player):
        turn = player.call("board/latest", circle_id=circle)["turn"]
        player.call("rounds/guess", turn=turn, text=guess_text(line, guessers.index(player)))

    def vote(player):
        board = player.call("board/latest", circle_id=circle)
        votes = [{"row": row["index"], "fits_through": line} for row in board["rows"] if not row["is_mine"]]
        player.call("rounds/vote", turn=board["turn"], votes=votes)

    all_at_once(guessers, guess)
    all_at_once(guessers, vote)


def challenge_every_line(circle, riddler, guessers):
    for line in range(1, 6):
        guessers[0].call("challenges/make", circle_id=circle, number=1, target={"line": line}, reason="🧽" * 140)
    ids = [hearing["id"] for hearing in riddler.call("hearings/open", circle_id=circle)]
    for challenge in ids:
        riddler.call("challenges/reply", id=challenge, text="🧽" * 140)

    # With the challenger, six of the eleven agree about the first line, and five about the others.
    def vote(player):
        for challenge in ids:
            agrees = guessers.index(player) < (6 if challenge == ids[0] else 5)
            player.call("challenges/vote", id=challenge, agrees=agrees)

    all_at_once(guessers[1:], vote)


def main():
    server = start_server()
    try:
        riddler, *guessers = [Player(f"player{number}") for number in range(12)]
        circle = riddler.call("circles/create", name="A full circle")
        invitation = riddler.call("circles/details", circle_id=circle)["invitation"]
        all_at_once(guessers, lambda player: player.call("membership/join", invitation=invitation))
        riddle = {"answer": "é" * 60, "first_line": "é" * 140, "pace": "live"}
        riddler.call("rounds/start", circle_id=circle, riddle=riddle)

        for line in range(1, 6):
            play_line(circle, guessers, line)
            if line == 3:
                server.kill()
                server.wait()
                server = start_server()
            turn = riddler.call("board/latest", circle_id=circle)["turn"]
            if line < 5:
                riddler.call("rounds/add_line", turn=turn, line="é" * 140)
            else:
                check_notes(circle, guessers, None)
                riddler.call("rounds/reveal_answer", turn=turn)
                check_notes(circle, guessers, {"answer": 1})

        # Each guesser made five guesses, and each of those fitted all five lines.
        standings = riddler.call("scores/scoreboard", circle_id=circle)["standings"]
        assert [standing["points"] for standing in standings] == [25] * 11 + [0], standings

        challenge_every_line(circle, riddler, guessers)
        standings = riddler.call("scores/scoreboard", circle_id=circle)["standings"]
        assert [standing["points"] for standing in standings] == [25] * 10 + [21, -3], standings
    finally:
        server.kill()
        server.wait()


if __name__ == "__main__":
    main()
