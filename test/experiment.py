#!/usr/bin/env python3
"""Runs an experiment on the built relay: many pairs at once, the largest sizes, and a kill."""
from concurrent.futures import ThreadPoolExecutor

from relay import Caller, ask_lab, join_round, pair_up, researcher, running

PAIRS = 200
BOOKINGS = 50
STEPS = {"north": (0, -1), "east": (1, 0), "south": (0, 1), "west": (-1, 0)}


def find_route(town):
    queue = [(square, []) for square in town if town[square] in "^>v<"]
    unseen = {square for square in town if town[square] in ".*"}
    for (x, y), route in queue:
        if town[x, y] == "*":
            return route
        for word, (across, down) in STEPS.items():
            square = (x + across, y + down)
            if square in unseen:
                unseen.remove(square)
                queue.append((square, route + [word]))
    raise AssertionError("the map has no route")


def walk(pair):
    """The guide says the route in compass words, and the walker does just as they hear."""
    guide, walker, town = pair
    assert guide.ask("SAY " + " ".join(find_route(town))) == "OK"
    for word in walker.read().removeprefix("HEARD ").split():
        assert walker.ask(f"GO {word}").startswith(("AT ", "BLOCKED"))
    has_arrived = walker.ask("QUIT") == "END arrived"
    assert guide.read() == ("END arrived" if has_arrived else "END walker_left")


def check_many_pairs():
    pairs = [pair_up() for _ in range(PAIRS)]
    with ThreadPoolExecutor(PAIRS) as pool:
        list(pool.map(walk, pairs))

    counts = [int(row["pairs"]) for row in ask_lab("REPORT")]
    assert sum(counts) == PAIRS and max(counts) - min(counts) == 1, counts
    trials = ask_lab("TRIALS")
    assert len(trials) == PAIRS
    for trial in trials:
        is_translated = not trial["condition"].endswith(("raw_compass", "raw_all"))
        was_perfect = (trial["outcome"], trial["wrong_turns"]) == ("arrived", "0")
        assert was_perfect == is_translated, trial
        assert was_perfect or int(trial["wrong_turns"]) > 0, trial


def check_largest_trial():
    guide, walker, _ = pair_up()
    message = '"row 1"' * 145 + '"""""'  # With "SAY ", that's the longest line.
    unclear = '"row 1"' * 144 + '"row 1-2""""'  # It's as long, and is unclear only at its end.
    heard = []
    for _ in range(2000):
        assert guide.ask(f"SAY {unclear}").startswith("ERR unclear ")
        assert guide.ask(f"SAY {message}") == "OK"
        heard.append(walker.read().removeprefix("HEARD "))
    assert guide.read() == walker.read() == "END exhausted"
    transcript = ask_lab(f"TRANSCRIPT {PAIRS + 1}")
    assert [(row["sent"], row["received"]) for row in transcript] == [(message, h) for h in heard]


def book(name, rounds):
    """Books a pair with the longest IDs, and returns their booking and connections."""
    [booking] = ask_lab(f"BOOK {name:g>20} {name:w>20} {rounds}")
    guide, walker, _ = join_round(booking)
    return booking, guide, walker


def turned(word, trial):
    compass = list(STEPS)
    way = compass.index(word) * (-1 if trial["condition"].startswith("mirrored") else 1)
    return compass[(way + int(trial["degrees"]) // 90) % 4]


def play_rounds(number):
    """The walker hangs up and comes back in each round, and relies on round 1's turn throughout."""
    booking, guide, walker = book(number, 20)
    [first] = [row for row in ask_lab("TRIALS") if row["booking"] == booking["booking"]]
    for played in range(1, 21):
        walker.hang_up()
        walker = Caller()
        assert walker.ask(f"JOIN {booking['walker_code']}").startswith("START walker")
        assert walker.read() == f"INFO Round {played} of 20."
        walker.read_map()
        for word in find_route(guide.read_map()):
            assert walker.ask(f"GO {turned(word, first)}").startswith("AT ")
        assert guide.read() == walker.read() == "END arrived"
        if played < 20:
            assert guide.read() == walker.read() == "WAIT send NEXT when ready"
            assert guide.ask("NEXT") == walker.ask("NEXT") == "OK"
    assert guide.lines.read() == walker.lines.read() == ""


def check_many_bookings():
    with ThreadPoolExecutor(BOOKINGS) as pool:
        list(pool.map(play_rounds, range(BOOKINGS)))

    progress = [(row["played"], row["status"]) for row in ask_lab("BOOKINGS")]
    assert progress == [("20", "finished")] * BOOKINGS
    counts = [int(row["pairs"]) for row in ask_lab("REPORT")]
    assert sum(counts) == PAIRS + 1 + BOOKINGS and max(counts) - min(counts) == 1, counts
    assert sum(int(row["arrived"]) for row in ask_lab("REPORT 20")) == BOOKINGS
    assert [row["rejoins"] for row in ask_lab("TRIALS") if row["booking"]] == ["1"] * 20 * BOOKINGS


def check_largest_rejoin():
    booking, guide, walker = book("last", 1)
    guide.read_map()
    walker.hang_up()
    messages = [f"{i:x>1020}" for i in range(1999)]
    for message in messages:
        assert guide.ask(f"SAY {message}") == "OK"
    walker = Caller()
    assert walker.ask(f"JOIN {booking['walker_code']}").startswith("START walker")
    town = walker.read_map()
    assert [walker.read() for _ in messages] == [f"HEARD {message}" for message in messages]
    [(x, y)] = [square for square in town if town[square] in "^>v<"]
    word = next(word for word, (dx, dy) in STEPS.items() if town.get((x + dx, y + dy)) == ".")
    assert walker.ask(f"GO {word}").startswith("AT ")
    assert guide.read() == walker.read() == "END exhausted"


def cancel_and_book_again(number):
    """Cancels each pair's booking before it begins, and their next one in its first round."""
    for pair in range(5):
        name = f"c{number}x{pair}"
        again = f"BOOK {name:g>20} {name:w>20} 1"
        ask_lab(f"CANCEL {ask_lab(again)[0]['booking']}")
        booking, guide, walker = book(name, 20)
        assert ask_lab(f"CANCEL {booking['booking']}") == [booking | {"status": "cancelled"}]
        for caller in (guide, walker):
            caller.read_map()
            assert caller.lines.read() == "END interrupted\n"
        assert Caller().ask(f"JOIN {booking['guide_code']}").startswith("ERR over ")
        assert researcher().ask(again).startswith("ERR taken ")


def check_many_cancellations():
    before = ask_lab("TRIALS")
    with ThreadPoolExecutor(BOOKINGS) as pool:
        list(pool.map(cancel_and_book_again, range(BOOKINGS)))

    trials = ask_lab("TRIALS")
    assert trials[: len(before)] == before
    assert [row["outcome"] for row in trials[len(before) :]] == ["interrupted"] * 5 * BOOKINGS


with running():
    check_many_pairs()
    check_largest_trial()
    check_many_bookings()
    check_largest_rejoin()
    check_many_cancellations()

    queries = ["REPORT", "TRIALS", "TRANSCRIPT 1", "MAPS 1", "BOOKINGS", "REPORT 20"]
    answers = [ask_lab(query) for query in queries]

with running() as restarted:
    assert [ask_lab(query) for query in queries] == answers
    restarted.terminate()
    assert restarted.wait(10) == 0
