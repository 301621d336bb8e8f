#!/usr/bin/env python3
"""Fills the built relay's memory. A participant can still come back, and the lab can cancel."""
from relay import Caller, ask_lab, join_round, pair_up, running

# A full relay begins no trial, so they all join first. They have 80,000 messages between them, and
# about 34,000 fill it.
PAIRS = 40
MESSAGE = "x" * 1020


def fill_memory():
    """Has walk-in pairs talk until 200 messages in a row are refused."""
    pairs = [pair_up() for _ in range(PAIRS)]
    refusals = 0
    for _ in range(1999):
        for guide, _, _ in pairs:
            guide.send(f"SAY {MESSAGE}")
        for guide, walker, _ in pairs:
            reply = guide.read()
            if reply == "OK":
                assert walker.read() == f"HEARD {MESSAGE}"
                refusals = 0
            else:
                assert reply.startswith("ERR down "), reply
                refusals += 1
        if refusals >= 200:
            return pairs
    raise AssertionError("the relay never filled up")


with running(STET_MEMORY="100M"):
    [booking] = ask_lab("BOOK p01 p02 2")
    guide, walker, _ = join_round(booking)
    walk_ins = fill_memory()  # They stay connected, so that the relay stays full.

    walker.hang_up()
    walker = Caller()
    assert walker.ask(f"JOIN {booking['walker_code']}") == "START walker in trial 1"

    assert ask_lab("CANCEL 1") == [booking | {"status": "cancelled"}]
    for caller in (guide, walker):
        caller.read_map()
        assert caller.lines.read() == "END interrupted\n"
    trial = ask_lab("TRIALS")[0]
    assert (trial["outcome"], trial["rejoins"]) == ("interrupted", "1")
