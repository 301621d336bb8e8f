#!/usr/bin/env python3
"""Starts the built relay on the records of one that had no bookings.

before_bookings.zip has that relay's data folder and its answer to TRIALS. It was killed with
trial 8 running and a guide waiting.
"""
from relay import Caller, ask_lab, join_round, old_answer, running_on

NEW_CELLS = {"booking": "", "round": "1", "guide": "", "walker": "", "rejoins": "0"}

with running_on("before_bookings.zip", "--booked-only"):
    before = old_answer("trials.csv")
    before[7]["outcome"] = "interrupted"
    assert ask_lab("TRIALS") == [row | NEW_CELLS for row in before]
    assert [(row["sent"], row["received"]) for row in ask_lab("TRANSCRIPT 8")] == [("north", "south")]
    for line in ["JOIN", "JOIN nonsense"]:
        caller = Caller()
        assert caller.ask(line).startswith("ERR code ") and caller.lines.read() == ""

    [booking] = ask_lab("BOOK p01 p02 1")
    guide, walker, trial = join_round(booking)
    assert trial == 9
    assert [row["pairs"] for row in ask_lab("REPORT")] == ["1"] * 9
