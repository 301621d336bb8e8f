#!/usr/bin/env python3
"""Starts the built relay on the records of one that had no bookings.

before_bookings.zip has that relay's data folder and its answer to TRIALS. It was killed with
trial 8 running and a guide waiting.
"""
import csv
import zipfile
from pathlib import Path

from experiment import Caller, ask_lab, start_relay

NEW_CELLS = {"booking": "", "round": "1", "guide": "", "walker": "", "rejoins": "0"}

zipfile.ZipFile(Path(__file__).with_name("before_bookings.zip")).extractall()
before = list(csv.DictReader(Path("trials.csv").read_text().splitlines()))
before[7]["outcome"] = "interrupted"

relay = start_relay("--booked-only")
try:
    assert ask_lab("TRIALS") == [row | NEW_CELLS for row in before]
    assert [(row["sent"], row["received"]) for row in ask_lab("TRANSCRIPT 8")] == [("north", "south")]
    for line in ["JOIN", "JOIN nonsense"]:
        caller = Caller()
        assert caller.ask(line).startswith("ERR code ") and caller.lines.read() == ""

    [booking] = ask_lab("BOOK p01 p02 1")
    guide, walker = Caller(), Caller()
    assert guide.ask(f"JOIN {booking['guide_code']}") == "WAIT for a partner"
    assert walker.ask(f"JOIN {booking['walker_code']}") == "START walker in trial 9"
    assert [row["pairs"] for row in ask_lab("REPORT")] == ["1"] * 9
finally:
    relay.kill()
