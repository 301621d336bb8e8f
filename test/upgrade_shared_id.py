#!/usr/bin/env python3
"""Starts the built relay on the records of one that freed any cancelled booking's IDs.

shared_id.zip has that relay's data folder and its answers, after BOOK p01 p02 3, one round,
CANCEL 1 and BOOK p03 p01 1. That round's destination is A9 on both maps, and its first move is a
bump for a square that isn't a neighbor.
"""
from pathlib import Path

from relay import ask_lab, join_round, researcher, running_on

ANSWERS = {
    "BOOKINGS": "bookings.csv",
    "TRIALS": "trials.csv",
    "MAPS 1": "maps.txt",
    "TRANSCRIPT 1": "transcript.csv",
}

with running_on("shared_id.zip"):
    lab = researcher()
    for query, name in ANSWERS.items():
        before = Path(name).read_text().splitlines()
        assert lab.ask(query) == f"OK {len(before)}"
        assert [lab.read() for _ in before] == before

    assert lab.ask("BOOK p02 p05 1").startswith("ERR taken ")
    guide, walker, trial = join_round(ask_lab("BOOKINGS")[1])
    assert trial == 2

with running_on("shared_id.zip"):
    lab = researcher()
    assert ask_lab("CANCEL 2")[0]["status"] == "cancelled"
    assert lab.ask("BOOK p01 p05 1").startswith("ERR taken ")
    assert ask_lab("BOOK p03 p05 1")[0]["booking"] == "3"
