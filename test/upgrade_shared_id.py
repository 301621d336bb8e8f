#!/usr/bin/env python3
"""Starts the built relay on the records of one that freed any cancelled booking's IDs.

shared_id.zip has that relay's data folder and its answers, after BOOK p01 p02 3, one round,
CANCEL 1 and BOOK p03 p01 1. That round's destination is A9 on both maps, and its first move is a
bump for a square that isn't a neighbor.
"""
import shutil
import zipfile
from contextlib import contextmanager
from pathlib import Path

from experiment import TOKEN, Caller, ask_lab, start_relay

ANSWERS = {
    "BOOKINGS": "bookings.csv",
    "TRIALS": "trials.csv",
    "MAPS 1": "maps.txt",
    "TRANSCRIPT 1": "transcript.csv",
}


@contextmanager
def old_records():
    """Runs the relay on a new copy of them, and gives a researcher's connection."""
    shutil.rmtree("data", ignore_errors=True)
    zipfile.ZipFile(Path(__file__).with_name("shared_id.zip")).extractall()
    relay = start_relay()
    try:
        lab = Caller()
        assert lab.ask(f"LAB {TOKEN}") == "OK"
        yield lab
    finally:
        relay.kill()
        relay.wait()


with old_records() as lab:
    for query, name in ANSWERS.items():
        before = Path(name).read_text().splitlines()
        assert lab.ask(query) == f"OK {len(before)}"
        assert [lab.read() for _ in before] == before

    assert lab.ask("BOOK p02 p05 1").startswith("ERR taken ")
    booking = ask_lab("BOOKINGS")[1]
    guide, walker = Caller(), Caller()
    assert guide.ask(f"JOIN {booking['guide_code']}") == "WAIT for a partner"
    assert walker.ask(f"JOIN {booking['walker_code']}") == "START walker in trial 2"

with old_records() as lab:
    assert ask_lab("CANCEL 2")[0]["status"] == "cancelled"
    assert lab.ask("BOOK p01 p05 1").startswith("ERR taken ")
    assert ask_lab("BOOK p03 p05 1")[0]["booking"] == "3"
