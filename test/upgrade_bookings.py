#!/usr/bin/env python3
"""Starts the built relay on the records of one that had bookings, but no CANCEL.

before_cancelling.zip has that relay's data folder and its answer to BOOKINGS. Nobody had joined its
one booking.
"""
import csv
import zipfile
from pathlib import Path

from experiment import ask_lab, start_relay

zipfile.ZipFile(Path(__file__).with_name("before_cancelling.zip")).extractall()
[before] = csv.DictReader(Path("bookings.csv").read_text().splitlines())

relay = start_relay()
try:
    assert ask_lab("BOOKINGS") == [before]
    assert ask_lab("CANCEL 1") == [before | {"status": "cancelled"}]
    [again] = ask_lab(f"BOOK {before['guide']} {before['walker']} 1")
    assert again["booking"] == "2"
finally:
    relay.kill()
