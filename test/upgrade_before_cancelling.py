#!/usr/bin/env python3
"""Starts the built relay on the records of one that had bookings, but no CANCEL.

before_cancelling.zip has that relay's data folder and its answer to BOOKINGS. Nobody had joined its
one booking.
"""
from relay import ask_lab, old_answer, running_on

with running_on("before_cancelling.zip"):
    [before] = old_answer("bookings.csv")
    assert ask_lab("BOOKINGS") == [before]
    assert ask_lab("CANCEL 1") == [before | {"status": "cancelled"}]
    [again] = ask_lab(f"BOOK {before['guide']} {before['walker']} 1")
    assert again["booking"] == "2"
