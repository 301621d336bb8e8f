#!/usr/bin/env python3
"""Checks that the machine's other users have no access to the records, which hold the codes."""
import os
import stat
from pathlib import Path

from relay import ask_lab, running

os.umask(0)  # The relay inherits this, so it can't pass by the machine's own setting.
with running():
    ask_lab("BOOK p01 p02 2")
    files = list(Path("data").rglob("*"))
    assert files
    for path in [Path("data"), *files]:
        mode = path.stat().st_mode
        assert mode & (stat.S_IRWXG | stat.S_IRWXO) == 0, (path, stat.filemode(mode))
