"""Starts the built relay and talks to it. The scripts share this, and it isn't a test itself."""
import csv
import os
import shutil
import socket
import subprocess
import zipfile
from contextlib import contextmanager
from pathlib import Path

PORT = int(os.environ["PORT"])
TOKEN = os.urandom(16).hex()


@contextmanager
def running(*flags, **settings):
    """Runs the relay on the folder "data", and kills it at the end of the block."""
    process = subprocess.Popen(
        [os.environ["PROGRAM"], "--listen", f"127.0.0.1:{PORT}", "--data", "data", *flags],
        env={**os.environ, "LAB_TOKENS": f"ann:{TOKEN}", **settings},
        stdout=subprocess.PIPE,
    )
    try:
        assert process.stdout.readline().startswith(b"listening")
        yield process
    finally:
        process.kill()
        process.wait()


def running_on(archive, *flags):
    """The same, on a new copy of an older relay's records. Its answers are unpacked beside them."""
    shutil.rmtree("data", ignore_errors=True)
    zipfile.ZipFile(Path(__file__).with_name(archive)).extractall()
    return running(*flags)


def old_answer(name):
    """The rows of a table that `running_on` has unpacked."""
    return list(csv.DictReader(Path(name).read_text().splitlines()))


class Caller:
    def __init__(self):
        self.socket = socket.create_connection(("127.0.0.1", PORT), timeout=60)
        self.lines = self.socket.makefile(encoding="utf-8")

    def read(self):
        line = self.lines.readline()
        assert line, "the relay hung up"
        return line.rstrip("\n")

    def send(self, line):
        self.socket.sendall(f"{line}\n".encode())

    def ask(self, line):
        self.send(line)
        return self.read()

    def read_map(self):
        while not self.read().startswith("MAP"):
            pass
        rows = [self.read().split()[2:] for _ in range(9)]
        return {(x, y): symbol for y, row in enumerate(rows) for x, symbol in enumerate(row)}

    def hang_up(self):
        self.socket.shutdown(socket.SHUT_RDWR)


def researcher():
    lab = Caller()
    assert lab.ask(f"LAB {TOKEN}") == "OK"
    return lab


def ask_lab(query):
    lab = researcher()
    count = int(lab.ask(query).removeprefix("OK "))
    return list(csv.DictReader(lab.read() for _ in range(count)))


def pair_up():
    """Joins as two walk-ins, and returns their connections and the guide's map."""
    guide, walker = Caller(), Caller()
    assert guide.ask("JOIN").startswith("WAIT")
    assert walker.ask("JOIN").startswith("START walker")
    walker.read_map()
    return guide, walker, guide.read_map()


def join_round(booking):
    """Joins with the codes in a row of BOOKINGS. Returns both connections and the trial's number."""
    guide, walker = Caller(), Caller()
    assert guide.ask(f"JOIN {booking['guide_code']}") == "WAIT for a partner"
    start, _, trial = walker.ask(f"JOIN {booking['walker_code']}").rpartition(" ")
    assert start == "START walker in trial"
    return guide, walker, int(trial)
