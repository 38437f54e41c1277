#!/usr/bin/env python3
# Runs one series of commands with each kind of output, on either stream or both. The exit codes and
# the site have to be the same. It's in Python since a shell can't make a socket or a terminal.
import json
import os
import pty
import socket
import struct
import subprocess
import sys
from concurrent.futures import ThreadPoolExecutor
from pathlib import Path


def closed(ours, theirs):
    os.close(ours)
    return theirs


def sockets():
    return [end.detach() for end in socket.socketpair()]


def reset_socket():
    with socket.create_server(("127.0.0.1", 0)) as listener:
        theirs = socket.create_connection(listener.getsockname())
        with listener.accept()[0] as ours:
            ours.setsockopt(socket.SOL_SOCKET, socket.SO_LINGER, struct.pack("ii", 1, 0))
    return theirs.detach()


SINKS = {
    "file": lambda: os.open("log", os.O_WRONLY | os.O_CREAT),
    "full disk": lambda: os.open("/dev/full", os.O_WRONLY),
    "read-only file": lambda: os.open(__file__, os.O_RDONLY),
    "no descriptor": lambda: None,
    "closed pipe": lambda: closed(*os.pipe()),
    "closed socket": lambda: closed(*sockets()),
    "reset socket": reset_socket,
    "closed terminal": lambda: closed(*pty.openpty()),
    "unread pipe": lambda: os.pipe()[1],
    "unread socket": lambda: sockets()[1],
    "unread terminal": lambda: pty.openpty()[1],
}

# This prints more than any of those can hold, and fails if it can't.
PRINT = "seq 100000 && seq 100000 >&2"
SETTINGS = {
    "checks_before": [PRINT],
    "checks_after": [PRINT + " && echo $FLIP_RELEASE >> ../../restarts", "[ $FLIP_RELEASE != 3 ]"],
    "check_timeout_seconds": 20,
}
COMMANDS = ["deploy build"] * 3 + ["rollback", "rollback", "reject 2", "recover", "prune"]
CODES = [0, 0, 1, 0, 2, 0, 0, 0]
SITE = ("releases/1", ["proven", "rejected", "rejected"], ["1", "2", "3", "2", "1"])


def try_sink(kind, streams):
    site = Path(f"{kind} on {streams}")
    site.mkdir()
    (site / "flip.json").write_text(json.dumps(SETTINGS))
    sink = SINKS[kind]()
    closing = " ".join(f"{stream}>&-" for stream in streams) if sink is None else ""
    stdout, stderr = (sink if stream in streams else subprocess.DEVNULL for stream in (1, 2))
    cases = list(zip(COMMANDS, CODES))
    if not kind.startswith("unread"):  # These only print, so they wait for their reader.
        cases += [("status", 0), ("--help", 0), ("reject 2 --dry-run", 0), ("nonsense", 2)]

    for command, expected in cases:
        line = f'exec timeout -s KILL 30 "$PROGRAM" "$0" {command} {closing}'
        code = subprocess.run(["sh", "-c", line, site], stdout=stdout, stderr=stderr).returncode
        if code != expected:
            return f"{site}: {command} exited with {code}"

    history = json.loads((site / ".flip/history.json").read_text())
    states = [release["state"] for release in history["releases"]]
    found = (os.readlink(site / "current"), states, (site / "restarts").read_text().split())
    return None if found == SITE else f"{site}: ended as {found}"


os.mkdir("build")
with ThreadPoolExecutor(12) as pool:
    runs = [pool.submit(try_sink, kind, on) for kind in SINKS for on in ([1], [2], [1, 2])]
sys.exit("\n".join(run.result() for run in runs if run.result()) or 0)
