#!/usr/bin/env python3
"""Sends README.md's requests in order on one connection, and expects what it says that they return."""
import json
import pathlib
import re
import socket

from harness import PORT, running_server

README = (pathlib.Path(__file__).parent.parent / "README.md").read_text()

# What its text says that each view and diff lists.
LISTED = [["cup"], ["cup", "table", "vase"], [], ["clock", "cup", "wall"], ["cup"]]

with running_server(tokens=re.search(r"TOKENS=(\S+)", README)[1]):
    stream = socket.create_connection(("127.0.0.1", PORT), timeout=120).makefile("rw")
    listed = []
    for line in re.findall(r"^    (\{.*\n)", README, re.MULTILINE):
        if line.startswith('{"ok"'):
            assert reply == line, reply
            continue
        stream.write(line)
        stream.flush()
        reply = stream.readline()
        parsed = json.loads(reply)
        assert parsed["ok"], (line, reply)
        if "items" in parsed:
            listed.append([item["name"] for item in parsed["items"]])
    assert listed == LISTED, listed
