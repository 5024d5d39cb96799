#!/usr/bin/env python3
"""Closes large layers on a server whose memory is full."""
from harness import ARTISTS, Client, HurriedClient, running_server

MEMORY = 400_000_000
TREES = [f"tree{i}" for i in range(100_000)]
FOREST = sorted(["forest"] + TREES)


def restore_a_forest(ann):
    ann.must("open", session="s")
    ann.commit_all([{"name": "forest"}] + [{"name": name, "parent": "forest"} for name in TREES])
    ann.must("record", name="A")
    ann.must("remove", session="s", name="forest")
    ann.must("commit", session="s")
    ann.must("restore", session="s", **{"from": {"take": "A"}})


with running_server(MEMORY):
    restore_a_forest(Client(ARTISTS[0]))
    bo = Client(ARTISTS[1])
    bo.must("open", session="s")
    bo.fill_the_server()

with running_server(MEMORY):
    ann = HurriedClient(ARTISTS[0])
    ann.must("close", session="s")
    assert ann.must("sessions")["items"] == []

with running_server(MEMORY):
    ann = HurriedClient(ARTISTS[0])
    assert ann.must("sessions")["items"] == []
    assert ann.names(take="A") == FOREST
