#!/usr/bin/env python3
"""Hides a wall across a restart, and then with a chain of 10,000 objects under it."""
import time

from harness import ARTISTS, Client, running_server, timed

CUBE = {"bounds": [-1, -1, -1, 1, 1, 1]}
ALL_THREE = ["clock", "door", "panel"]


def build_the_set(ann):
    ann.must("open", session="s")
    ann.must("define", session="s", name="flat", properties=CUBE)
    ann.add_all([
        {"name": "cam", "properties": {"lens": [90, 1, 1, 100]}},
        {"name": "wall", "position": [0, 0, -10]},
        {"name": "panel", "parent": "wall", "prop": "flat"},
        {"name": "clock", "parent": "panel", "position": [0, 1, 0], "properties": CUBE},
        {"name": "door", "position": [3, 0, -10], "prop": "flat"},
    ])
    ann.must("commit", session="s")


def hide_a_chain(ann):
    links = [f"link{i}" for i in range(10_000)]
    ann.add_all([{"name": name, "parent": parent, "prop": "flat"} for name, parent in zip(links, ["wall"] + links)])
    ann.must("commit", session="s")
    with timed("page out a view of the chain"):
        assert ann.in_view(session="s") == sorted(ALL_THREE + links)

    ann.must("set", session="s", name="wall", properties={"hidden": True})
    assert [item["name"] for item in ann.items("layer", session="s")] == ["wall"]
    began = time.monotonic()
    with timed("page it out with the wall hidden"):
        assert ann.in_view(session="s") == ["door"]
    assert time.monotonic() - began < 10


with running_server():
    ann, bo = Client(ARTISTS[0]), Client(ARTISTS[1])
    build_the_set(ann)
    bo.must("open", session="s")
    ann.must("set", session="s", name="wall", properties={"hidden": True})
    ann.must("record", session="s", name="A")
    ann.must("commit", session="s")
    bo.must("sync", session="s")
    bo.must("set", session="s", name="wall", properties={"hidden": False})
    bo.must("commit", session="s")

# That server was killed.
with running_server():
    ann = Client(ARTISTS[0])
    assert ann.in_view(take="A") == ann.in_view(revision=2) == ["door"]
    assert ann.in_view(revision=1) == ann.in_view(revision=3) == ALL_THREE
    hide_a_chain(ann)
