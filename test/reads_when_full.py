#!/usr/bin/env python3
"""Fills a server of 200 MB, and makes each kind of read of a small take, before and after a restart."""
from harness import ARTISTS, HurriedClient, running_server

CAMERA = {"position": [0, 0, 0], "lens": [90, 1, 1, 100]}


def read_everything():
    ann = HurriedClient(ARTISTS[0])
    ann.must("get", take="A", name="forest")
    assert ann.names(take="A") == ["forest"]
    assert list(ann.items("visible", take="A", camera=CAMERA)) == []
    assert len(list(ann.items("diff", **{"from": {"revision": 0}, "to": {"take": "A"}}))) == 1
    assert [take["name"] for take in ann.items("takes")] == ["A"]
    ann.must("layer", session="s")
    ann.must("sessions")


with running_server(memory=200_000_000):
    ann = HurriedClient(ARTISTS[0])
    ann.must("open", session="s")
    ann.add_all([{"name": "forest"}])
    ann.must("commit", session="s")
    ann.must("record", name="A")
    refusal = ann.fill_the_server()
    read_everything()
    assert "memory" in refusal["message"]

with running_server(memory=200_000_000):
    read_everything()
