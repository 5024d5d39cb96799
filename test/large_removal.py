#!/usr/bin/env python3
"""Removes a forest of 100,000 trees in one request, and commits that in one revision."""
import shutil
import threading
import time

from harness import ARTISTS, Client, HurriedClient, running_server
from setups import FOREST, plant_the_forest


def lose_to_a_colored_tree(ann, bo):
    ann.must("remove", session="s", name="forest")
    ann.add_all([{"name": f"new{i}"} for i in range(10_000)])
    assert ann.ask("add", session="s", objects=[{"name": "one-more"}])["error"] == "full"
    bo.must("open", session="s")
    bo.must("set", session="s", name="tree77777", properties={"color": "gold"})
    bo.must("commit", session="s")
    assert ann.ask("commit", session="s")["error"] == "conflict"
    assert ann.names() == FOREST
    ann.must("close", session="s")


def remove_the_forest(ann):
    """Returns the last revision that has it."""
    revision = ann.must("open", session="s")["revision"]
    ann.must("remove", session="s", name="forest")
    assert list(ann.items("layer", session="s")) == [{"name": name, "override": "removed"} for name in FOREST]
    ann.must("record", session="s", name="F")
    return revision


def kill_during_the_commit(revision, delay):
    with running_server() as server:
        ann = Client(ARTISTS[0])
        threading.Timer(delay, server.kill).start()
        try:
            was_confirmed = ann.send("commit", session="s") != b""
        except ConnectionResetError:
            was_confirmed = False
        server.wait()

    with running_server():
        ann = HurriedClient(ARTISTS[0])
        is_saved = ann.must("sessions")["revision"] == revision + 1
        assert is_saved or not was_confirmed
        assert ann.names() == ([] if is_saved else FOREST) and ann.names(session="s") == []


with running_server():
    ann = HurriedClient(ARTISTS[0])
    ann.must("open", session="s")
    plant_the_forest(ann)
    lose_to_a_colored_tree(ann, HurriedClient(ARTISTS[1]))
    revision = remove_the_forest(ann)

shutil.copytree("data", "uncommitted")
with running_server():
    began = time.monotonic()
    assert HurriedClient(ARTISTS[0]).must("commit", session="s")["revision"] == revision + 1
    commit_time = time.monotonic() - began

with running_server():
    bo = HurriedClient(ARTISTS[1])
    assert bo.names(revision=revision) == FOREST
    assert bo.names(revision=revision + 1) == [] and bo.names(take="F") == []
    bo.must("open", session="again", take="F")
    assert sum(1 for _ in bo.items("layer", session="again")) == len(FOREST)

for share in [0.5, 0.95, 1.1]:
    shutil.rmtree("data")
    shutil.copytree("uncommitted", "data")
    kill_during_the_commit(revision, share * commit_time)
