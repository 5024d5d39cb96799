#!/usr/bin/env python3
"""Puts back 1,000 turned objects to the last digit, and then a forest of 100,000 trees."""
import random

from harness import ARTISTS, HurriedClient, running_server, timed
from setups import plant_the_forest

rng = random.Random(1)


def since(**source):
    return {"from": source}


def any_turn():
    return [rng.uniform(-1, 1) for _ in range(4)]


def dress_the_set(ann):
    parents = [None] + [f"o{rng.randrange(i)}" for i in range(1, 1000)]
    ann.add_all([
        {"name": f"o{i}", "parent": parent, "position": any_turn()[:3], "rotation": any_turn()}
        for i, parent in enumerate(parents)
    ])
    for i in rng.sample(range(1, 1000), 100):
        ann.must("move", session="s", name=f"o{i}", parent=f"o{rng.randrange(i)}")
    ann.add_all([
        {"name": "desk", "properties": {f"a{i}": i for i in range(64)}},
        {"name": "dial", "properties": {"gain": 1.0, "trim": [-0.0]}},
    ])


def change_it_all(ann):
    for i in range(1000):
        ann.must("place", session="s", name=f"o{i}", rotation=any_turn())
    swapped = {f"a{i}": None for i in range(64)} | {f"b{i}": i for i in range(64)}
    ann.must("set", session="s", name="desk", properties=swapped)
    ann.must("set", session="s", name="dial", properties={"gain": 1, "trim": [0]})
    ann.must("remove", session="s", name="o999")
    ann.must("define", session="s", name="o999")
    ann.must("commit", session="s")


def put_back_every_digit(ann, bo):
    dress_the_set(ann)
    ann.must("record", session="s", name="C")
    change_it_all(ann)
    assert sum(1 for _ in bo.items("diff", **since(take="C"), to={})) == 1002

    bo.must("open", session="s")
    bo.must("restore", session="s", **since(take="C"))
    assert bo.listed_bytes(session="s") == bo.listed_bytes(take="C")
    bo.must("commit", session="s")
    assert bo.listed_bytes() == bo.listed_bytes(take="C")


def plant_and_remove_a_forest(ann):
    """Returns the last revision that has it."""
    plant_the_forest(ann)
    ann.must("remove", session="s", name="forest")
    return ann.must("commit", session="s")["revision"] - 1


with running_server():
    ann, bo = HurriedClient(ARTISTS[0]), HurriedClient(ARTISTS[1])
    ann.must("open", session="s")
    put_back_every_digit(ann, bo)

    wooded = plant_and_remove_a_forest(ann)
    with timed("restore the forest"):
        ann.must("restore", session="s", **since(revision=wooded))
    assert ann.ask("add", session="s", objects=[{"name": "one-more"}])["error"] == "full"
    ann.must("set", session="s", name="tree77777", properties={"color": "gold"})
    with timed("record it"):
        ann.must("record", session="s", name="D")

with running_server():
    ann, bo = HurriedClient(ARTISTS[0]), HurriedClient(ARTISTS[1])
    with timed("reopen it"):
        bo.must("open", session="again", take="D")
    with timed("restore it by name, from that take"):
        bo.must("restore", session="s", **since(take="D"), names=["forest"])
    assert list(bo.items("diff", **since(session="again"), to={"session": "s"})) == []
    with timed("commit it"):
        assert ann.must("commit", session="s")["revision"] == wooded + 2
    with timed("page out a diff"):
        changed = list(bo.items("diff", **since(revision=wooded), to={}))
    assert [(item["name"], item["placement"], item["properties"]) for item in changed] == [
        ("tree77777", False, ["color"])
    ]
    with timed("sync it"):
        bo.must("sync", session="again")
