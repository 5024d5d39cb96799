#!/usr/bin/env python3
"""Runs the built server with a large set, the largest requests and many clients, and times it."""
from concurrent.futures import ThreadPoolExecutor

from harness import ARTISTS, Client, running_server, timed
from setups import LARGEST_PROPERTIES

LAYER_SIZE = 10_000


def plant_rows_of_trees(ann):
    """Plants 100 rows of 999 trees, a meter apart, in front of a camera that sees 90 degrees."""
    ann.must("define", session="s", name="tree", properties={"bounds": [0, 0, 0, 0.25, 1, 0], "mesh": "oak.usd"})
    ann.add_all([{"name": "cam", "properties": {"lens": [90, 1, 0.1, 50.5]}}])
    ann.must("commit", session="s")
    for row in range(1, 101):
        trees = [
            {"name": f"tree{row}.{x}", "parent": f"row{row}", "prop": "tree", "position": [x + 0.5, 0, 0]}
            for x in range(-499, 500)
        ]
        ann.add_all([{"name": f"row{row}", "position": [0, 0, -row]}] + trees)
        if row % 10 == 0:
            ann.must("commit", session="s")


def film_the_trees(ann):
    with timed("add and commit 100,000 objects"):
        plant_rows_of_trees(ann)
    with timed("page out a camera's view"):
        seen = [item["name"] for item in ann.items("visible", session="s", camera="cam")]
    assert seen == sorted(f"tree{row}.{x}" for row in range(1, 51) for x in range(-row, row))

    ann.must("move", session="s", name="row1", parent="row100")
    with timed("record a take"):
        ann.must("record", session="s", name="1A")
    with timed("list the whole take"):
        return ann.digest(take="1A")


def work_all_at_once():
    def work(artist):
        client = Client(artist)
        client.must("open", session="crowd")
        for step in range(20):
            client.must("set", session="crowd", name="tree", properties={artist: step})
            client.must("commit", session="crowd")

    with timed("40 artists make 20 commits each"), ThreadPoolExecutor(len(ARTISTS)) as pool:
        list(pool.map(work, ARTISTS))
    properties = Client(ARTISTS[0]).must("get", name="tree")["item"]["properties"]
    assert all(properties[artist] == 19 for artist in ARTISTS)


def fill_a_layer(ann):
    ann.must("sync", session="s")
    ann.must("commit", session="s")
    objects = [{"name": f"full{i}", "parent": "full0", "properties": LARGEST_PROPERTIES} for i in range(LAYER_SIZE)]
    objects[0]["parent"] = None
    with timed("fill a layer with the largest objects"):
        ann.add_all(objects, per_request=200)
    assert ann.ask("add", session="s", objects=[{"name": "one-more"}])["error"] == "full"
    with timed("list it"):
        assert sum(1 for _ in ann.items("layer", session="s")) == LAYER_SIZE
    with timed("record it"):
        ann.must("record", session="s", name="full")
    with timed("reopen it"):
        ann.must("open", session="again", take="full")
    with timed("commit it"):
        ann.must("commit", session="s")
    with timed("remove it all"):
        ann.must("remove", session="s", name="full0")
        ann.must("commit", session="s")


def nest_deeply(ann):
    chain = [
        {"name": f"link{i}", "parent": f"link{i - 1}", "position": [1, 0, 0], "rotation": [1, 2, 3, 400]}
        for i in range(LAYER_SIZE)
    ]
    chain[0]["parent"] = None
    ann.add_all(chain)
    ann.must("commit", session="s")
    last = chain[-1]["name"]
    before = ann.must("get", session="s", name="cam")["item"]["world"]["position"]
    with timed("move an object under 10,000 ancestors"):
        ann.must("move", session="s", name="cam", parent=last)
    after = ann.must("get", session="s", name="cam")["item"]["world"]["position"]
    assert all(abs(a - b) < 1e-6 for a, b in zip(before, after))
    assert ann.ask("move", session="s", name="link0", parent="cam")["error"] == "cycle"


def send_the_longest_lines(ann):
    with timed("refuse the most objects that fit in a request"):
        crowd = [{"name": f"{i}"} for i in range(60_000)]
        assert ann.ask("add", session="s", objects=crowd)["error"] == "full"
    with timed("refuse the most numbers that fit in a request"):
        assert ann.ask("set", session="s", name="cam", properties={"a": [0] * 520_000})["error"] == "full"
    assert ann.ask("get", name="x" * (1 << 20)) == {"ok": False, "error": "invalid", "message": "the line is too long"}


with running_server():
    ann = Client(ARTISTS[0])
    ann.must("open", session="s")
    recorded = film_the_trees(ann)
    work_all_at_once()
    fill_a_layer(ann)
    nest_deeply(ann)
    send_the_longest_lines(ann)

# That server was killed.
with running_server() as server:
    assert Client(ARTISTS[1]).digest(take="1A") == recorded
    server.terminate()
    assert server.wait(30) == 0
