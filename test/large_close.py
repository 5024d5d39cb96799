#!/usr/bin/env python3
"""Closes large layers on a server whose memory is full."""
import random
import shutil
from concurrent.futures import ThreadPoolExecutor

from harness import ARTISTS, Client, HurriedClient, running_server
from setups import FOREST, LARGEST_PROPERTIES, TREES, plant_the_forest

MEMORY = 400_000_000


def restore_a_forest(ann):
    ann.must("open", session="s")
    plant_the_forest(ann)
    ann.must("record", name="A")
    ann.must("remove", session="s", name="forest")
    ann.must("commit", session="s")
    ann.must("restore", session="s", **{"from": {"take": "A"}})


def remove_the_forest(artist):
    artist.must("remove", session="s", name="forest")


def add_the_largest_objects(artist):
    artist.add_all([{"name": f"full{i}", "properties": LARGEST_PROPERTIES} for i in range(2000)], per_request=200)


def scatter_objects(artist):
    """Neighbors by name are far apart in the index of parents."""
    rng = random.Random(1)
    artist.add_all([{"name": rng.randbytes(32).hex(), "parent": rng.choice(TREES)} for _ in range(10_000)])


OTHER_LAYERS = dict(zip(ARTISTS[2:], [remove_the_forest, add_the_largest_objects, scatter_objects]))


def close(artist):
    client = HurriedClient(artist)
    client.must("close", session="s")
    assert client.must("sessions")["items"] == []


with running_server(MEMORY):
    restore_a_forest(Client(ARTISTS[0]))
    for artist, fill_a_layer in OTHER_LAYERS.items():
        client = Client(artist)
        client.must("open", session="s", take="A")
        fill_a_layer(client)
    bo = Client(ARTISTS[1])
    bo.must("open", session="s")
    bo.fill_the_server()

# Each is tried alone first, since one close makes room for the next.
for artist in [ARTISTS[0], *OTHER_LAYERS]:
    shutil.copytree("data", "full")
    with running_server(MEMORY):
        close(artist)
    shutil.rmtree("data")
    shutil.move("full", "data")

with running_server(MEMORY), ThreadPoolExecutor() as pool:
    list(pool.map(close, [ARTISTS[0], *OTHER_LAYERS]))
    Client(ARTISTS[1]).commit_all([{"name": f"new{i}"} for i in range(2000)])

with running_server(MEMORY):
    ann = HurriedClient(ARTISTS[0])
    assert ann.must("sessions")["items"] == []
    assert ann.names(take="A") == FOREST
