#!/usr/bin/env python3
"""With the least memory that README.md allows, a full server answers the hardest reads as it did before."""
import json
import random
from concurrent.futures import ThreadPoolExecutor

from harness import ARTISTS, Client, HurriedClient, running_server
from setups import LARGEST_PROPERTIES

MEMORY = 100_000_000
BOX = {"bounds": [-1, -1, -1, 1, 1, 1]}
CAMERA = {"position": [0, 0, 1000], "lens": [90, 1, 1, 2000]}
rng = random.Random(1)


def any_name():
    return rng.randbytes(32).hex()


def any_object(**fields):
    position = [rng.uniform(-1, 1) for _ in range(3)]
    return {"name": any_name(), "position": position, "rotation": position + [1], **fields}


def chain(length):
    """Only its last link is in view."""
    links = [any_object()]
    while len(links) < length:
        links.append(any_object(parent=links[-1]["name"]))
    links[-1]["properties"] = BOX
    return links


# Each takes memory to read in its own way.
SHAPES = {
    "deep": chain(10_000),
    "wide": [link for _ in range(1000) for link in chain(rng.randint(1, 10))],
    "large": [any_object(prop="heavy", properties=BOX | {"note": "x" * 4000}) for _ in range(300)],
}


def record_the_shapes(ann):
    ann.must("open", session="s")
    ann.must("define", session="s", name="heavy", properties=LARGEST_PROPERTIES)
    for objects in SHAPES.values():
        for at in range(0, len(objects), 2000):
            ann.add_all(objects[at : at + 2000], per_request=200)
            ann.must("commit", session="s")
    for large in SHAPES["large"]:
        ann.must("set", session="s", name=large["name"], properties={"note": "y" * 4000})
    ann.must("record", session="s", name="A")


def answers():
    ann = HurriedClient(ARTISTS[0])
    gets = [ann.must("get", take="A", name=objects[-1]["name"]) for objects in SHAPES.values()]
    lists = [
        ann.items("list", take="A"),
        ann.items("visible", take="A", camera=CAMERA),
        ann.items("diff", **{"from": {"revision": 4}, "to": {"take": "A"}}),
        ann.items("layer", session="s"),
        ann.items("takes"),
        ann.must("sessions")["items"],
    ]
    return gets + [list(items) for items in lists]


def stalled_client():
    """Asks for large pages, and reads none of them."""
    client = Client(ARTISTS[0])
    client.stream.write((json.dumps({"op": "layer", "session": "s", "limit": 1000}) + "\n").encode() * 100)
    client.stream.flush()
    return client


with running_server(MEMORY), ThreadPoolExecutor() as pool:
    record_the_shapes(Client(ARTISTS[0]))
    expected = answers()
    bo = Client(ARTISTS[1])
    bo.must("open", session="s")
    meanwhile = pool.submit(answers)
    assert "memory" in bo.fill_the_server()["message"]
    assert meanwhile.result() == expected

with running_server(MEMORY):
    stalled = [stalled_client() for _ in range(20)]
    assert answers() == expected

    # A write that's too large to work out is refused for what it lacks, like one that can't be saved.
    refusal = Client(ARTISTS[0]).ask("restore", session="s", **{"from": {"revision": 0}})
    assert refusal["error"] == "full" and "memory" in refusal["message"]
