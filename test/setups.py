"""The sets and the saved data that several scripts in this folder begin with."""
import json
import pathlib
import subprocess

TREES = [f"tree{i}" for i in range(100_000)]
FOREST = sorted(["forest"] + TREES)

# A node may have 64 properties in 4,096 bytes of JSON. These take 3,969, and with one more number
# in each they would take 4,097.
NUMBERS_PER_PROPERTY = 27
LARGEST_PROPERTIES = {f"p{i:02}": [0] * NUMBERS_PER_PROPERTY for i in range(64)}


def plant_the_forest(client):
    """Commits an object named "forest", with all of the trees under it."""
    client.commit_all([{"name": "forest"}] + [{"name": name, "parent": "forest"} for name in TREES])


def unpack_old_data(name):
    """Unpacks the data folder that an earlier build saved, from the folder of this name.

    Returns each request that was made of that build, with its reply."""
    given = pathlib.Path(__file__).parent / name
    subprocess.run(["tar", "--no-same-owner", "-xzf", given / "data.tar.gz"], check=True)
    lines = (given / "replies.txt").read_bytes().splitlines(keepends=True)
    return [(json.loads(request), reply) for request, reply in zip(lines[::2], lines[1::2])]


def expect_replies(client, exchanges):
    for request, reply in exchanges:
        assert client.send(**request) == reply, request


def copy_takes(client, exchanges):
    """Records a copy of each take that these requests read, and returns the same requests of the copies."""
    for take in {request["take"] for request, _ in exchanges}:
        client.must("record", take=take, name=f"copy-of-{take}")
    return [({**request, "take": f"copy-of-{request['take']}"}, reply) for request, reply in exchanges]
