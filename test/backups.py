#!/usr/bin/env python3
"""Backs up the data folder and restores it, as README.md says to."""
import os
import pathlib
import subprocess

from harness import ARTISTS, Client, running_server


def record(client, take):
    client.add_all([{"name": f"for-{take}"}])
    client.must("record", session="s", name=take)
    return client.digest(take=take)


with running_server() as server:
    ann = Client(ARTISTS[0])
    ann.must("open", session="s")
    backed_up = {take: record(ann, take) for take in ["1A", "1B", "1C"]}
    server.terminate()
    assert server.wait(30) == 0

subprocess.run("cp -a data backup", shell=True, check=True)
with running_server():
    for take in ["2A", "2B"]:
        record(Client(ARTISTS[0]), take)

# That server was killed. Now its journal is cut short, partway through the work for 2B.
journal = max(pathlib.Path("data").glob("state.[01]"), key=os.path.getsize)
os.truncate(journal, journal.read_bytes().index(b"for-2B"))
with running_server():
    assert [take["name"] for take in Client(ARTISTS[0]).items("takes")] == ["1A", "1B", "1C", "2A"]

subprocess.run("mv data data.damaged && cp -a backup data", shell=True, check=True)
with running_server():
    ann = Client(ARTISTS[0])
    assert {take["name"]: ann.digest(take=take["name"]) for take in ann.items("takes")} == backed_up
    assert record(ann, "2A") == ann.digest(session="s")
