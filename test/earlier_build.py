#!/usr/bin/env python3
"""Opens a data folder that the build of commit 0f5a18f saved, and expects that build's replies.

replies.txt has each request and then its reply. Don't update either file to match a change.
"""
import json
import pathlib
import subprocess

from harness import ARTISTS, Client, running_server

GIVEN = pathlib.Path(__file__).parent / "earlier_build"
LINES = (GIVEN / "replies.txt").read_bytes().splitlines(keepends=True)
EXCHANGES = [(json.loads(request), reply) for request, reply in zip(LINES[::2], LINES[1::2])]
OF_TAKES = [(request, reply) for request, reply in EXCHANGES if "take" in request]

subprocess.run(["tar", "--no-same-owner", "-xzf", GIVEN / "data.tar.gz"], check=True)

with running_server():
    ann = Client(ARTISTS[0])
    for request, reply in EXCHANGES:
        assert ann.send(**request) == reply, request

    # The session that recorded them carries on.
    saw = {}
    for watts in range(3):
        ann.must("set", session="s", name="lamp", properties={"watts": watts})
        ann.must("record", session="s", name=f"new{watts}")
        saw[f"new{watts}"] = ann.digest(session="s")
    ann.must("commit", session="s")
    ann.must("close", session="s")
    for take in {request["take"] for request, _ in OF_TAKES}:
        ann.must("record", take=take, name=f"copy-of-{take}")

with running_server():
    bo = Client(ARTISTS[1])
    for request, reply in OF_TAKES:
        assert bo.send(**request) == reply, request
        assert bo.send(**{**request, "take": f"copy-of-{request['take']}"}) == reply, request
    for take, digest in saw.items():
        assert bo.digest(take=take) == digest
    bo.must("open", session="s", take="first")
    assert bo.digest(session="s") == bo.digest(take="first")

    # That build lost this object by underflow. Only its own takes still do.
    bo.must("commit", session="s", force=True)
    bo.must("record", name="of-the-stage")
    camera = {"position": [0, 0, 0], "lens": [20, 1, 1, 100]}
    for source in [{"take": "first"}, {"take": "new0"}, {"take": "of-the-stage"}, {"session": "s"}, {}]:
        seen = [item["name"] for item in bo.items("visible", camera=camera, **source)]
        assert ("askew" in seen) == (source != {"take": "first"}), source

    # Its takes can be compared and restored.
    bo.must("set", session="s", name="lamp", properties={"watts": "new"})
    bo.must("commit", session="s")
    for take in {request["take"] for request, _ in OF_TAKES}:
        since = {"from": {"take": take}}
        bo.must("open", session=take)
        assert "lamp" in [item["name"] for item in bo.items("diff", **since, to={})]
        bo.must("restore", session=take, **since)
        assert bo.listed_bytes(session=take) == bo.listed_bytes(take=take)
        assert list(bo.items("diff", **since, to={"session": take})) == []
