#!/usr/bin/env python3
"""Opens a data folder that the build of commit 0f5a18f saved, and expects that build's replies.

replies.txt has each request and then its reply. Don't update either file to match a change.
"""
from harness import ARTISTS, Client, running_server
from setups import copy_takes, expect_replies, unpack_old_data

EXCHANGES = unpack_old_data("earlier_build")
OF_TAKES = [(request, reply) for request, reply in EXCHANGES if "take" in request]

with running_server():
    ann = Client(ARTISTS[0])
    expect_replies(ann, EXCHANGES)

    # The session that recorded them carries on.
    saw = {}
    for watts in range(3):
        ann.must("set", session="s", name="lamp", properties={"watts": watts})
        ann.must("record", session="s", name=f"new{watts}")
        saw[f"new{watts}"] = ann.digest(session="s")
    ann.must("commit", session="s")
    ann.must("close", session="s")
    of_copies = copy_takes(ann, OF_TAKES)

with running_server():
    bo = Client(ARTISTS[1])
    expect_replies(bo, OF_TAKES + of_copies)
    for take, digest in saw.items():
        assert bo.digest(take=take) == digest
    bo.must("open", session="s", take="first")
    assert bo.digest(session="s") == bo.digest(take="first")

    # That build lost this object by underflow. Only its own takes still do.
    bo.must("commit", session="s", force=True)
    bo.must("record", name="of-the-stage")
    camera = {"position": [0, 0, 0], "lens": [20, 1, 1, 100]}
    for source in [{"take": "first"}, {"take": "new0"}, {"take": "of-the-stage"}, {"session": "s"}, {}]:
        seen = [item["name"] for item in bo.items("visible", camera=camera, **source)]
        assert ("askew" in seen) == (source != {"take": "first"}), source

    # Its takes can be compared and restored.
    bo.must("set", session="s", name="lamp", properties={"watts": "new"})
    bo.must("commit", session="s")
    for take in {request["take"] for request, _ in OF_TAKES}:
        since = {"from": {"take": take}}
        bo.must("open", session=take)
        assert "lamp" in [item["name"] for item in bo.items("diff", **since, to={})]
        bo.must("restore", session=take, **since)
        assert bo.listed_bytes(session=take) == bo.listed_bytes(take=take)
        assert list(bo.items("diff", **since, to={"session": take})) == []
