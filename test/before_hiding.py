#!/usr/bin/env python3
"""Opens a data folder that the build of commit d7be491 saved, when `hidden` could be any value.

On its stage, `hidden` is true on the wall, which has a clock under it, and on the prop of the panel
and the door. The door's own is "yes", and it has a knob under it. The first artist's session sets
the knob's to 1, and adds a rug with [1]. There's a take of each scene.

replies.txt has each request and then that build's reply. Don't update either file to match a change.
"""
from harness import ARTISTS, Client, running_server
from setups import copy_takes, expect_replies, unpack_old_data

EXCHANGES = unpack_old_data("before_hiding")

with running_server():
    ann, bo = Client(ARTISTS[0]), Client(ARTISTS[1])
    of_copies = copy_takes(bo, EXCHANGES)

    # Outside those takes, true hides and no other value does.
    bo.must("open", session="s", take="of-the-stage")
    bo.must("record", revision=1, name="new-of-the-stage")
    ann.must("record", session="s", name="new-of-a-session")
    assert bo.in_view() == bo.in_view(session="s") == ["door", "knob"]
    assert ann.in_view(session="s") == ["door", "knob", "rug"]

    # The other values can't be given again, but they stop no other work.
    assert bo.ask("set", session="s", name="door", properties={"hidden": "yes"})["error"] == "invalid"
    bo.must("set", session="s", name="door", properties={"color": "red"})
    bo.must("place", session="s", name="door", position=[4, 0, -10])
    bo.must("move", session="s", name="door", parent="cam")
    bo.must("commit", session="s")
    ann.must("commit", session="s")
    ann.must("set", session="s", name="door", properties={"hidden": None})
    assert ann.in_view(session="s") == ["rug"]
    ann.must("revert", session="s", names=["door"])
    ann.must("restore", session="s", names=["door"], **{"from": {"take": "of-a-session"}})
    assert ann.listed_bytes(session="s") == ann.listed_bytes(take="of-a-session")

with running_server():
    bo = Client(ARTISTS[1])
    assert bo.in_view(take="of-the-stage") == ["clock", "door", "knob", "panel"]
    expect_replies(bo, EXCHANGES + of_copies)
    assert bo.in_view(take="new-of-the-stage") == ["door", "knob"]
    assert bo.in_view(take="new-of-a-session") == ["door", "knob", "rug"]
