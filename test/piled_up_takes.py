#!/usr/bin/env python3
"""Reading a take or a session mustn't get slower as takes pile up."""
import time

from harness import ARTISTS, Client, running_server


def seconds_to_list(client, **source):
    def once():
        began = time.monotonic()
        for _ in client.items("list", **source):
            pass
        return time.monotonic() - began

    return min(once() for _ in range(20))


def pile_up_takes(client):
    """Every take has names of its own. The first and the last have just one."""
    client.must("open", session="s")
    client.add_all([{"name": "only"}])
    client.must("record", session="s", name="first")
    at_first = seconds_to_list(client, take="first")
    for k in range(40):
        names = [f"passing{k}.{i}" for i in range(5000)]
        client.add_all([{"name": name} for name in names])
        client.must("record", session="s", name=f"between{k}")
        client.must("revert", session="s", names=names)
    client.must("record", session="s", name="last")
    for source in [{"take": "first"}, {"take": "last"}, {"session": "s"}]:
        # This leaves room for a busy machine. Stepping over the other takes' names takes far longer.
        assert seconds_to_list(client, **source) < 5 * at_first + 0.01, source


with running_server():
    pile_up_takes(Client(ARTISTS[0]))
