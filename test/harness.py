"""Starts the built server and talks to it, for the scripts in this folder."""
import contextlib
import hashlib
import itertools
import json
import os
import socket
import subprocess
import time

PORT = int(os.environ["PORT"])
ARTISTS = [f"artist{i}" for i in range(40)]


def token_of(artist):
    return f"the-secret-token-of-{artist}"


@contextlib.contextmanager
def running_server(memory=None, tokens=None):
    tokens = tokens or ",".join(f"{artist}:{token_of(artist)}" for artist in ARTISTS)
    server = subprocess.Popen(
        [os.environ["PROGRAM"], "--listen", f"127.0.0.1:{PORT}"],
        env={**os.environ, "TOKENS": tokens} | ({"STET_MEMORY": str(memory)} if memory else {}),
        stdout=subprocess.PIPE,
    )
    try:
        with timed("start"):
            assert server.stdout.readline().startswith(b"listening")
        yield server
    finally:
        server.kill()
        server.wait()


@contextlib.contextmanager
def timed(what):
    began = time.monotonic()
    yield
    print(f"{time.monotonic() - began:7.3f} s  {what}", flush=True)


class Client:
    def __init__(self, artist):
        self.stream = socket.create_connection(("127.0.0.1", PORT), timeout=120).makefile("rwb")
        self.must("hello", token=token_of(artist))

    def send(self, op, **fields):
        self.stream.write(json.dumps({"op": op, **fields}, separators=(",", ":")).encode() + b"\n")
        self.stream.flush()
        return self.stream.readline()

    def ask(self, op, **fields):
        return json.loads(self.send(op, **fields))

    def must(self, op, **fields):
        reply = self.ask(op, **fields)
        assert reply["ok"], reply
        return reply

    def items(self, op, **fields):
        cursor = None
        while True:
            page = self.must(op, limit=1000, cursor=cursor, **fields)
            yield from page["items"]
            if (cursor := page["next"]) is None:
                return

    def names(self, **source):
        return [item["name"] for item in self.items("list", **source)]

    def in_view(self, **source):
        return [item["name"] for item in self.items("visible", camera="cam", **source)]

    def add_all(self, objects, per_request=5000):
        for at in range(0, len(objects), per_request):
            self.must("add", session="s", objects=objects[at : at + per_request])

    def commit_all(self, objects):
        for at in range(0, len(objects), 10_000):
            self.add_all(objects[at : at + 10_000])
            self.must("commit", session="s")

    def fill_the_server(self):
        """Returns the refusal."""
        for batch in itertools.count():
            objects = [{"name": f"filler{batch}.{i}"} for i in range(2000)]
            reply = self.ask("add", session="s", objects=objects)
            if reply["ok"]:
                reply = self.ask("commit", session="s")
            if not reply["ok"]:
                assert reply["error"] == "full", reply
                return reply

    def listed_bytes(self, **source):
        """Returns a scene's items as they were sent, since Python reads -0 as 0."""
        pages, cursor = [], None
        while True:
            reply = self.send("list", limit=1000, cursor=cursor, **source)
            pages.append(reply.partition(b'"items":[')[2].rpartition(b'],"next":')[0])
            if (cursor := json.loads(reply)["next"]) is None:
                return b",".join(page for page in pages if page)

    def digest(self, **source):
        return hashlib.sha256(json.dumps(list(self.items("list", **source))).encode()).hexdigest()


class HurriedClient(Client):
    """Fails if any one reply takes 10 s, to catch a request that stalls or waits for memory."""

    def send(self, op, **fields):
        began = time.monotonic()
        reply = super().send(op, **fields)
        assert time.monotonic() - began < 10, op
        return reply


def memory_of(server):
    return int(subprocess.check_output(["ps", "-o", "rss=", "-p", str(server.pid)])) * 1024


def folder_size():
    return sum(entry.stat().st_size for entry in os.scandir("data"))
