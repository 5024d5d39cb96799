#!/usr/bin/env python3
"""Records many takes of large uncommitted layers, and measures the memory and the data folder."""
import shutil

from harness import ARTISTS, Client, folder_size, memory_of, running_server, timed

MB = 1_000_000


def begin_layer(artist, prefix):
    client = Client(artist)
    client.must("open", session="s")
    client.add_all([{"name": f"{prefix}{i}", "properties": {"color": "red"}} for i in range(9000)])
    return client


def change_and_record(client, name, watts, take):
    client.must("set", session="s", name=name, properties={"watts": watts})
    client.must("record", session="s", name=take)


def expect_take(client, take, name, watts):
    assert client.must("get", take=take, name=name)["item"]["properties"] == {"color": "red", "watts": watts}


def expect_little_growth(server, before):
    memory, disk = memory_of(server) - before[0], folder_size() - before[1]
    print(f"memory grew by {memory / MB:.1f} MB, and the data folder by {disk / MB:.1f} MB")
    assert memory < 20 * MB and disk < 20 * MB


def one_artist_records_all_day():
    with running_server() as server:
        ann = begin_layer(ARTISTS[0], "o")
        change_and_record(ann, "o0", 0, "k0")
        before = memory_of(server), folder_size()
        with timed("record 199 more takes"):
            for k in range(1, 200):
                change_and_record(ann, "o0", k, f"k{k}")
        expect_little_growth(server, before)

    with running_server() as server:
        expect_little_growth(server, before)
        ann = Client(ARTISTS[0])
        with timed("list all 200"):
            for k in range(200):
                expect_take(ann, f"k{k}", "o0", k)
                assert sum(1 for _ in ann.items("list", take=f"k{k}")) == 9000


def two_artists_record_in_turn():
    def take_turns(ann, bo, numbers):
        for k in numbers:
            change_and_record(ann, "o0", k, f"k{k}")
            change_and_record(bo, "p0", k, f"b{k}")

    with running_server() as server:
        ann, bo = begin_layer(ARTISTS[0], "o"), begin_layer(ARTISTS[1], "p")
        take_turns(ann, bo, [0])
        before = memory_of(server), folder_size()
        take_turns(ann, bo, range(1, 50))

    with running_server() as server:
        ann, bo = Client(ARTISTS[0]), Client(ARTISTS[1])
        take_turns(ann, bo, range(50, 100))
        for k in range(100):
            bo.must("record", take="k0", name=f"copy{k}")
        expect_little_growth(server, before)
        for k in range(100):
            expect_take(bo, f"k{k}", "o0", k)
            expect_take(ann, f"b{k}", "p0", k)
            expect_take(ann, f"copy{k}", "o0", 0)


for day in [one_artist_records_all_day, two_artists_record_in_turn]:
    day()
    shutil.rmtree("data")
