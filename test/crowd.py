#!/usr/bin/env python3
"""A crowd that never reads its replies mustn't cost anybody else their game.

The server has little memory here, so it has to turn the crowd away before that runs out.
"""
import contextlib

from harness import Full, connect, join_empty_town, read_through, running_server, start_game

MEMORY = "32M"
MAX_CROWD = 900  # This many wouldn't fit in MEMORY.


def stranger_who_never_reads(_town):
    client = connect()
    client.sendall(b"help\n" * 4000)
    return client


def member_who_never_reads(town):
    client = join_empty_town("idler", town)
    client.sendall(b"help\n" * 4000)
    return client


def member_whose_outbox_fills(town):
    """Each visit tells the town about 300 bytes, which nearly fills a 64 KB outbox."""
    client = member_who_never_reads(town)
    # Visitors may be turned away before members are, and then the outbox stays as it is.
    with contextlib.suppress(Full):
        for _ in range(200):
            with connect() as visitor:
                visitor.sendall(f"join anoisyvisitor {town}\nstart\nquit\n".encode())
                read_through(visitor, b"Goodbye.\n")
    return client


def check_game_survives(arrive):
    with running_server(seed=7, memory=MEMORY), contextlib.ExitStack() as clients:
        ann, bob = map(clients.enter_context, start_game("belfry", "G"))
        for size in range(MAX_CROWD):
            try:
                clients.enter_context(arrive(f"town{size}"))
            except Full:
                break
            ann.sendall(b"look\n")
            read_through(ann, b"Waiting for bob.\n")
        else:
            raise AssertionError("nobody was turned away")

        assert size >= 20, f"only {size} got in"
        bob.sendall(b"challenge\n")
        for player, ending in [(ann, b"register NOTES.\n"), (bob, b"Waiting for ann.\n")]:
            assert b"ann is fined 10 points.\n" in read_through(player, ending)
        print(f"{arrive.__name__}: {size} got in")


# These are the ways in which a client can leave the server holding memory for it.
for kind in [stranger_who_never_reads, member_who_never_reads, member_whose_outbox_fills]:
    check_game_survives(kind)
