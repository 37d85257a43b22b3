#!/usr/bin/env python3
"""A crowd that never reads its replies mustn't cost anybody else their game.

The server has little memory here, so it has to turn the crowd away before that runs out.
"""
import contextlib
import os
import socket
import subprocess

PORT = int(os.environ["PORT"])
MEMORY = "32M"
MAX_CROWD = 900  # This many wouldn't fit in MEMORY.


class Full(Exception):
    """The server turned a client away."""


def read_through(client, ending):
    heard = b""
    while ending not in heard:
        more = client.recv(4096)
        assert more, f"the server hung up after: {heard}"
        heard += more
        if b"The server is full." in heard:
            raise Full


def connect():
    """Small buffers in the network leave it to the server to hold what isn't read."""
    client = socket.socket()
    client.settimeout(30)
    client.setsockopt(socket.SOL_SOCKET, socket.SO_RCVBUF, 2048)
    client.setsockopt(socket.IPPROTO_TCP, socket.TCP_MAXSEG, 536)
    client.connect(("127.0.0.1", PORT))
    read_through(client, b"type: help\n")
    return client


def join(name, town):
    client = connect()
    client.sendall(f"join {name} {town}\n".encode())
    read_through(client, b"type: start\n")
    return client


def stranger_who_never_reads(_town):
    client = connect()
    client.sendall(b"help\n" * 4000)
    return client


def member_who_never_reads(town):
    client = join("idler", town)
    client.sendall(b"help\n" * 4000)
    return client


def member_whose_outbox_fills(town):
    """Each visit tells the town about 300 bytes, which nearly fills a 64 KB outbox."""
    client = member_who_never_reads(town)
    # Visitors may be turned away before members are, and then the outbox stays as it is.
    with contextlib.suppress(Full):
        for _ in range(200):
            with connect() as visitor:
                visitor.sendall(f"join anoisyvisitor {town}\nstart\nquit\n".encode())
                read_through(visitor, b"Goodbye.\n")
    return client


@contextlib.contextmanager
def small_server():
    command = [os.environ["PROGRAM"], "--listen", f"127.0.0.1:{PORT}", "--seed", "7"]
    environment = dict(os.environ, STET_MEMORY=MEMORY)
    with subprocess.Popen(command, stdout=subprocess.PIPE, env=environment) as server:
        try:
            assert server.stdout.readline().startswith(b"listening")
            yield
        finally:
            server.terminate()
    assert server.returncode == 0


def check_game_survives(arrive):
    with small_server(), contextlib.ExitStack() as clients:
        ann, bob = (clients.enter_context(join(name, "belfry")) for name in ["ann", "bob"])
        ann.sendall(b"start\nregister G\n")
        read_through(ann, b"Waiting for bob.\n")

        for size in range(MAX_CROWD):
            try:
                clients.enter_context(arrive(f"town{size}"))
            except Full:
                break
            ann.sendall(b"look\n")
            read_through(ann, b"Waiting for bob.\n")
        else:
            raise AssertionError("nobody was turned away")

        assert size >= 20, f"only {size} got in"
        bob.sendall(b"challenge\n")
        for player in [ann, bob]:
            read_through(player, b"ann is fined 10 points.\n")
        print(f"{arrive.__name__}: {size} got in")


# These are the ways in which a client can leave the server holding memory for it.
for kind in [stranger_who_never_reads, member_who_never_reads, member_whose_outbox_fills]:
    check_game_survives(kind)
