"""What the scripts share: running the built server, and talking to it over real sockets.

PROGRAM is the server's path, and PORT is a free port. This file has no #! line, so it isn't run.
"""
import contextlib
import os
import socket
import subprocess

PROGRAM = os.environ["PROGRAM"]
HOST, PORT = "127.0.0.1", int(os.environ["PORT"])


class Full(Exception):
    """The server turned a client away."""


@contextlib.contextmanager
def running_server(seed=None, memory=None):
    """The server is listening inside the block, and has to stop cleanly at its end."""
    command = [PROGRAM, "--listen", f"{HOST}:{PORT}"]
    if seed is not None:
        command += ["--seed", str(seed)]
    environment = dict(os.environ, STET_MEMORY=memory) if memory else None
    with subprocess.Popen(command, stdout=subprocess.PIPE, env=environment) as server:
        try:
            assert server.stdout.readline().startswith(b"listening")
            yield
        finally:
            server.terminate()
    assert server.returncode == 0


def narrow_socket(buffer_size):
    """Small buffers in the network leave it to the server to hold what isn't read."""
    client = socket.socket()
    client.settimeout(30)
    client.setsockopt(socket.SOL_SOCKET, socket.SO_RCVBUF, buffer_size)
    client.setsockopt(socket.IPPROTO_TCP, socket.TCP_MAXSEG, 536)
    client.connect((HOST, PORT))
    return client


def read_through(client, ending):
    """Reads until what has come ends with `ending`, and returns all of it."""
    heard = b""
    while not heard.endswith(ending):
        more = client.recv(4096)
        assert more, f"the server hung up after: {heard[-200:]}"
        heard += more
        if b"The server is full." in heard:
            raise Full
    return heard


def connect():
    """Returns a client who has been greeted."""
    client = narrow_socket(2048)
    read_through(client, b"type: help\n")
    return client


def join_empty_town(name, town):
    client = connect()
    client.sendall(f"join {name} {town}\n".encode())
    read_through(client, b"invite NAME\n")
    return client


def start_game(town, notes):
    """Returns ann and bob. She has registered these notes, and it's his turn. It needs seed 7."""
    ann, bob = join_empty_town("ann", town), connect()
    bob.sendall(f"join bob {town}\n".encode())
    read_through(bob, b"type: start\n")
    ann.sendall(f"start\nregister {notes}\n".encode())
    read_through(ann, b"Waiting for bob.\n")
    read_through(bob, b"or challenge.\n")
    return ann, bob
