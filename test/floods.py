#!/usr/bin/env python3
"""A flood that's too large for a simulated network mustn't cost a player their game."""
import os
import socket
import subprocess
import threading
import time

PORT = int(os.environ["PORT"])
TOO_MANY = b"Too many visitors to announce. To see who's here, type: look\n"


def read_through(client, ending):
    heard = b""
    while not heard.endswith(ending):
        more = client.recv(4096)
        assert more, f"the server hung up after: {heard[-200:]}"
        heard += more
    return heard


def connect():
    """Small buffers in the network leave it to the server to hold what isn't read."""
    client = socket.socket()
    client.settimeout(30)
    client.setsockopt(socket.SOL_SOCKET, socket.SO_RCVBUF, 2048)
    client.setsockopt(socket.IPPROTO_TCP, socket.TCP_MAXSEG, 536)
    client.connect(("127.0.0.1", PORT))
    read_through(client, b"type: help\n")
    return client


def start_game(town):
    """Returns ann and bob. She has registered GG, and it's his turn."""
    ann, bob = connect(), connect()
    ann.sendall(f"join ann {town}\n".encode())
    read_through(ann, b"invite NAME\n")
    bob.sendall(f"join bob {town}\n".encode())
    read_through(bob, b"type: start\n")
    ann.sendall(b"start\nregister GG\n")
    read_through(ann, b"Waiting for bob.\n")
    read_through(bob, b"or challenge.\n")
    return ann, bob


def check_visitors():
    ann, bob = start_game("belfry")
    bob.sendall(b"challenge\nregister C\n")
    read_through(ann, b"or challenge.\n")
    for _ in range(20_000):
        with connect() as visitor:
            visitor.sendall(b"join eve\nquit\n")
            assert read_through(visitor, b"Goodbye.\n").startswith(b"Welcome to belfry.\n")
            assert visitor.recv(1) == b""

    ann.sendall(b"register GG\n")
    news = b"eve arrives.\neve leaves.\n" * 10 + TOO_MANY + b"\nann registers GG for 5 points.\n"
    assert read_through(ann, b"Waiting for bob.\n").startswith(news)


def check_long_line():
    """The line is far more than a connection may hold, and never pauses until the news has come."""
    ann, bob = start_game("harbor")
    is_under_way, has_news = threading.Event(), threading.Event()

    def send_line():
        megabytes = 0
        while not has_news.is_set():
            ann.sendall(b" " * (1 << 20))
            megabytes += 1
            if megabytes == 20:
                is_under_way.set()
        ann.sendall(b"quit\nlook\n")

    threading.Thread(target=send_line, daemon=True).start()
    assert is_under_way.wait(30), "the line wasn't read"
    began = time.monotonic()
    bob.sendall(b"register C\n")
    assert read_through(ann, b"or challenge.\n").startswith(b"\nbob registers C for 8 points.\n")
    assert time.monotonic() - began < 2
    has_news.set()
    heard = read_through(ann, b"or challenge.\n")
    assert heard.startswith(b"Sorry. That line is too long.\nHere now: ann, bob.\n"), heard


command = [os.environ["PROGRAM"], "--listen", f"127.0.0.1:{PORT}", "--seed", "7"]
with subprocess.Popen(command, stdout=subprocess.PIPE) as server:
    try:
        assert server.stdout.readline().startswith(b"listening")
        check_visitors()
        check_long_line()
    finally:
        server.terminate()
assert server.returncode == 0
