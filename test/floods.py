#!/usr/bin/env python3
"""A flood that's too large for a simulated network mustn't cost a player their game."""
import threading
import time

from harness import connect, read_through, running_server, start_game

TOO_MANY = b"Too many visitors to announce. To see who's here, type: look\n"


def check_visitors():
    ann, bob = start_game("belfry", "GG")
    bob.sendall(b"challenge\nregister C\n")
    read_through(ann, b"or challenge.\n")
    for _ in range(20_000):
        with connect() as visitor:
            visitor.sendall(b"join eve\nquit\n")
            assert read_through(visitor, b"Goodbye.\n").startswith(b"Welcome to belfry.\n")
            assert visitor.recv(1) == b""

    ann.sendall(b"register GG\n")
    news = b"eve arrives.\neve leaves.\n" * 10 + TOO_MANY + b"\nann registers GG for 5 points.\n"
    assert read_through(ann, b"Waiting for bob.\n").startswith(news)


def check_long_line():
    """The line is far more than a connection may hold, and never pauses until the news has come."""
    ann, bob = start_game("harbor", "GG")
    is_under_way, has_news = threading.Event(), threading.Event()

    def send_line():
        megabytes = 0
        while not has_news.is_set():
            ann.sendall(b" " * (1 << 20))
            megabytes += 1
            if megabytes == 20:
                is_under_way.set()
        ann.sendall(b"quit\nlook\n")

    threading.Thread(target=send_line, daemon=True).start()
    assert is_under_way.wait(30), "the line wasn't read"
    began = time.monotonic()
    bob.sendall(b"register C\n")
    assert read_through(ann, b"or challenge.\n").startswith(b"\nbob registers C for 8 points.\n")
    assert time.monotonic() - began < 2
    has_news.set()
    heard = read_through(ann, b"or challenge.\n")
    assert heard.startswith(b"Sorry. That line is too long.\nHere now: ann, bob.\n"), heard


with running_server(seed=7):
    check_visitors()
    check_long_line()
