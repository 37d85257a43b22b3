#!/usr/bin/env python3
"""A server that can't start says why on standard error alone, and exits with the right code."""
import socket
import subprocess

from harness import HOST, PORT, PROGRAM

ADDRESS = f"{HOST}:{PORT}"


def check_refusal(arguments, exit_code, reason):
    ended = subprocess.run([PROGRAM, *arguments], capture_output=True, text=True, timeout=30)
    assert ended.returncode == exit_code, ended
    assert reason in ended.stderr, ended
    assert ended.stdout == "", ended


check_refusal([], 2, "--listen")
check_refusal(["--listen", ADDRESS, "--seed", "x"], 2, "--seed")
with socket.create_server((HOST, PORT)):
    check_refusal(["--listen", ADDRESS], 1, "in use")
