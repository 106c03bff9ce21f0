#!/usr/bin/env python3
"""Withdraws the largest file from the built server, after sending it in very small records."""
import random

from helpers.client import LARGEST, call, declare, pack_of, send_pack
from helpers.server import running

file = random.Random(1).randbytes(LARGEST)


def send_nearly_all(revision, size):
    end = LARGEST - 1_000
    for first in range(0, end, 10_000 * size):
        offsets = range(first, min(first + 10_000 * size, end), size)
        send_pack(revision, pack_of(file, [(at, min(size, end - at)) for at in offsets]))


def check_is_gone(revision):
    call("GET", f"/revisions/{revision['id']}", refused_with=404)
    assert call("GET", "/plan")["unscheduled_bytes"] == 0
    call("GET", "/healthz")


def check_withdrawal(record_size):
    with running():
        revision = declare("lines.txt", file)
        send_nearly_all(revision, record_size)
        call("DELETE", f"/revisions/{revision['id']}")
        check_is_gone(revision)
    with running():
        check_is_gone(revision)


if __name__ == "__main__":
    check_withdrawal(record_size=48)
