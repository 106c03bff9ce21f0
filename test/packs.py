#!/usr/bin/env python3
"""Sends the built server the largest packs, and ones that zlib compressed and the link cut off."""
import gzip
import random
import time
import zlib

from helpers.client import LARGEST, call, check_download, declare, pack_of, put_until_link_drops, send_pack, upload
from helpers.server import running

GZIPPED = {"content-encoding": "gzip"}
random_bytes = random.Random(1).randbytes


def whole(file):
    return pack_of(file, [(0, len(file))])


def check_cut_off(name, file, sent):
    revision, body = declare(name, file), gzip.compress(whole(file))
    put_until_link_drops(f"/revisions/{revision['id']}/pack", body, sent, GZIPPED)
    kept = len(zlib.decompressobj(31).decompress(body[:sent])) - 8
    shown = call("GET", f"/revisions/{revision['id']}")
    assert shown["uploaded_bytes"] == kept, (shown, kept)
    assert shown["missing"] == [{"offset": kept, "length": len(file) - kept}]
    check_download(upload(revision, kept, file[kept:]), file)


def check_most_gaps():
    file = bytearray(random_bytes(16 << 20))
    upload(declare("striped.dwg", file, block_size=1_024), 0, file)
    for at in range(0, len(file), 2_048):
        file[at : at + 1_024] = random_bytes(1_024)
    revision = declare("striped.dwg", file, block_size=1_024)
    assert len(revision["missing"]) == 8_192
    body = gzip.compress(pack_of(file, [(it["offset"], it["length"]) for it in revision["missing"]]))
    began = time.monotonic()
    assert send_pack(revision, body, headers=GZIPPED)["uploaded_bytes"] == 8_388_608
    assert time.monotonic() - began < 10
    check_download(revision, file)


def check_largest():
    file = random_bytes(LARGEST)
    size = LARGEST // 10_000 + 1
    ranges = [(at, min(size, LARGEST - at)) for at in range(0, LARGEST, size)]
    assert len(ranges) == 10_000
    pack = pack_of(file, ranges)
    check_download(send_pack(declare("plain.dwg", file), pack), file)
    check_download(send_pack(declare("gzipped.dwg", file), gzip.compress(pack, 1), headers=GZIPPED), file)


def check_gigabytes_follow():
    file = random_bytes(100)
    revision = declare("bomb.dwg", file)
    body = gzip.compress(pack_of(file, [(0, 40)])) + gzip.compress(bytes(LARGEST)) * 64
    refusal = send_pack(revision, body, headers=GZIPPED, refused_with=400)
    assert refusal == {"error": "bad_pack", "message": "record 2 has a length of zero"}, refusal
    assert call("GET", f"/revisions/{revision['id']}")["uploaded_bytes"] == 40


with running():
    wire_list = b"".join(b"%05d\n" % number for number in range(40_000))
    for sent in range(4_990, 5_010):
        check_cut_off(f"list-{sent}.txt", wire_list, sent)
    check_cut_off("noise.dwg", random_bytes(4 << 20), 3_000_003)
    check_cut_off("blank.dwg", bytes(LARGEST), 60_000)  # The link is gone long before it's stored.
    check_most_gaps()
    check_largest()
    check_gigabytes_follow()
