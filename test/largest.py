#!/usr/bin/env python3
"""Runs the built server on the largest inputs that it allows, over real sockets and files.

This client shares no code with the server, so it also shows that zlib's checksums are the right
ones.
"""
import random
import zlib

from helpers.client import BLOCK, LARGEST, call, check_download, declare, put_until_link_drops, upload
from helpers.server import running


def sealed(record):
    return record + zlib.crc32(record).to_bytes(4, "little")


original = random.Random(1).randbytes(LARGEST)

# What arrived of an upload outlasts a dropped link, and then a crash.
with running(ends_in_crash=True):
    first = declare("base.dwg", original)
    put_until_link_drops(f"/revisions/{first['id']}/bytes/0", original, 1_000_003)

with running():
    missing = call("GET", f"/revisions/{first['id']}")["missing"]
    assert missing == [{"offset": 1_000_003, "length": LARGEST - 1_000_003}], missing
    assert upload(first, 1_000_003, original[1_000_003:])["status"] == "released"
    check_download(first, original)

    # An insertion moves every later byte, and costs one block.
    revised = (original[:5_000] + b"new breaker" + original[5_000:])[:LARGEST]
    second = declare("base.dwg", revised)
    assert second["missing"] == [{"offset": BLOCK, "length": BLOCK}], second["missing"]
    assert upload(second, BLOCK, revised[BLOCK : 2 * BLOCK])["status"] == "released"
    check_download(second, revised)

    # Every block is found, but the whole doesn't match.
    other = b"?" + original[1:]
    third = declare("base.dwg", other, described=original, block_size=1 << 20)
    assert third["requested_afresh_bytes"] == third["missing_bytes"] == LARGEST
    call("DELETE", f"/revisions/{third['id']}")

    # The most gaps that a file can start with, over the longest timetable.
    striped = bytearray(original)
    for at in range(0, LARGEST, 2 * BLOCK):
        striped[at + 9] ^= 1
    fourth = declare("base.dwg", striped)
    assert len(fourth["missing"]) == 8_192
    call("PUT", "/contacts", {"contacts": [
        {"starts_at": f"{3000 + year}-01-01T00:00:00Z", "seconds": 600, "bytes_per_second": 70}
        for year in range(1_000)
    ]})
    plan = call("GET", "/plan")
    planned = [[portion["length"] for portion in contact["portions"]] for contact in plan["contacts"]]
    assert all(sum(lengths) + 512 * len(lengths) <= 600 * 70 for lengths in planned)
    assert sum(map(sum, planned)) == LARGEST // 2 and plan["unscheduled_bytes"] == 0
    packed = call("GET", "/plan?packed=true")
    packs = [[pack["ranges"] for pack in contact["packs"]] for contact in packed["contacts"]]
    lengths = [[length for _, length in ranges] for [ranges] in filter(None, packs)]
    assert all(512 + sum(each) + 8 * len(each) <= 600 * 70 for each in lengths)
    assert sum(map(sum, lengths)) == LARGEST // 2 and packed["unscheduled_bytes"] == 0
    done = upload(fourth, 0, striped)
    assert done["reused_bytes"] == done["uploaded_bytes"] == LARGEST // 2
    check_download(fourth, striped)

    # Searching again finds every other block, and then all the rest.
    assert declare("copy.dwg", striped)["missing_bytes"] == LARGEST
    upload(declare("original.dwg", original), 0, original)
    assert declare("copy.dwg", striped, related=["original.dwg"])["missing"] == fourth["missing"]
    copied = declare("copy.dwg", striped, related=["base.dwg"])
    assert copied["reused_bytes"] == LARGEST
    check_download(copied, striped)

    # Records that end in their own CRC-32 give every block the same rolling checksum.
    records = b"".join(sealed(original[at : at + 60]) for at in range(0, LARGEST, 64))
    upload(declare("records.bin", records), 0, records)
    middle = LARGEST // 2
    inserted = (records[:middle] + sealed(bytes(60)) + records[middle:])[:LARGEST]
    assert declare("records.bin", inserted)["missing"] == [{"offset": middle, "length": BLOCK}]

    # Hashing each of those false alarms at the largest block size would take hours.
    unrelated = b"".join(sealed(original[at + 4 : at + 64]) for at in range(0, LARGEST, 64))
    assert declare("records.bin", unrelated, block_size=1 << 20)["missing_bytes"] == LARGEST
