#!/usr/bin/env python3
"""Runs the built server on the largest inputs that it allows, over real sockets and files.

This client shares no code with the server, so it also shows that zlib's checksums are the right
ones. The server's path is in PROGRAM, and a free port in PORT.
"""
import base64
import hashlib
import http.client
import json
import os
import random
import socket
import subprocess
import time
import zlib

PORT = int(os.environ["PORT"])
STATION, HEADQUARTERS = "station-token-for-tests", "headquarters-token-for-tests"
LARGEST = 64 << 20
BLOCK = LARGEST // 16_384


def start():
    tokens = {"STATION_TOKENS": f"elin:{STATION}", "HEADQUARTERS_TOKENS": f"hugo:{HEADQUARTERS}"}
    process = subprocess.Popen(os.environ["PROGRAM"], env=os.environ | tokens, stdout=subprocess.PIPE)
    assert process.stdout.readline(), "the server didn't start"
    return process


def call(method, path, body=None, token=STATION):
    headers = {"authorization": f"Bearer {token}"}
    if isinstance(body, dict):
        body, headers["content-type"] = json.dumps(body), "application/json"
    connection = http.client.HTTPConnection("127.0.0.1", PORT, timeout=300)
    began = time.monotonic()
    connection.request(method, path, body, headers)
    reply = connection.getresponse()
    content = reply.read()
    connection.close()
    print(f"{time.monotonic() - began:6.2f} s  {method} {path}")
    assert reply.status < 300, (reply.status, content)
    return json.loads(content) if "json" in reply.getheader("content-type", "") else content


def declare(name, file, described=None, block_size=BLOCK):
    described = described or file
    blocks = (described[at : at + block_size] for at in range(0, len(described), block_size))
    packed = b"".join(zlib.crc32(b).to_bytes(4, "big") + hashlib.sha256(b).digest()[:8] for b in blocks)
    return call("POST", "/revisions", {
        "name": name,
        "length": len(file),
        "sha256": hashlib.sha256(file).hexdigest(),
        "block_size": block_size,
        "blocks": base64.b64encode(packed).decode(),
    })


def sealed(record):
    return record + zlib.crc32(record).to_bytes(4, "little")


def upload(revision, offset, content):
    return call("PUT", f"/revisions/{revision['id']}/bytes/{offset}", content)


def check_download(revision, file):
    assert call("GET", f"/revisions/{revision['id']}/content", token=HEADQUARTERS) == file


def upload_until_link_drops(revision, file, sent):
    head = (
        f"PUT /revisions/{revision['id']}/bytes/0 HTTP/1.1\r\nhost: localhost\r\n"
        f"authorization: Bearer {STATION}\r\ncontent-length: {len(file)}\r\n\r\n"
    )
    with socket.create_connection(("127.0.0.1", PORT), timeout=300) as link:
        link.sendall(head.encode() + file[:sent])
        link.shutdown(socket.SHUT_WR)
        link.recv(1)  # The server answers or hangs up once it has saved what came.


original = random.Random(1).randbytes(LARGEST)
server = start()
try:
    # What arrived of an upload outlasts a dropped link, and then a crash.
    first = declare("base.dwg", original)
    upload_until_link_drops(first, original, 1_000_003)
    server.kill()
    server.wait()
    server = start()
    missing = call("GET", f"/revisions/{first['id']}")["missing"]
    assert missing == [{"offset": 1_000_003, "length": LARGEST - 1_000_003}], missing
    assert upload(first, 1_000_003, original[1_000_003:])["status"] == "released"
    check_download(first, original)

    # An insertion moves every later byte, and costs one block.
    revised = (original[:5_000] + b"new breaker" + original[5_000:])[:LARGEST]
    second = declare("base.dwg", revised)
    assert second["missing"] == [{"offset": BLOCK, "length": BLOCK}], second["missing"]
    assert upload(second, BLOCK, revised[BLOCK : 2 * BLOCK])["status"] == "released"
    check_download(second, revised)

    # Every block is found, but the whole doesn't match.
    other = b"?" + original[1:]
    third = declare("base.dwg", other, described=original, block_size=1 << 20)
    assert third["requested_afresh_bytes"] == third["missing_bytes"] == LARGEST
    call("DELETE", f"/revisions/{third['id']}")

    # The most gaps that a file can start with, over the longest timetable.
    striped = bytearray(original)
    for at in range(0, LARGEST, 2 * BLOCK):
        striped[at + 9] ^= 1
    fourth = declare("base.dwg", striped)
    assert len(fourth["missing"]) == 8_192
    call("PUT", "/contacts", {"contacts": [
        {"starts_at": f"{3000 + year}-01-01T00:00:00Z", "seconds": 600, "bytes_per_second": 70}
        for year in range(1_000)
    ]})
    plan = call("GET", "/plan")
    planned = [[portion["length"] for portion in contact["portions"]] for contact in plan["contacts"]]
    assert all(sum(lengths) + 512 * len(lengths) <= 600 * 70 for lengths in planned)
    assert sum(map(sum, planned)) == LARGEST // 2 and plan["unscheduled_bytes"] == 0
    done = upload(fourth, 0, striped)
    assert done["reused_bytes"] == done["uploaded_bytes"] == LARGEST // 2
    check_download(fourth, striped)

    # Records that end in their own CRC-32 give every block the same rolling checksum.
    records = b"".join(sealed(original[at : at + 60]) for at in range(0, LARGEST, 64))
    upload(declare("records.bin", records), 0, records)
    middle = LARGEST // 2
    inserted = (records[:middle] + sealed(bytes(60)) + records[middle:])[:LARGEST]
    assert declare("records.bin", inserted)["missing"] == [{"offset": middle, "length": BLOCK}]

    # Hashing each of those false alarms at the largest block size would take hours.
    unrelated = b"".join(sealed(original[at + 4 : at + 64]) for at in range(0, LARGEST, 64))
    assert declare("records.bin", unrelated, block_size=1 << 20)["missing_bytes"] == LARGEST

    server.terminate()
    assert server.wait(60) == 0, "the server didn't stop cleanly"
finally:
    server.kill()
