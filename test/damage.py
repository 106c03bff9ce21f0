#!/usr/bin/env python3
"""Damages the built server's data, and recovers by the steps that README.md shows."""
import random
import subprocess
import time
from pathlib import Path

from client import HEADQUARTERS, LARGEST, call, check_download, declare, readme_steps, start, stop, upload


def follow_readme(heading):
    subprocess.run(["sh", "-c", readme_steps(heading)], check=True)


def damage(file):
    flipped = 0
    for path in Path("data/store").glob("*.table"):
        stored = bytearray(path.read_bytes())
        if (at := stored.find(file[300_000:300_008])) >= 0:
            stored[at] ^= 1
            path.write_bytes(stored)
            flipped += 1
    assert flipped, "the bytes aren't in the store's tables"


def check_unhealthy():
    time.sleep(1)
    for _ in range(20):  # Each is a new connection, which any core may get.
        call("GET", "/healthz", refused_with=503)


random_bytes = random.Random(1).randbytes
panel, small, large = random_bytes(1 << 20), random_bytes(100), random_bytes(LARGEST)
server = start()
try:
    released = upload(declare("panel.dxf", panel), 0, panel)
    begun = upload(declare("small.dxf", small), 0, small[:40])
    stop(server)
    follow_readme("Taking a backup")

    # The large file also pushes the others out of the journal, and into the store's tables.
    server = start()
    upload(begun, 40, small[40:70])
    later = upload(declare("large.dxf", large), 0, large[: -(1 << 20)])
    stop(server)
    damage(panel)
    damage(large)

    server = start()
    call("GET", "/files/panel.dxf", token=HEADQUARTERS, refused_with=500)
    check_unhealthy()
    stop(server)

    server = start()
    call("GET", "/healthz")
    sent = later["uploaded_bytes"]
    call("PUT", f"/revisions/{later['id']}/bytes/{sent}", large[sent:], refused_with=500)
    check_unhealthy()
    stop(server)
    follow_readme("Restoring a backup")

    server = start()
    check_download(released, panel)
    assert call("GET", f"/revisions/{begun['id']}")["missing"] == [{"offset": 40, "length": 60}]
    call("GET", f"/revisions/{later['id']}", refused_with=404)
    check_download(upload(begun, 40, small[40:]), small)
    check_download(upload(declare("large.dxf", large), 0, large), large)
    call("GET", "/healthz")
    stop(server)
finally:
    server.kill()
