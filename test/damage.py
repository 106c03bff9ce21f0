#!/usr/bin/env python3
"""Damages the built server's data, and recovers by the steps that README.md shows."""
import random

from helpers.client import LARGEST, call, check_download, check_unhealthy, declare, upload
from helpers.disk import damage
from helpers.readme import follow_readme
from helpers.server import HEADQUARTERS, running

random_bytes = random.Random(1).randbytes
panel, small, large = random_bytes(1 << 20), random_bytes(100), random_bytes(LARGEST)
with running():
    released = upload(declare("panel.dxf", panel), 0, panel)
    begun = upload(declare("small.dxf", small), 0, small[:40])
follow_readme("Taking a backup")

# The large file also pushes the others out of the journal, and into the store's tables.
with running():
    upload(begun, 40, small[40:70])
    later = upload(declare("large.dxf", large), 0, large[: -(1 << 20)])
damage(panel)
damage(large)

with running():
    call("GET", "/files/panel.dxf", token=HEADQUARTERS, refused_with=500)
    check_unhealthy()

with running():
    call("GET", "/healthz")
    sent = later["uploaded_bytes"]
    call("PUT", f"/revisions/{later['id']}/bytes/{sent}", large[sent:], refused_with=500)
    check_unhealthy()
follow_readme("Restoring a backup")

with running():
    check_download(released, panel)
    assert call("GET", f"/revisions/{begun['id']}")["missing"] == [{"offset": 40, "length": 60}]
    call("GET", f"/revisions/{later['id']}", refused_with=404)
    check_download(upload(begun, 40, small[40:]), small)
    check_download(upload(declare("large.dxf", large), 0, large), large)
    call("GET", "/healthz")
