#!/usr/bin/env python3
"""Runs README.md's examples against the built server."""
import subprocess

from helpers.client import call
from helpers.readme import readme_steps
from helpers.server import HEADQUARTERS, PORT, STATION, running

steps = (
    (readme_steps("An example") + readme_steps("Sending packs"))
    .replace(":8080", f":{PORT}")
    .replace("change-this-station-token", STATION)
    .replace("change-this-headquarters-token", HEADQUARTERS)
)
with running():
    printed = subprocess.run(["sh", "-ec", steps], check=True, stdout=subprocess.PIPE, text=True).stdout
    assert printed.endswith("".join(f"L{n} > breaker 0{n}\n" for n in range(6))), printed
    assert call("GET", "/revisions")["revisions"][0]["uploaded_bytes"] == 48
