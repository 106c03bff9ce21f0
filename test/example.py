#!/usr/bin/env python3
"""Runs README.md's examples against the built server."""
import subprocess

from client import HEADQUARTERS, PORT, STATION, call, readme_steps, start, stop

steps = (
    (readme_steps("An example") + readme_steps("Sending packs"))
    .replace(":8080", f":{PORT}")
    .replace("change-this-station-token", STATION)
    .replace("change-this-headquarters-token", HEADQUARTERS)
)
server = start()
try:
    printed = subprocess.run(["sh", "-ec", steps], check=True, stdout=subprocess.PIPE, text=True).stdout
    assert printed.endswith("".join(f"L{n} > breaker 0{n}\n" for n in range(6))), printed
    assert call("GET", "/revisions")["revisions"][0]["uploaded_bytes"] == 48
    stop(server)
finally:
    server.kill()
