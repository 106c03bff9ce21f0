#!/usr/bin/env python3
"""Restores a backup by the steps that README.md shows, whatever has become of the data folder."""
import shutil
import subprocess

from client import HEADQUARTERS, call, declare, readme_steps, start, stop, upload

HUT = b"L1 > breaker 01\nL2 > breaker 02\nL3 > breaker 03\n"


def succeeds(heading):
    return subprocess.run(["sh", "-c", readme_steps(heading)]).returncode == 0


def check_hut_downloads():
    server = start()
    try:
        assert call("GET", "/files/hut.txt", token=HEADQUARTERS) == HUT
        stop(server)
    finally:
        server.kill()


server = start()
try:
    upload(declare("hut.txt", HUT), 0, HUT)
    stop(server)
finally:
    server.kill()

assert not succeeds("Restoring a backup")
check_hut_downloads()

assert succeeds("Taking a backup")
shutil.rmtree("data")
assert succeeds("Restoring a backup")
check_hut_downloads()
