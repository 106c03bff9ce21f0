#!/usr/bin/env python3
"""Checks that the built server doesn't say that it's healthy when it isn't well."""
import random
import shutil
import time
from pathlib import Path

from client import LARGEST, call, check_download, check_unhealthy, damage, declare, follow_readme, running, start, upload

random_bytes = random.Random(1).randbytes


def check_damage_in_upkeep(is_damaged):
    shutil.rmtree("data", ignore_errors=True)
    trickle, panel = random_bytes(1 << 20), random_bytes(1 << 20)

    def release_another(number):
        file = random_bytes(8 << 20)
        upload(declare(f"{number}.dwg", file, block_size=1 << 20), 0, file)
        upload(trickling, 100 * number, trickle[100 * number :][:100])

    with running():
        trickling = upload(declare("log.txt", trickle), 0, trickle[:100])
        upload(declare("panel.dxf", panel), 0, panel)
        for number in range(1, 4):
            release_another(number)
    if is_damaged:
        damage(panel)

    # The store merges the damaged table at about the 16th file, or later on a busy machine.
    with open("log", "w") as log, running(log=log):
        for number in range(4, 80 if is_damaged else 30):
            release_another(number)
            if not is_damaged:
                call("GET", "/healthz")
            elif "table is damaged" in Path("log").read_text():
                return check_unhealthy()
            time.sleep(0.1)
        assert not is_damaged, "the store never found the damage"


def check_data_replaced():
    shutil.rmtree("data", ignore_errors=True)
    hut = b"L1 > breaker 01\nL2 > breaker 02\nL3 > breaker 03\n"
    with running():
        revision = declare("hut.txt", hut)
    follow_readme("Taking a backup")

    server = start()
    try:
        follow_readme("Restoring a backup")
        call("PUT", f"/revisions/{revision['id']}/bytes/0", hut[:16], refused_with=503)
        check_unhealthy()
    finally:
        server.kill()
        server.wait()

    with running():
        call("GET", "/healthz")
        check_download(upload(revision, 0, hut), hut)


def check_memory_limit_is_not_counted():
    shutil.rmtree("data", ignore_errors=True)
    file = random_bytes(LARGEST)
    with running():
        revision = upload(declare("large.dwg", file), 0, file[:-1])
    with running(STET_MEMORY="100M"):
        refusal = call("PUT", f"/revisions/{revision['id']}/bytes/{LARGEST - 1}", file[-1:], refused_with=507)
        assert refusal["error"] == "over_memory"
        time.sleep(1)
        call("GET", "/healthz")


check_data_replaced()
check_memory_limit_is_not_counted()
check_damage_in_upkeep(is_damaged=False)
check_damage_in_upkeep(is_damaged=True)
