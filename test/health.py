#!/usr/bin/env python3
"""Checks that the built server doesn't say that it's healthy when it isn't well."""
import contextlib
import random
import shutil
import time
from pathlib import Path

from helpers.client import HUT, LARGEST, call, check_download, check_unhealthy, declare, upload
from helpers.disk import damage
from helpers.readme import follow_readme
from helpers.server import HEADQUARTERS, STATION, running

CONTACT = {"starts_at": "2040-06-21T10:00:00Z", "seconds": 600, "bytes_per_second": 300}
random_bytes = random.Random(1).randbytes


def check_damage_in_upkeep(is_damaged):
    shutil.rmtree("data", ignore_errors=True)
    trickle, panel = random_bytes(1 << 20), random_bytes(1 << 20)

    def release_another(number):
        file = random_bytes(8 << 20)
        upload(declare(f"{number}.dwg", file, block_size=1 << 20), 0, file)
        upload(trickling, 100 * number, trickle[100 * number :][:100])

    with running():
        trickling = upload(declare("log.txt", trickle), 0, trickle[:100])
        upload(declare("panel.dxf", panel), 0, panel)
        for number in range(1, 4):
            release_another(number)
    if is_damaged:
        damage(panel)

    # The store merges the damaged table at about the 16th file, or later on a busy machine.
    with open("log", "w") as log, running(log=log):
        for number in range(4, 80 if is_damaged else 30):
            release_another(number)
            if not is_damaged:
                call("GET", "/healthz")
            elif "table is damaged" in Path("log").read_text():
                return check_unhealthy()
            time.sleep(0.1)
        assert not is_damaged, "the store never found the damage"


@contextlib.contextmanager
def running_on_replaced_data():
    for earlier in [*Path().glob("backup-*"), *Path().glob("data.damaged-*")]:
        shutil.rmtree(earlier)
    follow_readme("Taking a backup")
    with running(ends_in_crash=True):
        follow_readme("Restoring a backup")
        yield


def check_upload_to_replaced_data():
    shutil.rmtree("data", ignore_errors=True)
    with running():
        revision = declare("hut.txt", HUT)
    with running_on_replaced_data():
        call("PUT", f"/revisions/{revision['id']}/bytes/0", HUT[:16], refused_with=503)
        check_unhealthy()
    with running():
        call("GET", "/healthz")
        check_download(upload(revision, 0, HUT), HUT)


def check_declaration_to_replaced_data():
    shutil.rmtree("data", ignore_errors=True)
    longer = HUT + b"L4 > breaker 04\n"
    with running():
        upload(declare("hut.txt", HUT, block_size=16), 0, HUT)
    with running_on_replaced_data():
        declare("hut.txt", longer, block_size=16, refused_with=503)
        check_unhealthy()
    with running():
        call("GET", "/healthz")
        assert declare("hut.txt", longer, block_size=16)["missing"] == [{"offset": 48, "length": 16}]


def check_change_to_replaced_data(method, path, body=None, token=STATION):
    shutil.rmtree("data", ignore_errors=True)
    with running():
        revision = declare("hut.txt", HUT, block_size=16)
        call("PUT", "/urgent/hut.txt", token=HEADQUARTERS)
    with running_on_replaced_data():
        call(method, path.format(**revision), body, token, refused_with=503)
        check_unhealthy()


def check_memory_limit_in_upload_is_not_counted():
    shutil.rmtree("data", ignore_errors=True)
    file = random_bytes(LARGEST)
    with running():
        revision = upload(declare("large.dwg", file), 0, file[:-1])
    with running(STET_MEMORY="100M"):
        refusal = call("PUT", f"/revisions/{revision['id']}/bytes/{LARGEST - 1}", file[-1:], refused_with=507)
        assert refusal["error"] == "over_memory"
        time.sleep(1)
        call("GET", "/healthz")


def check_memory_limit_in_declaration_is_not_counted():
    shutil.rmtree("data", ignore_errors=True)
    file = random_bytes(LARGEST)
    with running():
        upload(declare("big.dwg", file), 0, file)

    # The first limit stops the search, and the second stops the change.
    for limit, status, error in [("100M", 500, "unsure"), ("450M", 507, "over_memory")]:
        with running(STET_MEMORY=limit):
            assert declare("big.dwg", b"x" + file[:-1], refused_with=status)["error"] == error
            time.sleep(1)
            call("GET", "/healthz")


check_upload_to_replaced_data()
check_declaration_to_replaced_data()
check_change_to_replaced_data("PUT", "/contacts", {"contacts": [CONTACT]})
check_change_to_replaced_data("PUT", "/urgent/shed.txt", token=HEADQUARTERS)
check_change_to_replaced_data("DELETE", "/urgent/hut.txt", token=HEADQUARTERS)
check_change_to_replaced_data("DELETE", "/revisions/{id}")
check_memory_limit_in_upload_is_not_counted()
check_memory_limit_in_declaration_is_not_counted()
check_damage_in_upkeep(is_damaged=False)
check_damage_in_upkeep(is_damaged=True)
