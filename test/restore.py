#!/usr/bin/env python3
"""Restores a backup by the steps that README.md shows, whatever has become of the data folder."""
import itertools
import os
import shutil
import subprocess
import tempfile
from pathlib import Path

from helpers.client import HUT, call, declare, upload
from helpers.readme import follow_readme
from helpers.server import HEADQUARTERS, TOKENS, running

LATER = b"L4 > breaker 04\n"

# Each is the DATA setting, and where the folder really is. In the last, ./data is a link to it.
PLACES = [(None, "data"), ("new disk/wiring files/", "new disk/wiring files"), (None, "disk/wiring")]


def release(file):
    with running():
        upload(declare("hut.txt", file), 0, file)


def check_hut_is(file):
    with running(DATA_THERE="1"):
        assert call("GET", "/files/hut.txt", token=HEADQUARTERS) == file


def check_refuses_to_start():
    env = os.environ | TOKENS | {"DATA_THERE": "1"}
    assert subprocess.run(os.environ["PROGRAM"], env=env, timeout=60).returncode == 2


def contents(folder):
    return {path.relative_to(folder): path.is_file() and path.read_bytes() for path in folder.rglob("*")}


def check_restore(setting, folder, lost, backup):
    print(f"DATA is {setting}, the folder is {folder}, what's lost is {lost}, and the backup is {backup}")
    os.chdir(tempfile.mkdtemp(dir=top))
    os.environ.pop("DATA", None)
    folder.mkdir(parents=True)
    if setting:
        os.environ["DATA"] = setting
    elif folder != Path("data"):
        Path("data").symlink_to(folder)

    release(HUT)
    follow_readme("Taking a backup")
    [taken] = Path().glob("backup-*")
    if backup == "unfinished":
        taken.rename(f"{taken}.partial")
    elif backup == "gone":
        shutil.rmtree(taken)
    release(LATER)

    if lost != "nothing":
        shutil.rmtree(folder.parts[0] if lost == "its disk" else folder)
    if lost == "its files":
        folder.mkdir()
    before, old_data = contents(Path()), [contents(folder)] if folder.exists() else []

    follow_readme("Restoring a backup", should_succeed=backup == "there")
    if backup == "there":
        assert [contents(it) for it in folder.parent.glob("*.damaged-*")] == old_data
        assert contents(taken) == contents(folder)
        check_hut_is(HUT)
    else:
        assert contents(Path()) == before
        if lost == "nothing":
            check_hut_is(LATER)
        else:
            check_refuses_to_start()


top = Path.cwd()
for (setting, folder), lost, backup in itertools.product(
    PLACES, ["nothing", "its files", "the folder", "its disk"], ["there", "unfinished", "gone"]
):
    check_restore(setting, Path(folder), lost, backup)
