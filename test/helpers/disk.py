"""Damages the data folder of a server that's stopped."""
from pathlib import Path


def damage(file):
    flipped = 0
    for path in Path("data/store").glob("*.table"):
        stored = bytearray(path.read_bytes())
        if (at := stored.find(file[300_000:300_008])) >= 0:
            stored[at] ^= 1
            path.write_bytes(stored)
            flipped += 1
    assert flipped, "the bytes aren't in the store's tables"
