"""Runs the built server. Its path is in PROGRAM, and a free port in PORT."""
import contextlib
import os
import subprocess

PORT = int(os.environ["PORT"])
STATION, HEADQUARTERS = "station-token-for-tests", "headquarters-token-for-tests"
TOKENS = {"STATION_TOKENS": f"elin:{STATION}", "HEADQUARTERS_TOKENS": f"hugo:{HEADQUARTERS}"}


@contextlib.contextmanager
def running(log=None, ends_in_crash=False, **settings):
    env = os.environ | TOKENS | settings
    server = subprocess.Popen(os.environ["PROGRAM"], env=env, stdout=subprocess.PIPE, stderr=log)
    try:
        assert server.stdout.readline(), "the server didn't start"
        yield
        if not ends_in_crash:
            server.terminate()
            assert server.wait(60) == 0, "the server didn't stop cleanly"
    finally:
        server.kill()
        server.wait()
