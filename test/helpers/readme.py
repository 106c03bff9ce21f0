"""Finds and runs the shell steps under a heading of README.md."""
import subprocess
from pathlib import Path


def readme_steps(heading):
    readme = (Path(__file__).parents[2] / "README.md").read_text()
    section = readme.split(f"## {heading}\n")[1].split("\n##")[0]
    return "".join(block.split("```")[0] for block in section.split("```sh\n")[1:])


def follow_readme(heading, should_succeed=True):
    exit_code = subprocess.run(["sh", "-c", readme_steps(heading)]).returncode
    assert (exit_code == 0) == should_succeed, (heading, exit_code)
