"""Finds the commands that README.md prints, for the scripts that run them."""
import os
import re
from pathlib import Path

from program import PROGRAM

README = (Path(__file__).resolve().parent.parent / "README.md").read_text()


def printed_under(heading, language="sh"):
    found = re.search(rf"^## {heading}\n(?:(?!^## ).)*?^```{language}\n(.*?)^```", README, re.M | re.S)
    assert found, f"README.md has no commands under '{heading}'"
    return found[1]


def put_parkmap_on_path():
    tools = Path("tools").resolve()
    tools.mkdir()
    (tools / "parkmap").symlink_to(PROGRAM)
    os.environ["PATH"] = f"{tools}:{os.environ['PATH']}"
