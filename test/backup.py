#!/usr/bin/env python3
"""Runs the shell commands in README.md, exactly as they're printed."""
import os
import re
import shutil
import stat
import subprocess
import tempfile
from pathlib import Path

README = (Path(__file__).resolve().parent.parent / "README.md").read_text()
TOP = Path.cwd()
Path("tools").mkdir()
Path("tools/parkmap").symlink_to(os.environ["PROGRAM"])
os.environ["PATH"] = f"{TOP / 'tools'}:{os.environ['PATH']}"


def printed_under(heading):
    found = re.search(rf"^## {heading}\n(?:(?!^## ).)*?^```sh\n(.*?)^```", README, re.M | re.S)
    assert found, f"README.md has no commands under '{heading}'"
    return found[1]


BACK_UP = printed_under("Backing up")


def succeeds(commands):
    return subprocess.run(["sh", "-c", commands], stdout=subprocess.DEVNULL, timeout=120).returncode == 0


def parkmap(arguments, lines=""):
    return subprocess.run(["parkmap", *arguments.split()], input=lines, check=True, text=True, stdout=subprocess.PIPE).stdout


def expect_holds(store, listing):
    assert parkmap(f"{store} list") == listing, f"{store} has other assets"
    assert parkmap(f"{store} check").startswith("ok")


def snapshot(path):
    """Returns all that has this name or is below it, and follows no link."""
    path = Path(path)
    mode = path.lstat().st_mode
    if stat.S_ISDIR(mode):
        return mode, {entry.name: snapshot(entry) for entry in path.iterdir()}
    return mode, os.readlink(path) if stat.S_ISLNK(mode) else path.read_bytes()


def start_afresh():
    os.chdir(tempfile.mkdtemp(dir=TOP))


def case(function):
    """Runs the function now, in an empty folder."""
    print(function.__name__, flush=True)
    start_afresh()
    function()


@case
def a_second_backup_is_refused():
    parkmap("park init")
    parkmap("park add 1 tree 1,1")
    assert succeeds(BACK_UP)
    first = snapshot("backup")
    parkmap("park add 2 tree 2,2")
    assert not succeeds(BACK_UP), "the name was taken, but the backup exited with 0"
    assert snapshot("backup") == first


@case
def a_backup_of_a_link_is_a_copy():
    parkmap("real init")
    os.symlink("real", "park")
    parkmap("park add 1 tree 1,1")
    assert succeeds(BACK_UP)
    parkmap("park remove 1")
    expect_holds("backup", "1 tree 1,1\n")
    shutil.rmtree("real")
    expect_holds("backup", "1 tree 1,1\n")
