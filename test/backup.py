#!/usr/bin/env python3
"""Runs README.md's commands for backing up and restoring, exactly as they're printed."""
import fcntl
import itertools
import os
import random
import re
import resource
import shutil
import stat
import subprocess
import tempfile
import time
from concurrent.futures import ThreadPoolExecutor
from pathlib import Path

from readme import README, printed_under, put_parkmap_on_path

TOP = Path.cwd()
BACK_UP = printed_under("Backing up")
RESTORE = printed_under("Restoring")

# How far a saved change has got.
STATES = ["applied", "half applied", "only logged"]

# What may have become of the store, whose own folder is $folder.
MISHAPS = [
    "true",
    "echo draft > park/.log.125073191daf5431.saving~",
    "echo torn > park/log",
    "truncate -s 5000 park/pages",
    "rm park/pages",
    "rm -r $folder",
    "rm -r park",
    "ln -sf ../backup/pages park/pages",
]

CASES = []


def succeeds(commands):
    return subprocess.run(["sh", "-c", commands], stdout=subprocess.DEVNULL, timeout=120).returncode == 0


def is_killed(commands, step):
    """Kills the commands just before they start their step'th program, if they get that far."""
    traps = Path(tempfile.mkdtemp(dir=TOP))
    for word in set(re.findall(r"\b[a-z]+\b", commands)):
        if program := shutil.which(word):
            (traps / word).write_text(
                f"#!/bin/sh\necho >> '{traps}/.steps'\n"
                f"[ $('{shutil.which('wc')}' -l < '{traps}/.steps') != {step} ] || kill -9 0\n"
                f"exec '{program}' \"$@\"\n"
            )
            (traps / word).chmod(0o755)
    environment = {**os.environ, "PATH": f"{traps}:{os.environ['PATH']}"}
    done = subprocess.run(["/bin/sh", "-c", commands], env=environment, stdout=subprocess.DEVNULL, start_new_session=True)
    assert done.returncode in (0, -9), f"exited with {done.returncode}"
    return done.returncode == -9


def parkmap(arguments, lines="", **options):
    command = ["parkmap", *arguments.split()]
    return subprocess.run(command, input=lines, check=True, text=True, stdout=subprocess.PIPE, **options).stdout


def list_park():
    done = subprocess.run(["parkmap", "park", "list"], text=True, capture_output=True)
    return done.returncode, done.stdout


def expect_holds(store, listing):
    assert parkmap(f"{store} list") == listing, f"{store} has other assets"
    assert parkmap(f"{store} check").startswith("ok")


def snapshot(path):
    """Returns all that has this name or is below it, and follows no link."""
    path = Path(path)
    mode = path.lstat().st_mode
    if stat.S_ISDIR(mode):
        return mode, {entry.name: snapshot(entry) for entry in path.iterdir()}
    return mode, os.readlink(path) if stat.S_ISLNK(mode) else path.read_bytes()


def trees(ids):
    return "".join(f"{id} tree {id},{id}\n" for id in ids)


def additions(ids):
    return "".join(f"add {line}" for line in trees(ids).splitlines(True))


def change(store, batch, state):
    """Saves a batch, and leaves it as a kill might: applied, half applied or only logged."""
    if state == "applied":
        parkmap(f"{store} apply", batch)
        return

    # The log fits under this limit, but any new pages don't, so the edit stops part of the way.
    pages = Path(store, "pages")
    before = pages.read_bytes()
    limit = lambda: resource.setrlimit(resource.RLIMIT_FSIZE, (len(before), len(before)))
    parkmap(f"{store} apply", batch, preexec_fn=limit, stderr=subprocess.DEVNULL)
    assert Path(store, "log").exists() and pages.read_bytes() != before
    if state == "only logged":
        pages.write_bytes(before)


def plant(store, ids, state="applied"):
    change(store, additions(ids), state)


def make_park(state="applied", link_to=None):
    """Returns the store's own folder. It has trees 0 to 39, and the last five are in that state."""
    folder = link_to or "park"
    parkmap(f"{folder} init --fanout 4")
    plant(folder, range(35))
    plant(folder, range(35, 40), state)
    if link_to:
        os.symlink(link_to, "park")
    return folder


def start_afresh():
    os.chdir(tempfile.mkdtemp(dir=TOP))


def case(function):
    CASES.append(function)
    return function


@case
def a_second_backup_is_refused():
    parkmap("park init")
    parkmap("park add 1 tree 1,1")
    assert succeeds(BACK_UP)
    first = snapshot("backup")
    parkmap("park add 2 tree 2,2")
    assert not succeeds(BACK_UP), "the name was taken, but the backup exited with 0"
    assert snapshot("backup") == first


@case
def a_backup_of_a_link_is_a_copy():
    parkmap("real init")
    os.symlink("real", "park")
    parkmap("park add 1 tree 1,1")
    assert succeeds(BACK_UP)
    parkmap("park remove 1")
    expect_holds("backup", "1 tree 1,1\n")
    shutil.rmtree("real")
    expect_holds("backup", "1 tree 1,1\n")


@case
def a_backup_is_a_separate_copy_of_every_saved_change():
    for state, link in itertools.product(STATES, [None, "relative", "absolute"]):
        start_afresh()
        folder = make_park(state, {"relative": "disk/real", "absolute": os.path.abspath("real")}.get(link))
        Path("park/notes").write_text("north lawn")
        os.chmod(folder, 0o700)
        before, names = snapshot(folder), os.listdir()
        assert succeeds(BACK_UP)
        assert snapshot("backup") == before and snapshot(folder) == before, (state, link)
        assert sorted(os.listdir()) == sorted(names + ["backup"])
        parkmap("park remove 1")
        shutil.rmtree(folder)
        expect_holds("backup", trees(range(40)))


@case
def whatever_has_the_name_is_left_untouched():
    for take_name in [
        "parkmap backup init", "mkdir backup", "touch backup", "ln -s park backup", "ln -s nowhere backup",
        "mkdir empty && ln -s empty backup",
    ]:
        start_afresh()
        make_park()
        assert succeeds(take_name)
        before = snapshot(".")
        assert not succeeds(BACK_UP) and snapshot(".") == before, take_name


@case
def what_could_not_be_restored_is_not_called_a_backup():
    for spoil in ["rm -r park", "rm park/*", "rm park/log", "echo >> park/log", "truncate -s 8192 park/pages"]:
        start_afresh()
        make_park("half applied")
        assert succeeds(spoil)
        before = snapshot(".")
        assert not succeeds(BACK_UP) and snapshot(".") == before, spoil


@case
def a_backup_among_edits_has_each_one_that_came_before_it():
    make_park()
    saved = [40]

    def keep_planting():
        while not os.path.exists("stop"):
            plant("park", [saved[0]])
            saved[0] += 1

    with ThreadPoolExecutor() as pool:
        planter = pool.submit(keep_planting)
        try:
            for _ in range(10):
                count = saved[0]
                assert succeeds(BACK_UP)
                expect_holds("backup", trees(range(max(count, parkmap("backup list").count("\n")))))
                shutil.rmtree("backup")
        finally:
            Path("stop").touch()
        planter.result()


@case
def a_killed_backup_leaves_no_part_of_a_store_under_its_name():
    for step in itertools.count(1):
        start_afresh()
        make_park("only logged")
        if not is_killed(BACK_UP, step):
            break
        if os.path.exists("backup") and os.listdir("backup"):
            assert snapshot("backup") == snapshot("park"), step
    assert step > 5


@case
def a_backup_can_be_named_by_its_date():
    dated, plain = re.search(r"`(backup=.*)` in place of `(backup=.*?)`", README).groups()
    make_park()
    assert succeeds(BACK_UP) and succeeds(BACK_UP.replace(plain, dated))
    [name] = Path().glob("backup-????-??-??-??????")
    expect_holds(name, trees(range(40)))


@case
def a_restore_undoes_a_removal_that_is_still_in_the_log():
    for edits_since in [[], [40]]:
        start_afresh()
        make_park()
        assert succeeds(BACK_UP)
        plant("park", edits_since)
        change("park", "remove 1\n" + additions(range(50, 60)), "only logged")
        assert succeeds(RESTORE)
        expect_holds("park", trees(range(40)))


@case
def a_restore_gives_just_what_the_backup_has_whatever_became_of_the_store():
    rng = random.Random(1)
    for mishap, state, link in itertools.product(MISHAPS, STATES, [None, "disk/real"]):
        start_afresh()
        folder = make_park(rng.choice(STATES), link)
        assert succeeds(BACK_UP)
        backup = snapshot("backup")
        plant("park", range(40, 40 + rng.randrange(2)))
        change("park", "remove 1\n" + additions(range(50, 60)), state)
        Path("park/notes").write_text("north lawn")
        assert succeeds(f"folder={folder}; {mishap}")
        was_link, others = os.path.islink("park"), set(Path().glob("park/*")) - {Path("park/log")}

        assert succeeds(RESTORE), (mishap, state, link)
        expect_holds("park", trees(range(40)))
        assert os.path.islink("park") == was_link and set(Path().glob("park/*")) == others | {Path("park/pages")}
        parkmap("park remove 2")
        assert snapshot("backup") == backup, (mishap, state, link)


@case
def a_backup_that_cannot_be_restored_leaves_the_store_as_it_was():
    for spoil in ["rm -r backup", "rm backup/*", "rm backup/log", "rm -r backup && ln -s park backup"]:
        start_afresh()
        make_park("half applied")
        assert succeeds(BACK_UP) and succeeds(spoil)
        assert not succeeds(RESTORE), spoil
        expect_holds("park", trees(range(40)))

        # That try may have applied the store's log. Nothing else may change.
        before = snapshot(".")
        assert not succeeds(RESTORE) and snapshot(".") == before, spoil


@case
def a_killed_restore_gives_no_wrong_answer_and_can_be_run_again():
    for state, is_damaged in [(state, False) for state in STATES] + [("only logged", True)]:
        for step in itertools.count(1):
            start_afresh()
            make_park()
            assert succeeds(BACK_UP)
            change("park", "remove 1\n" + additions(range(50, 60)), state)
            if is_damaged:
                os.truncate("park/pages", 5000)
            old = list_park()
            if not is_killed(RESTORE, step):
                break
            assert list_park() in [old, (0, trees(range(40)))], (state, is_damaged, step)
            assert succeeds(RESTORE) and os.listdir("park") == ["pages"]
            expect_holds("park", trees(range(40)))
        assert step > 5


@case
def a_restore_takes_its_turn_among_other_commands():
    make_park()
    assert succeeds(BACK_UP)

    def keep_planting():
        for id in itertools.takewhile(lambda _: not os.path.exists("stop"), itertools.count(100, 2)):
            plant("park", [id, id + 1])

    def keep_searching():
        while not os.path.exists("stop"):
            listing = parkmap("park list --kind tree")
            assert listing.startswith(trees(range(40))) and listing.count("\n") % 2 == 0
            parkmap("park check")

    with ThreadPoolExecutor() as pool:
        others = [pool.submit(keep_planting), pool.submit(keep_searching)]
        try:
            for _ in range(10):
                parkmap("park add 40 bench 0,0")
                assert succeeds(RESTORE) and parkmap("park list --kind bench") == ""
        finally:
            Path("stop").touch()
        for other in others:
            other.result()


@case
def a_restore_keeps_the_permissions_of_the_pages():
    make_park("only logged")
    assert succeeds(BACK_UP) and succeeds("chmod 660 park/pages && chmod a-w backup/*")
    assert succeeds(RESTORE) and stat.S_IMODE(os.stat("park/pages").st_mode) == 0o660
    assert succeeds("rm -r park") and succeeds(RESTORE) and os.stat("park/pages").st_mode & stat.S_IWUSR


@case
def a_backup_waits_for_an_edit_and_a_restore_waits_for_a_search():
    make_park()
    for commands, path, lock in [(BACK_UP, "park", fcntl.LOCK_EX), (RESTORE, "park/pages", fcntl.LOCK_SH)]:
        held = os.open(path, os.O_RDONLY)
        fcntl.flock(held, lock)
        with ThreadPoolExecutor() as pool:
            outcome = pool.submit(succeeds, commands)
            time.sleep(1)
            has_waited = not outcome.done()
            os.close(held)
            assert has_waited and outcome.result(), path


def main():
    put_parkmap_on_path()
    for function in CASES:
        print(function.__name__, flush=True)
        start_afresh()
        function()


if __name__ == "__main__":
    main()
