#!/usr/bin/env python3
"""Compacts a store of 300,000 trees that has lost half of them, and kills some tries at that."""
import os
import random
import shutil

from program import kill, run, start

COUNT = 300_000
rng = random.Random(1)


def additions(ids):
    for id in ids:
        details = f"species={rng.choice(['oak', 'ash'])} condition=good inspected=2026-11-02 name=t{id} tag={id}"
        yield f"add {id} tree {rng.randrange(100_000)},{rng.randrange(100_000)} {details}\n"


def answers():
    return [
        run("list"),
        run("show", str(COUNT - 1)),
        run("area", "0,0", "20000,20000"),
        run("nearest", "50000,50000", "-n", "99", "--where", "species=oak"),
    ]


def count_pages():
    """Returns how many pages there are, and how many of them are free."""
    words = run("check").replace(",", "").replace("(", "").split()
    return int(words[3]), int(words[5])


def kill_compaction(is_time):
    process = start("compact")
    while process.poll() is None and not is_time():
        pass
    kill(process)


def compact_and_check():
    assert run("compact") == ""
    assert os.listdir("park") == ["pages"] and os.path.getsize("park/pages") == 4096 * used
    assert count_pages() == (used, 0) and answers() == expected


run("init")
run("apply", lines=additions(range(COUNT)))
run("apply", lines=[f"remove {id}\n" for id in range(COUNT // 2)])
pages, free = count_pages()
used, expected = pages - free, answers()
assert free > pages // 3
shutil.copytree("park", "backup")

# While the log is being written, once it's saved, and once the file has been cut.
for is_time in [
    lambda: len(os.listdir("park")) > 1,
    lambda: os.path.exists("park/log"),
    lambda: os.path.getsize("park/pages") < 4096 * pages,
]:
    kill_compaction(is_time)
    assert count_pages() in [(pages, free), (used, 0)] and answers() == expected
    compact_and_check()
    shutil.copy("backup/pages", "park/pages")

compact_and_check()
run("add", "0", "tree", "-1,-1")
assert run("nearest", "-1,-1") == "0.00 0 tree -1,-1\n"
run("apply", lines=additions(range(1, 20_000)))
assert count_pages()[0] > used and run("list").endswith(expected[0])
