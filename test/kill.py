#!/usr/bin/env python3
"""Kills the built program while it edits and recovers, and checks what's left each time."""
import os
import random
import time

from program import kill, run, start

rng = random.Random(1)


def listing(assets):
    return "".join(f"{id} {kind} {path}{note}\n" for id, (kind, path, note) in sorted(assets.items()))


def random_path(kind):
    count = rng.randint(2, 5) if kind == "trail" else 1
    return " ".join(f"{rng.randint(-999, 999)},{rng.randint(-999, 999)}" for _ in range(count))


def random_note():
    return f" note={'x' * rng.choice([1, 9, 1000])}"


def random_batch(assets):
    """Returns some edits, and the assets as they'd be afterward."""
    after, lines = dict(assets), []
    for id in rng.sample(range(1500), 300):
        if id not in after:
            kind = rng.choice(["tree", "bench", "trail"])
            after[id] = (kind, random_path(kind), rng.choice(["", random_note()]))
            lines.append(f"add {id} {kind} {after[id][1]}{after[id][2]}\n")
        elif rng.random() < 0.3:
            kind, path, note = after[id]
            after[id] = (kind, path, "" if note and rng.random() < 0.5 else random_note())
            lines.append(f"set {id}{after[id][2]}\n" if after[id][2] else f"unset {id} note\n")
        elif rng.random() < 0.5:
            kind, _, note = after[id]
            after[id] = (kind, random_path(kind), note)
            lines.append(f"move {id} {after[id][1]}\n")
        else:
            del after[id]
            lines.append(f"remove {id}\n")
    return "".join(lines), after


def run_and_kill(command, text, max_seconds, waits_for_log):
    """Returns whether the command finished before the kill."""
    process = start(command, text)
    while waits_for_log and process.poll() is None and not os.path.exists("park/log"):
        pass
    time.sleep(rng.random() * max_seconds)
    return kill(process)


def state():
    run("check")
    found = run("list")
    assert run("area", "-999,-999", "999,999") == found, "the R-tree and the catalog differ"
    return found


run("init", "--fanout", "4")
assets, kept, logs_left = {}, 0, 0
for round in range(40):
    text, after = random_batch(assets)
    is_late = round % 2 == 0  # Most of a batch's time is spent before it writes anything.
    finished = run_and_kill("apply", text, 0.003 if is_late else 0.03, waits_for_log=is_late)
    found = state()
    if found == listing(after):
        assets, kept = after, kept + 1
    else:
        assert not finished and found == listing(assets), f"round {round}: neither old nor new"

    if os.path.exists("park/log"):
        logs_left += 1
        run_and_kill("recover", "", 0.005, waits_for_log=False)
        assert state() == found, f"round {round}: a killed recovery changed the assets"
        run("recover")
        assert state() == found, f"round {round}: a recovery changed the assets"

print(f"{kept} of 40 batches were kept, and {logs_left} kills left a log")
