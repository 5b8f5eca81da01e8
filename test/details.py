#!/usr/bin/env python3
"""Searches and edits 300,000 assets with five details each, and then some with the largest details."""
import math
import random

from program import output_lines, run

COUNT = 300_000
rng = random.Random(1)


def line(id):
    written = (f'{key}="{value}"' if " " in value else f"{key}={value}" for key, value in sorted(details[id].items()))
    return " ".join([f"{id} tree {places[id][0]},{places[id][1]}", *written])


def check_filter(options, passes):
    ids = [id for id in sorted(places) if passes(details[id])]
    expected = [line(id) for id in ids]
    assert output_lines("list", *options) == expected
    assert output_lines("area", "0,0", "1e5,1e5", *options) == expected

    squared = {id: places[id][0] ** 2 + places[id][1] ** 2 for id in ids}
    nearest = sorted(ids, key=squared.get)[:5]
    expected = [f"{math.sqrt(squared[id]):.2f} {line(id)}" for id in nearest]
    assert output_lines("nearest", "0,0", "-n", "5", *options) == expected


places = {id: (rng.randrange(100_000), rng.randrange(100_000)) for id in rng.sample(range(10 * COUNT), COUNT)}
details = {
    id: {
        "species": rng.choice(["oak", "ash", "elm"]),
        "condition": rng.choice(["good", "fair", "poor"]),
        "inspected": "2026-11-02",
        "name": f"Tree {id}",
        "tag": str(number),
    }
    for number, id in enumerate(places)
}
run("init")
run("apply", lines=[f"add {line(id)}\n" for id in places])

first, *others = list(places)[:101]
run("unset", str(first), "inspected")
run("set", str(first), "tag=7")
del details[first]["inspected"]
details[first]["tag"] = "7"

check_filter(
    ["--where", "species=oak", "--where", "condition=poor"],
    lambda held: held["species"] == "oak" and held["condition"] == "poor",
)
check_filter(["--where", "tag=7", "--where", "tag=8"], lambda held: held["tag"] in ("7", "8"))
check_filter(["--without", "inspected"], lambda held: "inspected" not in held)

for id in others:
    details[id] = {f"k{n:031}": f"{id:07} {n:02}" * 100 for n in range(50)}
run("apply", lines=[f"remove {id}\nadd {line(id)}\n" for id in others])
check_filter(["--without", "tag"], lambda held: "tag" not in held)
assert run("check").startswith(f"ok: {COUNT:,} assets")
