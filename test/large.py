#!/usr/bin/env python3
"""Runs each command on a large park, and compares its answers with checking every asset.

The first argument is the number of trees and benches. There's also one trail with a tenth as many
points.
"""
import math
import random
import sys

from program import output_lines, run

COUNT = int(sys.argv[1]) if len(sys.argv) > 1 else 100_000
rng = random.Random(1)


def place():
    return rng.randrange(100_000), rng.randrange(100_000)


def line(id):
    return f"{id} {'bench' if id % 10 == 0 else 'tree'} {places[id][0]},{places[id][1]}"


def check_searches():
    assert run("check").startswith(f"ok: {len(places) + 1:,} assets")
    ids = sorted(places)
    everything = [trail] + [line(id) for id in ids]
    assert output_lines("list") == everything
    assert output_lines("area", "-1e7,-1e7", "1e7,1e7") == everything
    assert len(output_lines("nearest", "0,0", "-n", str(len(everything)))) == len(everything)

    inside = [id for id in ids if all(40_000 <= at <= 42_000 for at in places[id])]
    assert output_lines("area", "40000,40000", "42000,42000") == [line(id) for id in inside]

    squared = {id: (x - 50_000) ** 2 + (y - 50_000) ** 2 for id, (x, y) in places.items()}
    nearest = sorted(ids, key=squared.get)[:10]
    expected = [f"{math.sqrt(squared[id]):.2f} {line(id)}" for id in nearest]
    assert output_lines("nearest", "50000,50000", "-n", "10") == expected
    assert output_lines("nearest", "0,-5000") == [f"4000.00 {trail}"]

    kinds = ["--kind", "trail", "--kind", "bench"]
    no_trees = [trail] + [line(id) for id in ids if id % 10 == 0]
    assert output_lines("list", *kinds) == output_lines("area", "-1e7,-1e7", "1e7,1e7", *kinds) == no_trees
    benches = sorted((id for id in ids if id % 10 == 0), key=squared.get)[:10]
    expected = [f"{math.sqrt(squared[id]):.2f} {line(id)}" for id in benches]
    assert output_lines("nearest", "50000,50000", "-n", "10", *kinds) == expected


# The trail zigzags south of everything else.
trail = "0 trail " + " ".join(f"{x},{-1000 + x % 2}" for x in range(COUNT // 10))
places = {id: place() for id in rng.sample(range(1, 10 * COUNT), COUNT)}
run("init")
run("apply", lines=[f"add {trail}\n"] + [f"add {line(id)}\n" for id in places])
check_searches()

edits = []
for id in list(places):
    if id % 3 == 0:
        del places[id]
        edits.append(f"remove {id}\n")
    elif id % 3 == 1:
        places[id] = place()
        edits.append(f"move {id} {places[id][0]},{places[id][1]}\n")
run("apply", lines=edits)
check_searches()

run("remove", "0")
run("add", "0", "tree", "1,1")
run("apply", lines=[f"remove {id}\n" for id in places])
assert output_lines("list") == ["0 tree 1,1"]
print(run("check"), end="")
