# parkmap

A crash-safe store for a park's trees, benches and trails, kept in an R-tree on disk. It finds what
is in a rectangle, and what is nearest to a point.

Build it with `stet release -o out/parkmap`, and put `out` on your PATH.

```console
$ parkmap park init
$ parkmap park add 1 tree 10,20.5
$ parkmap park add 2 bench -3,4
$ parkmap park add 3 trail 0,0 100,0 100,100
$ parkmap park area 1,1 99,99
1 tree 10,20.5
$ parkmap park nearest 10,21 -n 2
0.50 1 tree 10,20.5
21.00 3 trail 0,0 100,0 100,100
$ printf 'move 2 50,50\nremove 1\n' | parkmap park apply
$ parkmap park list
2 bench 50,50
3 trail 0,0 100,0 100,100
$ parkmap park check
ok: 2 assets, 3 pages (0 free), R-tree height 1
```

## Commands
Each is `parkmap STORE COMMAND`, where STORE is a folder. An id is a whole number that you choose. A
point is `X,Y` in meters, with up to two decimal places, from -10000000 to 10000000.

| Command | What it does |
|-|-|
| `init [--fanout N]` | Creates a store. A page holds up to N entries, from 4 to the default of 160 |
| `add ID KIND POINT...` | Adds a `tree` or a `bench` at one point, or a `trail` through two or more |
| `move ID POINT...` | Gives an asset a new place, or a trail a whole new path |
| `remove ID` | Removes an asset |
| `apply` | Reads `add`, `move` and `remove` lines from standard input, and makes all of them or none |
| `show ID`, `list` | Prints one asset, or all of them in order of id |
| `area CORNER OPPOSITE [--kind KIND]` | Prints the assets with any part in the rectangle or on its edge, in order of id |
| `nearest POINT [-n COUNT] [--kind KIND]` | Prints the nearest asset, or COUNT of them, each after its distance in meters. Ties go in order of id |
| `check` | Reads every page, and checks the two trees and the free list against each other |
| `recover` | Finishes an interrupted change now. Any edit does that first, and searches don't need it |

An edit that exits with 0 is saved. The other exit codes are 1 for a refusal, 2 for bad syntax, 3 for
an input or output error, and 4 for a damaged store. After a 3 or a kill, the edit has happened
either completely or not at all, and `show` tells you which.

## How it works
- **Pages.** `STORE/pages` is an array of 4,096-byte pages, each with a checksum (src/pages.stet).
  Freed pages go on a list, and are reused before the file grows.
- **The R-tree** has an entry for each tree, bench and trail segment (src/rtree.stet). A full page
  splits much as in an R*-tree. One that falls below about 40% is dissolved, and its entries are
  reinserted. A B+tree in the same file finds assets by id (src/catalog.stet).
- **The log.** A change is worked out in memory, with all its splits and reinsertions. Its new pages
  are saved whole as `STORE/log`, which commits it. They're then written in place and synced, and
  the log is removed. Recovery just repeats those last steps (src/page_file.stet).

On the machine it was written on, loading a million assets in one batch took 9 s, some 350 MB of
memory and 85 MB of disk. A small search or a single edit then took 2 to 20 ms.

## What's proved, and what's only tested
Proved:
- A segment is said to touch a rectangle exactly when some place on it is in the rectangle. The
  distance to a segment is exactly the least to any place on it, and can't overflow. Distances are
  compared exactly, and rounded to the nearest centimeter.
- A trail's entries are exactly the segments between its points.
- The rectangle that's worked out for a page covers its entries. If it misses an area, so do the
  segments that it covers, and it's never farther from a point than they are.
- Splitting an R-tree page's entries loses and repeats none, and leaves neither half too empty.
- Decoding a page can't panic, whatever bytes it holds.
- A batch is committed only after each of its edits has succeeded. Applying a log removes it only
  after syncing the pages, and writes none after that sync. That it writes the right ones is only
  tested.

Only tested:
- That whole searches agree with checking every asset, and that edits keep both trees sound. Random
  edits and searches are compared with a plain model, and `check` runs after each batch.
- Crash safety as a whole. A simulation tries a kill, a power cut and a failing disk at each file
  operation of a split, a reinsertion and a recovery. test/kill.py kills the real program.
- That commands which run at once take turns, and that pages and text read back as they were written.

Checked as it runs: the checksum of each page and log that's read. A page that's intact but out of
date, as from a backup that was copied during an edit, can only be found by `check`.
