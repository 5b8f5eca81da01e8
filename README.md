# parkmap

A crash-safe store for a park's trees, benches and trails, kept in an R-tree on disk. It finds what
is in a rectangle, and what is nearest to a point.

Build it with `stet release -o out/parkmap`, and put `out` on your PATH.

```console
$ parkmap park init
$ parkmap park add 1 tree 10,20.5
$ parkmap park add 2 bench -3,4
$ parkmap park add 3 trail 0,0 100,0 100,100
$ parkmap park area 1,1 99,99
1 tree 10,20.5
$ parkmap park nearest 10,21 -n 2
0.50 1 tree 10,20.5
21.00 3 trail 0,0 100,0 100,100
$ printf 'move 2 50,50\nremove 1\n' | parkmap park apply
$ parkmap park list
2 bench 50,50
3 trail 0,0 100,0 100,100
$ parkmap park check
ok: 2 assets, 3 pages (0 free), R-tree height 1
```

## Commands
Each is `parkmap STORE COMMAND`, where STORE is a folder. An id is a whole number that you choose. A
point is `X,Y` in meters, with up to two decimal places, from -10000000 to 10000000.

| Command | What it does |
|-|-|
| `init [--fanout N]` | Creates a store. A page holds up to N entries, from 4 to the default of 160 |
| `add ID KIND POINT...` | Adds a `tree` or a `bench` at one point, or a `trail` through two or more |
| `move ID POINT...` | Gives an asset a new place, or a trail a whole new path |
| `remove ID` | Removes an asset |
| `apply` | Reads `add`, `move` and `remove` lines from standard input, and makes all of them or none |
| `show ID`, `list` | Prints one asset, or all of them in order of id |
| `area CORNER OPPOSITE [--kind KIND]` | Prints the assets with any part in the rectangle or on its edge, in order of id |
| `nearest POINT [-n COUNT] [--kind KIND]` | Prints the nearest asset, or COUNT of them, each after its distance in meters. Ties go in order of id |
| `check` | Reads every page, and checks the two trees and the free list against each other |
| `recover` | Finishes an interrupted change now. Any edit does that first, and searches don't need it |

An edit that exits with 0 is saved. The other exit codes are 1 for a refusal, 2 for bad syntax, 3 for
an input or output error, and 4 for a damaged store. After a 3 or a kill, the edit has happened
either completely or not at all, and `show` tells you which.

A batch that isn't empty has to end with a newline, even after a blank line or a comment. Otherwise
it may have been cut short, so `apply` exits with 2 and saves nothing. A cut just after a newline
can't be seen, and the lines before it are saved. Windows line ends work, but a carriage return with
anything but white space after it on its line is bad syntax, even in a comment. If several lines are
badly written, the first is named.

To back a store up, copy its whole folder while no edit can run, as `flock -s park cp -R park backup`
does. Never delete its `log`, which may hold a saved change.

## How it works
- **Pages.** `STORE/pages` is an array of 4,096-byte pages, each with a checksum (src/pages.stet).
  Freed pages go on a list, and are reused before the file grows.
- **The R-tree** has an entry for each tree, bench and trail segment (src/rtree.stet). A full page
  splits much as in an R*-tree. One that falls below about 40% is dissolved, and its entries are
  reinserted. A B+tree in the same file finds assets by id (src/catalog.stet).
- **The log.** A change is worked out in memory, with all its splits and reinsertions. Its new pages
  are saved whole as `STORE/log`, which commits it. They're then written in place and synced, and
  the log is removed. Recovery just repeats those last steps (src/page_file.stet). The log also has
  the checksums of the pages that it replaces, so it isn't replayed over any others.

On the machine it was written on, loading a million assets in one batch took 9 s, some 350 MB of
memory and 85 MB of disk. A small search or a single edit then took 2 to 20 ms.

## What's proved, and what's only tested
Proved:
- **Geometry.** A segment is said to touch a rectangle exactly when some place on it is in the
  rectangle. The distance to a segment is exactly the least to any place on it, and can't overflow.
  Distances are compared exactly, and rounded to the nearest centimeter. A trail's entries are
  exactly the segments between its points.
- **Edits keep the R-tree sound.** Sound means that each of its pages but the root has exactly one
  link, from one level up, whose rectangle covers the page (src/soundness.stet). A new store's tree
  is sound, and a batch that starts from a sound tree commits one.
- **No entry is lost or repeated.** Adding or removing an asset adds or removes just its own
  entries, whatever splits and reinsertions that takes. A split leaves neither half too empty. The
  catalog never changes a page of the R-tree, and only a free or a new page is handed out.
- **Searches of a sound tree are exact.** An area search gives the ids that checking every entry
  would, once each and in order. A nearest search gives the ids and distances that measuring to
  every entry would, in the same order. These claims are on the functions that main calls.
- **Pages and logs read back as they were written.** Decoding a page can't panic, whatever bytes it
  holds.
- **Commits.** A batch is committed only after each of its edits has succeeded, in order, and one
  that changes a page succeeds only once its log is saved. The log has the next commit number, the
  header, and each changed page. A page that's in the log is read from there. Applying a log cuts
  the file back to its length before that commit, writes each image to its own page and no others,
  and syncs them before it removes the log.

Where those proofs stop:
- The claims about the R-tree are each about one command, and suppose that every page it reads comes
  from one unchanging set of pages. They cover the cache. That the next command reads the pages
  which this one created or committed rests on the files and the lock, and is only tested.
- They cover edits and searches that succeed. That a sound store never reports damage is only
  tested.
- The catalog's contents are only tested. It gives a removal the entries to remove, and a search the
  kind and points to print for each id. So it's only tested that the two trees hold the same assets,
  and that each edit does to them what was asked.
- That a log is applied only to the pages that it was made for is only tested.
- They begin and end at src/store.stet. Reading the command line, printing the answer and choosing
  the exit code are only tested.

Only tested:
- Whole edits and searches, which are compared with a plain model, with `check` after each batch.
- That the trees work as indexes. In a park of nearly 700 pages, a small search or an edit may read
  30 at most. That pages stay full enough is tested too.
- Crash safety as a whole. A simulation tries a kill, a power cut and a failing disk at each file
  operation of a split, a reinsertion and a recovery. test/kill.py kills the real program.
- That commands which run at once take turns, and that searches can't keep an edit out.
- That text reads back as it was written.
- That damage is reported: a changed byte, a file of the wrong length, a log from another store or
  another point in this one's history, a link that leads in a circle or into the other tree, and
  what `check` looks for.

Checked as it runs: the checksum of each page and log that's read, the length of the file, that a
log belongs to the pages, that each link leads one level down, and that a page fits the layout
before it's saved.

Not checked: that an intact page is up to date. If a store was copied during an edit, or lost its
log after a crash, it may hold part of a change, and searches may be wrong with no warning. `check`
often finds that, but not always.
