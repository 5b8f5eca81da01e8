# parkmap

A crash-safe store for a park's trees, benches and trails, kept in an R-tree on disk. It finds what
is in a rectangle, and what is nearest to a point, and can filter those by their details.

Build it with `stet release -o out/parkmap`, and put `out` on your PATH.

```console
$ parkmap park init
$ parkmap park add 1 tree 10,20.5
$ parkmap park add 2 bench -3,4
$ parkmap park add 3 trail 0,0 100,0 100,100
$ parkmap park area 1,1 99,99
1 tree 10,20.5
$ parkmap park nearest 10,21 -n 2
0.50 1 tree 10,20.5
21.00 3 trail 0,0 100,0 100,100
$ printf 'move 2 50,50\nremove 1\n' | parkmap park apply
$ parkmap park list
2 bench 50,50
3 trail 0,0 100,0 100,100
$ parkmap park set 2 condition=poor 'name=Lake View'
$ parkmap park nearest 0,0 --where condition=poor
70.71 2 bench 50,50 condition=poor name="Lake View"
$ parkmap park check
ok: 2 assets, 3 pages (0 free), R-tree height 1
```

## Commands
Each is `parkmap STORE COMMAND`, where STORE is a folder. An id is a whole number that you choose. A
point is `X,Y` in meters, with up to two decimal places, from -10000000 to 10000000.

| Command | What it does |
|-|-|
| `init [--fanout N]` | Creates a store. A page holds up to N entries, from 4 to the default of 160 |
| `add ID KIND POINT... [KEY=VALUE...]` | Adds a `tree` or a `bench` at one point, or a `trail` through two or more |
| `move ID POINT...` | Gives an asset a new place, or a trail a whole new path. It keeps its details |
| `remove ID` | Removes an asset, and its details |
| `set ID KEY=VALUE...` | Adds or replaces those details, and keeps the others |
| `unset ID KEY...` | Removes those details |
| `apply` | Reads `add`, `move`, `remove`, `set` and `unset` lines from standard input, and makes all of them or none |
| `show ID`, `list [FILTER...]` | Prints one asset, or all of them in order of id |
| `area CORNER OPPOSITE [FILTER...]` | Prints the assets with any part in the rectangle or on its edge, in order of id |
| `nearest POINT [-n COUNT] [FILTER...]` | Prints the nearest asset, or COUNT of them, each after its distance in meters. Ties go in order of id |
| `check` | Reads every page, checks that all are from one saved state, checks the two trees and the free list against each other, and checks each asset's details |
| `recover` | Finishes an interrupted change now. Any edit does that first, and searches don't need it. It also upgrades an older store |
| `compact` | Shrinks the store where it is, by giving back the room that its free pages take |

An edit that exits with 0 is saved. The other exit codes are 1 for a refusal, 2 for bad syntax, 3
for an input or output error, and 4 for a damaged store. After a 3 or a kill, the edit has happened
either completely or not at all, and `show` tells you which.

A batch that isn't empty has to end with a newline, even after a blank line or a comment. Otherwise
it may have been cut short, so `apply` exits with 2 and saves nothing. A cut just after a newline
can't be seen, and the lines before it are saved. Windows line ends work, but a carriage return with
anything but white space after it on its line is bad syntax, even in a comment. If several lines are
badly written, the first is named.

Edits may be slow where 100,000 or more assets share one place. Moving them all away can take
11 s for 100,000, and two minutes for 300,000.

There's also a limit on ext4 before Linux 5.6, where a failed sync can bring back a page from before
a compaction. The log then doesn't belong to the pages, so commands exit with 4, though that log
holds a saved edit. Use a later Linux, or keep backups to restore from.

## Details
An asset may have up to 50 details. A key has 1 to 32 lowercase ASCII letters, digits or underscores,
and starts with a letter. A value is 1 to 1,000 bytes of UTF-8 with no control characters, and is
never trimmed or altered.

A bad key or value, a key that's given twice in one edit, or a `set` or `unset` with no key exits
with 2. An unknown id, unsetting a key that the asset lacks, or going over 50 details exits with 1.

Details are printed after an asset's points, in byte order of key. A value is bare if it has only
ASCII letters, digits, `-`, `_` and `.`. Any other goes in double quotes, with `\"` for a quote and
`\\` for a backslash.

On the command line, a value is everything after the first `=`, taken as it is. A batch takes any
value quoted as it's printed, or bare if it has no white space, quote or backslash. There, an
unclosed quote, any other escape, or text joined to a closing quote is bad syntax.

| Filter | Keeps the assets that |
|-|-|
| `--kind KIND` | Are of that kind. Several mean any of those kinds, in any order |
| `--where KEY=VALUE` | Have exactly that value, so case counts. Several for one key mean any of those values |
| `--without KEY` | Lack that key |

`--kind`, `--where` and `--without` can each be repeated, and an asset has to pass for its kind and
for each key that they name. An unknown kind exits with 2. `nearest -n 5` prints the five nearest
that pass, of all the kinds together, however many closer ones don't. Details aren't indexed, so a
filter that few assets pass may read the whole store.

## Giving back room
Removing assets frees pages for later edits to reuse, but only `parkmap STORE compact` makes the
file smaller. Afterward `check` says `(0 free)`, the store is just the file `pages`, with 4,096
bytes for each page, and every search gives the answer that it did before. It also removes the
unfinished files that parkmap's own killed commands left, and no others.

**It needs as much spare disk as the compacted store will take,** which is 4,096 bytes for each page
that isn't free, plus under 1% of the old size. That's for its log. With less, it exits with 3 and
the pages stay as they were. It needs about four times the compacted size in memory, and other
commands wait while it runs.

It first does what `check` does, and exits with 4 if that finds damage. Like an edit, it's all or
nothing. After a 3 or a kill, its log may still be taking up room, so run it again.

## Backing up
This copies the store `park`, which may be a link, to a new folder `backup`. It needs `parkmap` on
your PATH, `flock` and GNU coreutils. Other commands can keep running, and edits wait for the copy.

```sh
store=park backup=backup sh -e <<'END'
mkdir "$backup"  # Fails if the name is taken.
rmdir "$backup"
work=$(mktemp -d "${backup%/}.XXXXXX")
trap 'rm -rf "$work"' EXIT
flock -s "$store/." cp -R "$store/." "$work/copy"
parkmap "$work/copy" check
sync -f "$work"
mv -T "$work/copy" "$backup"
sync -f "$backup"
END
```

If it exits with 0, the backup is a separate copy that has passed `check`, with every change that
was saved before it began. It fails if the store is damaged, or if anything has the backup's name,
which it leaves untouched. So **give each backup its own name:** in the first line, write
`backup="backup-$(date +%F-%H%M%S)"` in place of `backup=backup`.

The copy only gets that name once it's whole. A backup that's killed may leave an empty folder
there, or a folder such as `backup.k3Xq9Z` beside it, and you can delete those. Never delete the
`log` of a store or a backup, since it may hold a saved change.

## Restoring
This puts `backup` in place of the store `park`, which then lists just what the backup does. It
works whatever a killed command left, and if the store is a link, is damaged or is gone. The backup
isn't changed, and nor are other people's files in the store's folder.

```sh
store=park backup=backup sh -e <<'END'
backup=$(realpath -e "$backup")
store=$(realpath -m "$store")
mkdir -p "$store"
parkmap "$store" apply </dev/null 2>/dev/null || true  # Applies the store's log, if it can.
exec 9<"$store"
flock 9  # Keeps other commands waiting until the end.

# Make a checked copy that needs no log.
work=$store/.parkmap-restore
trap 'rm -rf "$work"' EXIT
rm -rf "$work"
cp -R "$backup" "$work"
chmod -R u+w "$work"
parkmap "$work" recover
parkmap "$work" check

# Wait for any search to end, and keep the store's owner and permissions.
if [ -f "$store/pages" ]; then
  flock "$store/pages" cp --attributes-only --preserve=mode,ownership "$store/pages" "$work"
fi

# Empty any log that's left, so that it can't be replayed over the new pages.
touch "$work/log"
if [ -e "$store/log" ]; then mv -f "$work/log" "$store"; fi
sync -f "$store"
mv -f "$work/pages" "$store"
sync "$store"
rm -f "$store/log"
sync "$store"
END
```

**Other commands needn't be stopped first.** They take turns with it, so an edit that goes before it
is undone like any other since the backup, and one that goes after it is kept.

It needs spare disk for a copy of the backup, and upgrades that copy as `recover` does. If the
backup is missing or damaged, it fails and the store keeps its assets. If it's killed, run it again.
Until then the store has its old assets or the backup's, though one whose log couldn't be applied
may be called damaged.

Don't just copy a backup over a store: a log that's left there would be replayed over it.

## Files that mix saved states
A copy that's made during an edit, or a store whose log was deleted, may have pages from
different saved states. Each command then either exits with 4 and prints no answer, or acts just as
it would on the whole state that the first page is from. `check` always exits with 4. An edit or a
`recover` succeeds if it reads no page from another state, but leaves those pages for `check` to
find. So use `check` to test any copy that you make in another way.

A whole store that's put back to an earlier state is just an older store, and nothing reports it.

### Older stores
Any store takes details as it is. A program from before details calls a page that has them damaged.

A store in version 1 of the file format, which has `PARKMAP1` near the start of `pages`, opens with
the same answers, even if a crash left it a log. It gains all of that protection once it's upgraded:
- `parkmap STORE recover` upgrades a store of any size. **Run it once on each older store.**
- The first edit also upgrades a store whose `pages` is 1 MiB or less. An edit of a larger one
  protects only the pages that it writes, since it mustn't read them all.
- `compact` upgrades a store that has any free pages.

An upgrade is all or nothing, and needs room for a log as large as the store. It first does what
`check` does, and exits with 4 if that finds damage. But version 1 didn't record which pages belong
together, so a mix of two states that were both saved in version 1 can go unnoticed, by an upgrade
too. Once a store has been edited or upgraded, a program that only knows version 1 calls it damaged.

## How it works
- **Pages.** `STORE/pages` is an array of 4,096-byte pages, each with a checksum (src/pages.stet).
  Freed pages go on a list, and are reused before the file grows.
- **Compacting** drops the free pages, moves the others down and mends their links
  (src/compaction.stet). The trees aren't rebuilt, so they can't grow. It's one commit, whose log
  has every page that stays, and replaying that log cuts off the rest of the file.
- **One saved state.** Each page's checksum is also kept on an earlier page, its keeper, and so on
  up to the header (src/ledger.stet). A page is compared with its keeper before it's used or
  changed, and a commit rewrites the keepers of its pages. With a million assets, that's up to two
  more pages for each one that's needed.
- **The R-tree** has a piece for each tree, bench and trail segment (src/rtree.stet). A full page
  splits much as in an R*-tree. One that falls below about 40% is dissolved, and its entries are
  reinserted. A B+tree in the same file finds assets by id (src/catalog.stet).
- **Details** are in that B+tree, after their asset's points, in chunks of up to 768 bytes. With a
  filter, a nearest search ranks four times as many assets each time, until enough of them pass.
- **The log.** A change is worked out in memory, with all its splits and reinsertions. Its new pages
  are saved whole as `STORE/log`, which commits it. They're then written in place and synced, and
  the log is removed. Recovery just repeats those last steps (src/page_file.stet). The log also has
  the checksums of the pages that it replaces or cuts off, so it isn't replayed over any others.

On the machine it was written on, loading a million assets in one batch took 9 s, some 350 MB of
memory and 85 MB of disk. A small search or a single edit then took 2 to 20 ms. Upgrading a store of
that size took 1 s and 250 MB.

Loading 300,000 assets with five details each took 5 s, 400 MB of memory and 70 MB of disk. A small
search or a single edit then took about 5 ms, and a filter that few assets pass took under 1 s.

Compacting 300,000 such assets after half were removed took 1 s and 175 MB of memory, and shrank the
file from 89 MB to 46 MB. Compacting a million without details took 2 s and 310 MB.

## What's proved, and what's only tested
A *piece* is the R-tree's record of one tree, bench or trail segment. The *catalog* is the B+tree
that holds each asset's kind, points and details.

Proved:
- **Geometry.** A segment is said to touch a rectangle exactly when some place on it is in the
  rectangle. The distance to a segment is exactly the least to any place on it, and can't overflow.
  Distances are compared exactly, and rounded to the nearest centimeter. A trail's pieces are
  exactly the segments between its points.
- **Edits keep the R-tree sound.** Sound means that each of its pages but the root has exactly one
  link, from one level up, whose rectangle covers the page (src/soundness.stet). A new store's tree
  is sound, and a batch that starts from a sound tree commits one.
- **No piece is lost or repeated.** Adding or removing an asset adds or removes just its own
  pieces, whatever splits and reinsertions that takes. Splitting a page of the R-tree leaves
  neither half too empty. The catalog never changes a page of the R-tree, and either tree only grows
  into a free or a new page.
- **Searches of a sound tree are exact.** An area search gives the ids that checking every piece
  would, once each and in order. A nearest search gives the ids and distances that measuring to
  every piece would, in the same order. Both hold for all kinds, one kind or several.
- **Filters.** With a filter, an area search gives just those ids of the exact answer that pass, in
  the same order. A nearest search gives the first that pass in the exact ranking, and is only short
  of its count if no more pass. A listing gives just the catalog's assets that pass and are of a
  kind that's asked for. Each asset is judged by the details that the catalog gives for it.
- **Details.** `set` and `unset` work out the right new details: the keys that you name change as
  you asked, and no others do. Saving those details on the asset is only tested.
- **Pages, logs and encoded details read back as they were written.** Decoding a page can't panic,
  whatever bytes it holds.
- **Commits.** A batch is committed only after each of its edits has succeeded, in order, and one
  that changes a page succeeds only once its log is saved. The log has the next commit number, the
  header, both roots, each changed page, and the keepers of all those. A page that's logged without
  being changed holds what it did.
- **Recovery.** A page that's in the log is read from there. Applying a log writes each of its pages
  to the right place, writes nothing else, and syncs them before it removes the log. It never cuts
  off an old page that the commit keeps.
- **Upgrades.** An upgrade rewrites the pages only after they've passed `check`, and leaves a sound
  R-tree sound, with the same pieces.
- **Compacting.** If the R-tree is sound, `compact` commits no free page, and no more pages than
  before. Each page that was in use is there once and holds what it did, with its links leading to
  the same pages in their new places. The R-tree is still sound, with the same pieces. Pages are
  only moved after they've passed `check`, and `compact` only succeeds once its commit is applied.
  That the file then gets smaller is only tested.
- **Other people's files.** No command asks to remove any file but `log`, or one that it takes by
  its name for an unfinished `log` or `pages`. That those are just the names that parkmap writes is
  only tested.

Where those proofs stop:
- Each is about one command, and supposes that all the pages it reads from disk are from one saved
  state. That the next command reads what this one saved is only tested.
- They cover commands that succeed. It's only tested that a valid command does succeed, and isn't
  refused, doesn't crash and doesn't call a sound store damaged.
- The catalog's contents are only tested. It gives a removal the pieces to remove, and a search the
  kind, points and details of each id. So it's only tested that the two trees hold the same assets,
  that details come back on their own asset, and that each edit does to them what was asked.
- That a log is applied only to the pages that it was made for is only tested.
- Reading the command line or a batch, printing the answer and choosing the exit code are only
  tested.

Only tested:
- Whole edits and searches, which are compared with a plain model, with `check` after each batch.
- That the trees work as indexes. In a park of nearly 700 pages, a small search or an edit may read
  30 at most. That pages stay full enough is tested too.
- Crash safety as a whole. A simulation tries a kill, a power cut and a failing disk at each file
  operation of a split, a reinsertion and a recovery. test/kill.py kills the real program.
- That commands which run at once take turns, and that searches can't keep an edit out.
- That the space which details give up is used again.
- Backing up and restoring. test/backup.py runs the commands on this page as they're printed, among
  other commands and with a kill before each step. It doesn't try a power cut.
- That whole commands give the same answers after `compact`, the size of the file that it leaves,
  and that it clears away what killed commands left. Its crash safety is simulated as an edit's is,
  and test/compact.py kills the real program.
- That text reads back as it was written, quoted values included, and that a batch is refused if
  it's cut within a line or has text after a carriage return.
- That a file which mixes saved states is reported or acts as one of them, through later edits and
  recoveries too.
- That a store of version 1 gives the same answers, and that its upgrade survives a crash.
- That damage is reported: a changed byte, a file of the wrong length, a log from another store or
  another point in this one's history, a link that leads in a circle or into the other tree, and
  what `check` looks for.

Checked as it runs: the checksum of each page and log that's read, that each page has the checksum
that its keeper holds, the length of the file, that a log belongs to the pages, that each link leads
one level down, that saved keys and values are valid, and that a page fits the layout before it's
saved. A checksum has 32 bits, so about one wrong page in four billion would pass.
