# parkmap

parkmap keeps a map of a park's trees, benches and trails, which it calls *assets*. It tells staff
what lies inside a rectangle, and which assets are nearest to a point. It keeps them on disk in an
R-tree, so a small search stays quick in a large park. If it's killed, every saved change is still
there, and an unfinished one has happened either completely or not at all.

## A first park
Build the program with `stet release -o out/parkmap`, and put `out` on your PATH. Then run these
commands in an empty folder. They create a *store*, which is the folder `park`, and fill it.

```console
$ parkmap park init
$ parkmap park add 1 tree 10,20.5 species=oak
$ parkmap park add 2 bench -3,4
$ parkmap park add 3 trail 0,0 100,0 100,100
$ parkmap park area 1,1 99,99
1 tree 10,20.5 species=oak
$ parkmap park nearest 10,21 -n 2
0.50 1 tree 10,20.5 species=oak
21.00 3 trail 0,0 100,0 100,100
$ printf 'move 2 50,50\nremove 1\n' | parkmap park apply
$ parkmap park set 2 condition=poor 'name=Lake View'
$ parkmap park nearest 0,0 --where condition=poor
70.71 2 bench 50,50 condition=poor name="Lake View"
$ parkmap park check
ok: 2 assets, 3 pages (0 free), R-tree height 1
```

Each asset has an id that you choose, and a point is `X,Y` in meters. The area search leaves out the
trail, because its path goes around that rectangle. A nearest search prints each distance first.

## Commands
You write each command as `parkmap STORE COMMAND`.

| Command | What it does |
|-|-|
| `init [--fanout N]` | It creates a store, whose pages hold up to N entries each. The default is 160. |
| `add ID KIND POINT... [KEY=VALUE...]` | It adds a `tree` or a `bench` at one point, or a `trail` through two or more. |
| `move ID POINT...` | It gives an asset a new place, or a trail a whole new path, and keeps its details. |
| `remove ID` | It removes an asset and its details. |
| `set ID KEY=VALUE...` | It adds or replaces those details, and keeps the others. |
| `unset ID KEY...` | It removes those details. |
| `apply` | It reads a *batch* of those five edits from standard input, one to a line, and makes all of them or none. |
| `show ID`, `list [FILTER...]` | They print one asset, or all of them in order of id. |
| `area CORNER OPPOSITE [FILTER...]` | It prints the assets with any part in the rectangle or on its edge, in order of id. |
| `nearest POINT [-n COUNT] [FILTER...]` | It prints the nearest asset, or COUNT of them. Ties go in order of id. |
| `check` | It reads the whole store, and reports any damage. |
| `compact` | It checks the store, and shrinks it by dropping the pages that removals have freed. |
| `recover` | It finishes an interrupted change now. Any edit does that first, and searches don't need it. |

An edit that exits with 0 is saved. The other exit codes are 1 for a refusal, 2 for bad syntax, 3
for an input or output error, and 4 for a damaged store. After a 3 or a kill, `show` tells you
whether the edit happened. Every line of a batch has to end with a newline, or nothing is saved.

If you have a store in version 1 of the format, with `PARKMAP1` near the start of its file `pages`,
**run `recover` on it once.** That upgrades it, so that a mix of old and new pages is noticed.

NOTES.md has the finer rules, and AGENTS.md says how the program works.

## Details and filters
A *detail* is a key with a value, such as `species=oak`. Details are printed after an asset's
points, in byte order of key. A value is printed bare if it has only ASCII letters, digits, `-`, `_`
and `.`. Any other goes in double quotes, with `\"` for a quote and `\\` for a backslash.

On the command line, a value is everything after the first `=`, taken as it is. A batch takes any
value quoted as it's printed, or bare if it has no white space, quote or backslash.

| Filter | Which assets it keeps |
|-|-|
| `--kind KIND` | It keeps those of that kind. Several mean any of those kinds. |
| `--where KEY=VALUE` | It keeps those with exactly that value, so case counts. Several for one key mean any of those values. |
| `--without KEY` | It keeps those that lack that key. |

You can repeat and combine filters, and an asset has to pass for its kind and for each key that they
name. `nearest -n 5` prints the five nearest that pass, however many closer ones don't.

## Backing up
These commands copy the store `park`, which may be a link, to a new folder `backup`. They need
`parkmap` on your PATH, `flock` and GNU coreutils. Other commands can keep running, and edits wait
for the copy.

```sh
store=park backup=backup sh -e <<'END'
mkdir "$backup"  # Fails if the name is taken.
rmdir "$backup"
work=$(mktemp -d "${backup%/}.XXXXXX")
trap 'rm -rf "$work"' EXIT
flock -s "$store/." cp -R "$store/." "$work/copy"
parkmap "$work/copy" check
sync -f "$work"
mv -T "$work/copy" "$backup"
sync -f "$backup"
END
```

If that exits with 0, the backup is a separate copy that has passed `check`, with every change that
was saved before it began. It fails if the store is damaged, or if anything has the backup's name,
which it leaves untouched. So **give each backup its own name:** in the first line, write
`backup="backup-$(date +%F-%H%M%S)"` in place of `backup=backup`.

A backup that's killed may leave an empty `backup`, or a folder such as `backup.k3Xq9Z`, and you can
delete those. Never delete the `log` of a store or a backup, since it may hold a saved change.

## Restoring
These commands put `backup` in place of the store `park`, even if that is a link, is damaged or is
gone. Don't just copy a backup over a store, since a log that's left there would be replayed over
it.

```sh
store=park backup=backup sh -e <<'END'
backup=$(realpath -e "$backup")
store=$(realpath -m "$store")
mkdir -p "$store"
parkmap "$store" apply </dev/null 2>/dev/null || true  # Applies the store's log, if it can.
exec 9<"$store"
flock 9  # Keeps other commands waiting until the end.

# Make a checked copy that needs no log.
work=$store/.parkmap-restore
trap 'rm -rf "$work"' EXIT
rm -rf "$work"
cp -R "$backup" "$work"
chmod -R u+w "$work"
parkmap "$work" recover
parkmap "$work" check

# Wait for any search to end, and keep the store's owner and permissions.
if [ -f "$store/pages" ]; then
  flock "$store/pages" cp --attributes-only --preserve=mode,ownership "$store/pages" "$work"
fi

# Empty any log that's left, so that it can't be replayed over the new pages.
touch "$work/log"
if [ -e "$store/log" ]; then mv -f "$work/log" "$store"; fi
sync -f "$store"
mv -f "$work/pages" "$store"
sync "$store"
rm -f "$store/log"
sync "$store"
END
```

Other commands needn't be stopped first, since they take turns with the restore. If the backup is
missing or damaged, the restore fails and the store keeps its assets. If it's killed, run it again.

## Limits
- **Numbers.** An id runs from 0 to 2^63 - 1, and a fanout from 4 to 160. A coordinate runs from
  -10000000 to 10000000, with up to two decimal places.
- **Details.** An asset may have 50. A key has 1 to 32 lowercase ASCII letters, digits or
  underscores, and starts with a letter. A value is 1 to 1,000 bytes of UTF-8 with no control
  characters. Details aren't indexed, so a filter that few assets pass may read the whole store.
- **Speed.** Loading a million assets in one batch took 9 s and 85 MB of disk, and a small search or
  an edit then took 2 to 20 ms. Edits are slow where many assets share one place, and sooner at a
  small fanout. Moving 50,000 trees from one place took 4 s at the default fanout, and over four
  minutes at fanout 4. At the default, moving 300,000 took two to three minutes.
- **Memory.** A whole batch is held in memory, and a million assets took about 400 MB. `compact`,
  `check` and `list` hold every asset, which often takes about four times the store's size, but can
  take far more. With 20 short details on each of 150,000 trees (62 MB), each took 550 to 580 MB.
- **Spare disk.** `compact` needs as much as the compacted store will take, plus under 1% of the old
  size. An upgrade needs as much as the store takes, and a restore as much as the backup does.
- **Cut batches.** If a batch is cut just after a newline, that can't be seen, and the lines before
  the cut are saved.
- **Privacy.** The log takes its permissions from the umask, and not from `pages`. So make a store
  private by its folder, as with `chmod 700 park`.
- **Names.** If a store's name ends in `/.`, commands exit with 3. Write `park`, and not `park/.`.
- **Other copies.** A copy that's made during an edit may mix pages from different saved states, and
  only `check` is sure to report that. Even `check` can miss a mix of two states from version 1. A
  checksum has 32 bits, so about one wrong page in four billion would pass too.
- **Old kernels.** On ext4 before Linux 5.6, a failed sync can bring back a page from before a
  compaction. Commands then exit with 4, though the log holds a saved edit. Use a later Linux, or
  keep backups.

## What's proved, and what's only tested
The R-tree holds a *piece* for each tree, bench and trail segment. A second tree, the *catalog*,
holds each asset's kind, points and details. A change is saved in a *log* before it's applied.

The compiler proves these things:
- **The geometry is exact.** A segment is said to touch a rectangle exactly when some place on it is
  in the rectangle, and its distance is the least to any place on it. Distances can't overflow, are
  compared exactly, and are rounded to the nearest centimeter. A trail's pieces are exactly the
  segments between its points.
- **Edits keep the R-tree sound.** That means that each of its pages but the root has exactly one
  link, from one level up, whose rectangle covers the page. A new store's tree is sound. Adding or
  removing an asset adds or removes just its own pieces, whatever splits and reinsertions that
  takes.
- **Searches of a sound tree are exact.** An area or a nearest search gives the ids and distances
  that checking every piece would, in the same order. With filters, it gives just those that pass,
  and a nearest search is only short of its count if no more do. A listing gives just the catalog's
  assets that pass. Each asset is judged by the details that the catalog gives for it.
- **`set` and `unset` work out the right details.** The keys that you name change as you asked, and
  no others do.
- **Pages, logs and encoded details read back as they were written.** Decoding a page can't crash,
  whatever bytes it holds.
- **A change is logged before it's called saved.** A batch is logged only after each of its edits
  has succeeded, and the log has every page that changed. A page that's in the log is read from
  there. Applying a log writes each of its pages to the right place, and syncs them before the log
  is removed.
- **Upgrading and compacting keep a sound R-tree sound, with the same pieces.** Both rewrite pages
  only after those have passed `check`. If the R-tree is sound, compacting keeps each page that was
  in use, and commits no free one.
- **No command asks to remove any file but `log`,** or one that it takes by its name for an
  unfinished `log` or `pages`.

Each proof is about one command that succeeds, and supposes that the pages it reads are from one
saved state. So these things are only tested:
- A valid command does succeed, and the next command reads what it saved.
- The catalog holds the right things. So the two trees have the same assets, each edit does what was
  asked, and details come back on their own asset. Whole edits and searches are compared with a
  plain model.
- The store survives crashes. A simulation tries a kill, a power cut and a failing disk at each file
  operation of a split, a reinsertion, a recovery, an upgrade and a compaction. Scripts also kill
  the real program.
- Commands that run at once take turns, and searches can't keep an edit out.
- Damage is reported, including a mix of saved states and a log that belongs to other pages. The
  program looks for it on every run, in each page and log that it reads.
- A small search or an edit reads only a few pages, and freed pages are used again.
- `compact` changes no answer, shrinks the file, and knows just the names of parkmap's own
  unfinished files. A store of version 1 gives the same answers as it did.
- Command lines and batches are read correctly, and answers and exit codes are given correctly.
- The example, the backup and the restore on this page work as they're printed. The last two are
  also tried with a kill before each step, but not with a power cut.
