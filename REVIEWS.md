# Reviews
Since these reviews, backing up, restoring, a repeated `--kind` and `compact`'s removal of other
people's files have been mended. The owner has decided that the rest stays as built.

## 2027-01-06, at d190fc8
I found three bugs. None loses an asset or gives a wrong answer to a search.

### Bugs, worst first
1. **`compact` can need over twice the memory that README.md says.**
   - Input: add 300,000 trees, as `add {i} tree {i % 1000},{i / 1000} q0=no q1=no … q19=no`, remove
     ids 0 to 149,999, and run `compact`. The compacted store takes 62 MB.
   - Right: about 250 MB, since README.md says "about four times the compacted size in memory".
   - Seen: 589 MB, which is 9.6 times. Under `ulimit -d 400000` it ran out of memory, and exited
     with 102, leaving the store sound but not compacted. With 50 details each, it took 1,160 MB for
     a store of 132 MB. With five each, four times is right.
2. **The log lets other users read a private store.**
   - Input: with a umask of 022, run `init --fanout 4`, add trees 1 to 5 with `nest=falcon1` and so
     on, remove 1 to 3, and `chmod 600 park/pages`. Then kill a compaction once it has saved its
     log: `strace -f -e inject=ftruncate:signal=KILL parkmap park compact`.
   - Right: someone who may not read `pages` can't read a copy of it either.
   - Seen: `log` has mode 644 and holds the whole store, with `falcon4` and `falcon5` in plain text.
     It stays until the next edit, `recover` or `compact`. A private folder would hide it.
3. **`compact` deletes some files that aren't its own.** Few files have such names.
   - Input: run `init`, put files named `.partial-tree-of-site` and
     `.notes.txt.0123456789abcdef.saving~` in the folder, and run `compact`.
   - Right: both stay. NOTES.md says that it "leaves any file that someone else put there", and
     parkmap never writes either name.
   - Seen: both are deleted, with no message and exit code 0. Sixteen other odd names were kept.

### For the owner to decide
I saw each of these but the last. README.md or NOTES.md names all but the first and the last.
- `list --kind tree --kind bench` prints only the benches, and exits with 0. A repeated `--where`
  means "any of these", so a user could take it that there are no trees. Refuse it, or find both?
- A batch that's cut just after a newline is saved, with exit code 0. So a script that dies while
  it's piped into `apply` can leave half of its change.
- Moving 300,000 trees away from one place, in random order, took 170 s. README.md says two minutes.
- On a file that mixes two states, `set` and `recover` exited with 0, while `check` and `list`
  exited with 4. So staff can go on saving work into a store that can't be listed.
- A mix of two version 1 states showed one of a batch's two moves. It passed `check`, both before
  and after `recover` upgraded it.
- Another store's log was taken as its own by a store that had never been edited, and by a store of
  three pages that were all zeroed. `list` printed the other store's asset, and exited with 0.
- Deleting a log before any of it is applied loses its change, and `check` says ok.
- The author of `compact` reported, from the simulated disk, that a failed sync on ext4 before
  Linux 5.6 can bring back a page from before a compaction. Commands then exit with 4, though the
  log holds a saved edit. I didn't try it.

### Tried, with no bug found
- 10,048 searches against an exact model, between drawn batches and compactions, at every fanout
  from 4 to 160. They had ties, the map's edges, filters and up to 50 long details.
- Every allowed Unicode character in a value, and odd numbers, ids, options and line ends.
- 522 kills, full disks and disk errors, one at each write, sync, cut, rename and removal of a
  batch, an upgrade and a compaction of either version. A killed `compact` followed each. I didn't
  try power cuts.
- 260 files that mixed the states around a compaction, some also cut short, and a log cut short.
- Three writers, two loops of `compact` and `list`, and backups under `flock`, all at once.
- Links, a store inside another, a listing piped into its own store, and a full output.
- A trail of 200,000 points, 100,000 crossing trails, 50,000 from one junction, and a row of 300,000
  trees. No command on those took over 2 s.

## 2027-01-07, at fc212bb
I looked where the review above didn't, and found four more bugs. Two are in README.md's backup
command, and can cost a user their data. None is a wrong answer to a search.

### Bugs, worst first
1. **README.md's backup command copies nothing if the store's folder is a link.**
   - Input: `parkmap real init`, `ln -s "$PWD/real" park`, `parkmap park add 1 tree 1,1`, and then
     `flock -s park cp -R park backup`, with GNU cp 9.1. Then run `parkmap park remove 1`.
   - Right: `backup` still has tree 1. NOTES.md says that the folder may be a link, and README.md
     says that this command copies the whole folder.
   - Seen: the command exits with 0, and `parkmap backup check`, which is README.md's test of a
     backup, says ok. But `backup` is only another link to the live store. Tree 1 vanished from it
     too, and once `real` was deleted there was "no store at backup".
2. **Running that command again leaves the backup out of date.**
   - Input: `init`, `add 1 tree 1,1`, the backup command, `add 2 tree 2,2`, and the command again.
   - Right: `parkmap backup list` prints both trees, or the second backup fails.
   - Seen: it exits with 0 and `parkmap backup check` says ok, but only tree 1 is listed. The new
     copy went to `backup/park`, and later runs can spoil that one. I killed the second `add` once
     its log was saved, backed up, added tree 3 and backed up again. `backup/park` kept the old log,
     and `check` said "the log doesn't belong to the pages". So neither copy opened with tree 2 or 3.
3. **With a small fanout, crowded edits take minutes, well under the size that README.md warns of.**
   - Input: `init --fanout 4`, and a batch of `add {i} tree 0,0` for 50,000 ids. Then a batch of
     `move {i} {i % 1000 + 1},{i / 1000}` for each, in random order.
   - Right: seconds. README.md warns only of 100,000 or more in one place, and gives 11 s for those.
     The same moves took 3 s from separate places, and 5 s from one place at the default fanout.
   - Seen: 232 s. On a busy machine, fanout 8 took 57 s, and 90,000 trees at fanout 16 took 76 s.
4. **A store can't be named by a link followed by `/.`.** Nothing is lost.
   - Input: `parkmap park init`, `ln -s park link`, and `parkmap link/. list`, or `set` or `compact`.
   - Right: it works, as `link`, `link/`, `link/./` and `park/.` do, since the folder may be a link.
   - Seen: exit code 3, with "(an invalid path, such as one with a name that's empty, . or .., or
     contains a slash)". `link/sub/..` fails in the same way.

### For the owner to decide
I saw each of these.
- README.md doesn't say how to restore a backup, and the obvious way can fail silently. I backed up,
  killed `remove 1` once its log was saved, and ran `cp -R backup/. park`. The log stayed and removed
  tree 1 again, and `check` said ok. With one more edit since the backup, `list` exited with 4.
  README.md says never to delete the log.
- NOTES.md says that an edit is saved in the moved store if the folder is moved during it. That
  holds only once the edit has its turn. One that was waiting behind a backup or another edit exited
  with 3, and saved nothing. An `apply` that was still reading its input saved into a new store that
  had taken the old name, and exited with 0.
- NOTES.md says that searches go after an edit that's waiting. They go before one that's waiting for
  a backup. I saw no harm in that.
- `init` in a folder that has something else named `log` says "there is already a store", while
  `list` says "there is no store … create one with init".

### Tried, with no bug found
- 1,080 imitated power cuts, each an intact log beside a file that mixed old and new sectors, at a
  drawn length. They came in batches, upgrades and compactions, and the programs built from 63a0322
  (version 1) and c48186b wrote some of the stores and logs. Each listed what a model did and passed
  `check`, before and after recovery. Those two programs also met today's logs, and harmed nothing.
- A store of 4 GB and 992,468 pages, killed with a 4 GB log in both a load and a compaction.
- 120 batches sent SIGINT, SIGTERM or SIGHUP, limits on file size, closed and non-blocking streams,
  a terminal that hangs up, and input that pauses inside a character.
- Searches among eight writers, and edits among eight readers. None waited 2 s.
- Two dozen odd store names, links that lead through `..` or are changed during a wait, exponents
  and signs in points, and Unicode spaces at each place in a batch's line.
- At the default fanout: ranking a million trees, filters of 20,000 values, 5,000 assets with the
  largest details, trails that stand still or share a path, and removing 100,000 crossing or nested
  trails. None took over 12 s. At fanout 4, removing those trails took from 31 s to over 150 s.
