# Reviews

## 2027-01-06, at d190fc8
I found three bugs. None loses an asset or gives a wrong answer to a search.

### Bugs, worst first
1. **`compact` can need over twice the memory that README.md says.**
   - Input: add 300,000 trees, as `add {i} tree {i % 1000},{i / 1000} q0=no q1=no … q19=no`, remove
     ids 0 to 149,999, and run `compact`. The compacted store takes 62 MB.
   - Right: about 250 MB, since README.md says "about four times the compacted size in memory".
   - Seen: 589 MB, which is 9.6 times. Under `ulimit -d 400000` it ran out of memory, and exited
     with 102, leaving the store sound but not compacted. With 50 details each, it took 1,160 MB for
     a store of 132 MB. With five each, four times is right.
2. **The log lets other users read a private store.**
   - Input: with a umask of 022, run `init --fanout 4`, add trees 1 to 5 with `nest=falcon1` and so
     on, remove 1 to 3, and `chmod 600 park/pages`. Then kill a compaction once it has saved its
     log: `strace -f -e inject=ftruncate:signal=KILL parkmap park compact`.
   - Right: someone who may not read `pages` can't read a copy of it either.
   - Seen: `log` has mode 644 and holds the whole store, with `falcon4` and `falcon5` in plain text.
     It stays until the next edit, `recover` or `compact`. A private folder would hide it.
3. **`compact` deletes some files that aren't its own.** Few files have such names.
   - Input: run `init`, put files named `.partial-tree-of-site` and
     `.notes.txt.0123456789abcdef.saving~` in the folder, and run `compact`.
   - Right: both stay. NOTES.md says that it "leaves any file that someone else put there", and
     parkmap never writes either name.
   - Seen: both are deleted, with no message and exit code 0. Sixteen other odd names were kept.

### For the owner to decide
I saw each of these but the last. README.md or NOTES.md names all but the first and the last.
- `list --kind tree --kind bench` prints only the benches, and exits with 0. A repeated `--where`
  means "any of these", so a user could take it that there are no trees. Refuse it, or find both?
- A batch that's cut just after a newline is saved, with exit code 0. So a script that dies while
  it's piped into `apply` can leave half of its change.
- Moving 300,000 trees away from one place, in random order, took 170 s. README.md says two minutes.
- On a file that mixes two states, `set` and `recover` exited with 0, while `check` and `list`
  exited with 4. So staff can go on saving work into a store that can't be listed.
- A mix of two version 1 states showed one of a batch's two moves. It passed `check`, both before
  and after `recover` upgraded it.
- Another store's log was taken as its own by a store that had never been edited, and by a store of
  three pages that were all zeroed. `list` printed the other store's asset, and exited with 0.
- Deleting a log before any of it is applied loses its change, and `check` says ok.
- The author of `compact` reported, from the simulated disk, that a failed sync on ext4 before
  Linux 5.6 can bring back a page from before a compaction. Commands then exit with 4, though the
  log holds a saved edit. I didn't try it.

### Tried, with no bug found
- 10,048 searches against an exact model, between drawn batches and compactions, at every fanout
  from 4 to 160. They had ties, the map's edges, filters and up to 50 long details.
- Every allowed Unicode character in a value, and odd numbers, ids, options and line ends.
- 522 kills, full disks and disk errors, one at each write, sync, cut, rename and removal of a
  batch, an upgrade and a compaction of either version. A killed `compact` followed each. I didn't
  try power cuts.
- 260 files that mixed the states around a compaction, some also cut short, and a log cut short.
- Three writers, two loops of `compact` and `list`, and backups under `flock`, all at once.
- Links, a store inside another, a listing piped into its own store, and a full output.
- A trail of 200,000 points, 100,000 crossing trails, 50,000 from one junction, and a row of 300,000
  trees. No command on those took over 2 s.
