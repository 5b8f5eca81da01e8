# Notes

## Open questions about the spec
None.

## Rules that must always hold
1. Once I'm told that a change is saved, no crash loses it, and each asset appears exactly once.
2. An edit or a batch that's refused changes nothing. One that's interrupted happens completely or
   not at all, even if the recovery is interrupted too.
3. A search gives exactly the assets that checking or measuring to every one would, in the same
   order, whatever its filters are.
4. A trail is judged by its path, and never by the rectangle around it.
5. Commands that run at the same time act as if they took turns.
6. A damaged file is reported, and never turned into a wrong answer, even if each of its pages is
   intact.
7. A kill at any moment never leaves a sound store, old or new, that's then called damaged.
8. Details come back exactly as given, on their own asset. A listing loaded into a new store, with
   `add ` before each line, gives the same listing.
9. Compacting changes no answer of `show`, `list`, `area` or `nearest`. It leaves no free page, and
   never leaves a store larger than it was.
10. A backup that exits with 0 is a separate copy with every change that was saved before it began,
    even one that's still in the log. A backup never changes anything that already has its name.
11. Restoring a backup gives back exactly its assets, whatever became of the store, and leaves the
    backup unchanged.
12. parkmap never deletes a file with a name that it never writes.

## Other rules that a user would notice

### Edits and searches
- An id can be used again once its asset is removed.
- A move keeps the asset's kind. Assets may share a place, and a trail may repeat a point or cross
  itself.
- A coordinate that's finer than a centimeter is refused, and not rounded.
- Nearest assets are ordered by their exact distances, so two that print the same may not be a tie.
- A search that finds nothing prints nothing, and exits with 0.
- An unknown kind, a bad key or value, a key that's given twice in one edit, or a `set` or `unset`
  with no key exits with 2. An unknown id, unsetting a key that the asset lacks, or going over 50
  details exits with 1.
- The control characters, which no value may have, are U+0000 to U+001F and U+007F to U+009F.
- Commands wait for each other with no time limit. Searches can run together. Once an edit has its
  turn, it waits only for the searches that are running, and any new ones go after it. Until then,
  as when it's waiting for a backup, searches may go before it.
- If the disk fills once a change is in the log, the edit warns and exits with 0. Searches see the
  change, and further edits fail until there's room to apply it.

### Batches
- A batch skips lines that are blank or start with `#`. Each edit sees the ones before it, and an
  error names the line. If several lines are badly written, the first is named.
- Even a blank line or a comment needs its newline. Windows line ends work, but a carriage return
  with anything but white space after it on its line is bad syntax, even in a comment.
- An `add` with the wrong number of points or over 50 details is refused with 1, ahead of any bad
  syntax on later lines. But a batch with a missing newline or a stray carriage return always exits
  with 2.
- A value with any of Unicode's white space needs quotes, even for a no-break space. An unclosed
  quote, an escape other than `\"` or `\\`, or text joined to a closing quote is bad syntax.

### The store's files
- If a store's folder is moved once an edit has its turn, the edit is saved in the moved store. One
  that's still waiting or reading its input goes by the old name, so it fails, or edits whichever
  store has that name by then.
- A store's folder may be a link, but the files in it may not.
- `init` refuses a folder that has a log, even if its pages are gone.
- A log that's damaged, or doesn't belong to the pages, stops every command and changes nothing. It
  belongs if each page that it would overwrite or cut off is as its commit found it, as its commit
  wrote it, or torn. So the wrong log gets by only if the header and both roots are damaged, or if
  the store has never been edited.
- A file of pages that's longer or shorter than its header says stops every command too.
- If a file mixes saved states, as it may once its log is deleted, each command either exits with 4
  and prints no answer, or acts as it would on the whole state that the first page is from. An edit
  or a `recover` succeeds if it reads no page from another state, and leaves those for `check`.
- A whole store that's put back to an earlier state is just an older store, and nothing reports it.

### Compacting
- Only `compact` makes the file smaller. It leaves just `pages`, with 4,096 bytes for each page. It
  doesn't merge pages that are partly full, and doesn't rewrite a store with no free page.
- `compact` is all or nothing. It exits with 4 if its check finds damage, and with 3 if there's no
  room for its log, and the pages then stay as they were.
- If a compaction is in the log but can't be applied, `compact` exits with 3, since the room hasn't
  been given back. The next edit, `recover` or `compact` finishes it.
- `compact` removes the unfinished files that killed commands left in the folder. It knows them by
  their names: `.pages.ab01daa76a48769f.saving~`, and `.log.125073191daf5431.saving~`, which may
  have `-2`, `-3` and so on before `.saving~`. It leaves any other, even with other digits.

### Older stores
- A store of version 1 gives the same answers and takes details, even if a crash left it a log.
- Besides `recover`, the first edit upgrades a store whose `pages` is 1 MiB or less, and `compact`
  upgrades one that has free pages. An edit of a larger store protects only the pages that it
  writes. An edit that's refused, or a batch with no edits, upgrades nothing.
- An upgrade is all or nothing. It first does what `check` does, and exits with 4 if that finds
  damage.
- A program that only knows version 1 calls a store damaged once it's been edited or upgraded. One
  from before details calls a page that has them damaged.

### Backups
- A backup has the other files in the store's folder too. A restore brings back only the assets,
  upgrades them as `recover` does, and leaves other people's files in the folder.
- An edit that goes before a restore is undone like any other since the backup, and one that goes
  after it is kept.
- After a restore is killed, the store has its old assets or the backup's, though one whose log
  couldn't be applied may be called damaged. It may also have the folder `.parkmap-restore`, which
  the next restore removes, and `compact` doesn't.
- If the store's folder is gone, a restore makes an ordinary one, even if the old one was private.
