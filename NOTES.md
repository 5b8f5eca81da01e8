# Notes

## Open questions about the spec
None.

## Rules that must always hold
1. Once I'm told that a change is saved, no crash loses it, and each asset appears exactly once.
2. A change that's interrupted or refused happens completely or not at all, even if the recovery is
   interrupted too.
3. An area search finds exactly the assets that checking every one would find.
4. A nearest search gives the same assets, in the same order, as measuring to every one would.
5. A trail is judged by its path, and never by the rectangle around it.
6. Commands that run at the same time act as if they took turns.
7. A damaged file is reported, and never turned into a wrong answer, even if each of its pages is
   intact.
8. A kill at any moment never leaves a sound store, old or new, that's then called damaged.
9. A batch that's refused changes nothing.
10. Details come back exactly as given, on their own asset. A listing loaded into a new store, with
    `add ` before each line, gives the same listing.
11. A filtered search, for one kind or several, gives exactly what checking every asset would, in
    the same order.
12. `show`, `list`, `area` and `nearest` give the same answers after `compact` as before it.
13. Compacting leaves no free page, and never leaves a store larger than it was.
14. A backup that exits with 0 is a separate copy with every change that was saved before it began,
    even one that's still in the log. A backup never changes anything that already has its name.
15. Restoring a backup gives back exactly its assets, whatever became of the store, and leaves the
    backup unchanged.
16. parkmap never deletes a file with a name that it never writes.

## Other rules that a user would notice
- An id runs from 0 to 2^63 - 1, and can be used again once its asset is removed.
- A move keeps the asset's kind. Assets may share a place, and a trail may repeat a point or cross
  itself.
- A coordinate that's finer than a centimeter is refused, and not rounded.
- Nearest assets are ordered by their exact distances, so two that print the same may not be a tie.
- A search that finds nothing prints nothing, and exits with 0.
- A batch skips lines that are blank or start with `#`. Each edit sees the ones before it, and an
  error names the line. The whole batch is held in memory.
- An `add` with the wrong number of points or over 50 details is refused with 1, ahead of any bad
  syntax on later lines. But a batch with a missing newline or a stray carriage return always exits
  with 2.
- The control characters, which no value may have, are U+0000 to U+001F and U+007F to U+009F.
- In a batch, a value with any of Unicode's white space needs quotes, even for a no-break space.
- `--where` and `--without` for the same key find nothing, since an asset has to pass both.
- Commands wait for each other with no time limit. Searches can run together, but those that come
  while an edit is waiting go after it.
- If the disk fills once a change is in the log, the edit warns and exits with 0. Searches see the
  change, and further edits fail until there's room to apply it.
- The file of pages only shrinks by `compact`. That drops the free pages, and doesn't merge those
  that are partly full.
- `compact` exits with 4 on a store that `check` calls damaged, and doesn't compact it.
- `compact` upgrades an older store if it has free pages. It doesn't rewrite a store that has none.
- `compact` removes the unfinished files that killed commands left in the folder. It knows them by
  their names: `.pages.ab01daa76a48769f.saving~`, and `.log.125073191daf5431.saving~`, which may
  have `-2`, `-3` and so on before `.saving~`. It leaves any other, even with other digits.
- If a compaction is in the log but can't be applied, `compact` exits with 3, since the room hasn't
  been given back. The next edit, `recover` or `compact` finishes it.
- A log that's damaged, or doesn't belong to the pages, stops every command and changes nothing. It
  belongs if each page that it would overwrite or cut off is as its commit found it, as its commit
  wrote it, or torn. So the wrong log gets by only if the header and both roots are damaged, or if
  the store has never been edited.
- A file of pages that's longer or shorter than its header says stops every command too.
- An edit that's refused, or a batch with no edits, doesn't upgrade a store.
- If a store's folder is moved during an edit, the edit is saved in the moved store. The folder may
  be a link, but the files in it may not.
- `init` refuses a folder that has a log, even if its pages are gone.
- A backup has the other files in the store's folder too, but a restore brings back only the assets.
- A restore that's killed may leave the folder `.parkmap-restore` in the store. The next restore
  removes it, and `compact` doesn't. If the store's folder is gone, a restore makes an ordinary one,
  even if the old one was private.
