# Notes

## Open questions about the spec
- Does a trail that only crosses a rectangle "lie inside" it? We say yes: an area search finds a
  trail if any part of its path is in the rectangle, edges included.
- The spec gives no units. Coordinates are meters with up to two decimal places, at most 10,000 km
  from the origin on each axis. That holds any UTM grid, and lets every comparison be exact.
- The spec doesn't say how an asset is named. Whoever adds it gives it a whole number as its id.
- Must a page that's intact but out of date be caught? A crash can't leave one, but a copy made
  during an edit can, and so can deleting a log. Such a store can show half of a batch and still
  pass `check`. We don't catch it. Each link would have to carry its page's checksum, which is a new
  file format.
- Will a park have hundreds of thousands of assets at one place, such as 0,0 for "not surveyed"? We
  assume not. Moving them all away takes 11 s for 100,000, and two minutes for 300,000. To speed
  that up, links would have to carry a range of ids, which is also a new format.

## Rules that must always hold
1. Once I'm told that a change is saved, no crash loses it, and each asset appears exactly once.
2. A change that's interrupted or refused happens completely or not at all, even if the recovery is
   interrupted too.
3. An area search finds exactly the assets that checking every one would find.
4. A nearest search gives the same assets, in the same order, as measuring to every one would.
5. A trail is judged by its path, and never by the rectangle around it.
6. Commands that run at the same time act as if they took turns.
7. A damaged file is reported, and never turned into a wrong answer. The one exception is a page
   that's intact but out of date, as above.

## Other rules that a user would notice
- An id runs from 0 to 2^63 - 1, and can be used again once its asset is removed.
- A move keeps the asset's kind. Assets may share a place, and a trail may repeat a point or cross
  itself.
- A coordinate that's finer than a centimeter is refused, and not rounded.
- Nearest assets are ordered by their exact distances, so two that print the same may not be a tie.
- A search that finds nothing prints nothing, and exits with 0.
- A batch skips lines that are blank or start with `#`. Each edit sees the ones before it, and an
  error names the line. The whole batch is held in memory.
- An `add` with the wrong number of points is refused, and isn't bad syntax. So a missing newline or
  a stray carriage return further on still makes the batch exit with 2.
- Commands wait for each other with no time limit. Searches can run together, but those that come
  while an edit is waiting go after it.
- If the disk fills once a change is in the log, the edit warns and exits with 0. Searches see the
  change, and further edits fail until there's room to apply it.
- The file of pages never shrinks. To compact a store, load its listing into a new one, with `add `
  before each line.
- A log that's damaged, or doesn't belong to the pages, stops every command and changes nothing. It
  belongs if each page that it would overwrite or cut off is as its commit found it, as its commit
  wrote it, or torn. So the wrong log gets by only if the header and both roots are damaged, or if
  the store has never been edited.
- A file of pages that's longer or shorter than its header says stops every command too.
- If a store's folder is moved during an edit, the edit is saved in the moved store. The folder may
  be a link, but the files in it may not.
- `init` refuses a folder that has a log, even if its pages are gone.
