# Notes

## Open questions about the spec
- Does a trail that only crosses a rectangle "lie inside" it? We say yes: an area search finds a
  trail if any part of its path is in the rectangle, edges included.
- The spec gives no units. Coordinates are meters with up to two decimal places, at most 10,000 km
  from the origin on each axis. That holds any UTM grid, and lets every comparison be exact.
- The spec doesn't say how an asset is named. Whoever adds it gives it a whole number as its id.

## Rules that must always hold
1. Once I'm told that a change is saved, no crash loses it, and each asset appears exactly once.
2. A change that's interrupted or refused happens completely or not at all, even if the recovery is
   interrupted too.
3. An area search finds exactly the assets that checking every one would find.
4. A nearest search gives the same assets, in the same order, as measuring to every one would.
5. A trail is judged by its path, and never by the rectangle around it.
6. Commands that run at the same time act as if they took turns.
7. A damaged file is reported, and never turned into a wrong answer.
