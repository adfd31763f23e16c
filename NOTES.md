# Notes

## Open questions about the spec
- **Does a halo go stale in a tile that is already out?** We say no, unless that tile changes the
  source itself. A tile that is out shows its neighbors as they were when it was taken. That lets a
  user take every tile out, and then update and hand back one at a time. A tile that is taken out
  *after* its neighbor came back changed does have a stale halo.
- **Does a mirror show the edge cell twice?** We say yes, since the mirror is the edge itself:
  `c b a | a b c`. So with a halo of 1, a mirror and a repeat give the same cells.
- **How many dimensions?** Two.

## Rules that must always hold
1. After an exchange, every halo cell, corners included, is what the undivided grid would give under
   the boundary rules.
2. I never get an old value from a halo without being told: reading a stale one is an error.
3. An exchange copies only the pieces whose sources changed, and lists exactly the copies it made.
4. My cells change only when I hand their tile back. Nobody can write to a halo.
5. No update is silently lost: a tile is out to one holder at a time.
6. A call that is refused leaves the grid as it was.

## Other rules
- A piece is a rectangle of a halo that copies from one tile. It goes stale and is copied as a whole.
  A tile normally has eight, and more if its halo reaches past its nearest neighbors.
- "Changed" goes by value. Writing the same value, or undoing a change before the exchange, causes
  no copy.
- A constant edge is filled when the grid is made. It's never stale, and never listed as a copy.
- A corner follows both of its edges' rules. If one is a constant, it holds that. If both are, it
  holds the top's or the bottom's.
- One edge may wrap while the one opposite doesn't.
- A halo that is wider than the grid keeps following the rule of the edge that it lies beyond: it
  wraps again, or reflects again.
- When a tile that is out changes a cell that its own halo copies, as at a mirror, that halo cell is
  stale at once.
- An exchange lists its copies by the receiving tile, row by row, and in the same order within a halo.
- A tile from another grid is refused, and the refused tile is lost, so its own grid has to recall
  it. If its place, loan number and halo all match the tile that was lent, it can't be told apart,
  and counts as an update of that tile.
- A grid needs at least one cell, and with its halos can have at most 2^48, which is a list's limit.
