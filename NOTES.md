# Notes

## Open questions about the spec
- **Does a halo go stale in a tile that is already out?** We say no, unless that tile changes the
  source itself. A tile that is out shows its neighbors as they were when it was taken. That lets a
  user take every tile out, and then update and hand back one at a time. A tile that is taken out
  *after* its neighbor came back changed does have a stale halo.
- **Does a mirror show the edge cell twice?** We say yes, since the mirror is the edge itself:
  `c b a | a b c`. So with a halo of 1, a mirror and a repeat give the same cells.
- **How many dimensions?** Two.

## Rules that must always hold
1. After an exchange, every halo cell, corners included, is what the undivided grid would give under
   the boundary rules.
2. I never get an old value from a halo without being told: reading a stale one is an error.
3. An exchange copies only the pieces whose sources changed, and lists exactly the copies it made.
4. My cells change only when I hand their tile back. Nobody can write to a halo.
5. No update is silently lost: a tile is out to one holder at a time.
6. A call that is refused leaves the grid as it was.
