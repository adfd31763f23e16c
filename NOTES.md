# Notes

## Rules that must always hold
1. After an exchange, every halo cell, corners included, is what the undivided grid would give under
   the boundary rules.
2. I never get an old value from a halo without being told: reading a stale one is an error. "Old" is
   judged by the grid when the tile was taken out, with the tile's own changes since.
3. An exchange copies only the pieces whose sources changed, and lists exactly the copies it made.
4. My cells change only when I hand their tile back, or ask for a step or an advance. Nobody can
   write to a halo.
5. No update is silently lost: a tile is out to one holder at a time, and goes back only to the grid
   that lent it, or to a copy of that grid that was made while it was out. README.md gives the one
   limit on that, under "Two grids".
6. A call that is refused leaves the grid as it was. A refused update leaves the tile as it was too,
   and I can still hand back the work that I did before it.
7. No tile is updated twice in one loan, and a tile with a fresh halo is never refused its first update
   unless its stencil fails.
8. After an advance, every cell and halo is what that many ordinary steps would have given, whatever I
   did between advances.
9. After its first step, a run never computes a tile whose cells and halo haven't changed.
10. An advance is settled exactly when its last step changed nothing, or made only changes that are
    close enough.
11. Once I've changed an edge's constant, what lies beyond each edge is what it would be in a grid made
    with the new value on that one. That's about the grid, and the tiles that are taken out afterwards.
12. If I do as README.md says, a round that fails and is retried gives exactly the cells of one step.
13. README.md promises no check that isn't made.

## Other rules
- A piece is a rectangle of a halo that copies from one tile. It goes stale and is copied as a whole.
  A tile normally has eight, and more if its halo reaches past its nearest neighbors.
- "Changed" goes by value, so writing the value that a cell or an edge already has is no change.
- A change that is undone before the exchange causes no copy. But a run counts one that was handed
  back, even if a later loan undoes it. It also counts a new constant, for each tile whose halo shows
  it, even if the old one is then put back.
- A constant in a halo is never stale, and never listed as a copy.
- When a tile that is out changes a cell that its own halo copies, as at a mirror, that halo cell is
  stale at once.
- An exchange lists its copies by the receiving tile, row by row, and in the same order within a halo.
- A tile that went to another grid, or to a copy of its own, is still out until its own grid recalls
  it. That's so whether the other grid refused it or accepted it.
- A run can be started or ended while tiles are out or halos are stale.
- An advance that has several faults gives the first of: a negative limit, a tile that is out, a stale
  halo, no run.
- The test of what's close enough is asked only about cells that changed, and perhaps not all of them.
