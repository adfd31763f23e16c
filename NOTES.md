# Notes

## Open questions about the spec
None.

## Rules that must always hold
1. After an exchange, every halo cell, corners included, is what the undivided grid would give under
   the boundary rules.
2. I never get an old value from a halo without being told: reading a stale one is an error. "Old" is
   judged by the grid when the tile was taken out, with the tile's own changes since.
3. An exchange copies only the pieces whose sources changed, and lists exactly the copies it made.
4. My cells change only when I hand their tile back, or ask for a step or an advance. Nobody can
   write to a halo.
5. No update is silently lost: a tile is out to one holder at a time, and goes back only to the grid
   that lent it, or to a copy of that grid that was made while it was out.
6. A call that is refused leaves the grid as it was.
7. No tile is updated twice in one loan, and a tile with a fresh halo is never refused its first update
   unless its stencil fails.
8. A refused update leaves the tile as it was, and I can still hand back the work that I did before it.
9. After an advance, every cell and halo is what that many ordinary steps would have given, whatever I
   did between advances.
10. After its first step, a run never computes a tile whose cells and halo haven't changed.
11. An advance is settled exactly when its last step changed nothing, or made only changes that are
    close enough.
12. Once I've changed an edge's constant, what lies beyond that edge is what it would be in a grid made
    with the new value. That's about the grid, and the tiles that are taken out afterwards.
13. Changing a constant changes no cell, and no other edge's constant.
14. If I do as README.md says, a round that fails and is retried gives exactly the cells of one step.
15. README.md promises no check that isn't made.

## Other rules
- A grid has two dimensions.
- A tile that is out keeps the halo that it left with, so `tile.get` can give a value that `grid.get`
  no longer does, with no error.
- A mirror shows the edge cell twice: `c b a | a b c`. With a halo of 1, it's the same as a repeat.
- Lending a tile may need `Random`, but `step` needs no grant.
- A piece is a rectangle of a halo that copies from one tile. It goes stale and is copied as a whole.
  A tile normally has eight, and more if its halo reaches past its nearest neighbors.
- "Changed" goes by value. Writing the same value, or undoing a change before the exchange, causes
  no copy.
- A cell's own `is_same` has to tell apart any two values that differ. One with a tolerance, or that
  ignores a field, would break rules 1 and 2, so the program's `stet prove` and `stet release` refuse
  it, whichever package it's in.
- A constant edge is filled when the grid is made, and again as soon as its constant is changed. It's
  never stale, and never listed as a copy.
- Only an edge that holds a constant can have it changed, whatever the halo's width.
- A constant can be changed while halos are stale, and they stay stale.
- A constant can be changed while tiles are out. Such a tile keeps the old value until it's handed
  back, and is still accepted. Its cells are stored, and the new constant stays.
- A corner follows both of its edges' rules. If one is a constant, it holds that. If both are, it
  holds the top's or the bottom's.
- One edge may wrap while the one opposite doesn't.
- A halo that is wider than the grid keeps following the rule of the edge that it lies beyond: it
  wraps again, or reflects again.
- When a tile that is out changes a cell that its own halo copies, as at a mirror, that halo cell is
  stale at once.
- A second update is refused even if the first changed nothing, and for any shape, edges and halo
  width. It runs no stencil, and gives `:already_updated` even if the halo is also stale.
- An exchange lists its copies by the receiving tile, row by row, and in the same order within a halo.
- A tile from another grid is refused, even if the grids are alike or one is a copy of the other. The
  refused tile is lost, with an error, so its own grid has to recall it. Loans are told apart by a
  random tag, so this and rule 5 have a limit: a mix-up can go unnoticed if `Random` repeats, as it
  does in a test with generated inputs that doesn't provide it. README.md says exactly when.
- A copy of a grid has the loans that were open when it was made. Either grid accepts such a tile,
  and the other has to recall it.
- A grid needs at least one cell, and with its halos can have at most 2^48, which is a list's limit.
- A grid holds its run, and has at most one. Starting a second is refused, and so is an advance with
  none. Ending a run when there's none does nothing.
- A run can be started or ended while tiles are out or halos are stale.
- A copy of a grid has a copy of its run, and the two carry on separately.
- An advance that has several faults gives the first of: a negative limit, a tile that is out, a stale
  halo, no run.
- A change that was handed back counts as one for a run, even if a later loan undoes it. So does a
  new constant, for each tile whose halo shows it, even if the old one is then put back. Setting the
  value that an edge already has isn't a change.
- The test of what's close enough is asked only about cells that changed, and perhaps not all of them.
