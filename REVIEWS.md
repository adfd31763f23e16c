# Reviews

## 2027-01-07, at f4c7534 (after `set_constant`)
**No bug found.**

### What I tried
All of it was from programs that import the package.
- 40,000 random grids with 80 actions each, against an undivided model of my own. They mixed loans,
  sets, updates, exchanges, steps, runs, new constants and copies of the grid, with uneven tiles and
  halos up to 11 wide, often wider than the grid. The cells, reads and refusals agreed, as did the
  tiles that got copies, and each report's steps, settling, tiles computed and changed tiles.
- The ticket's first case, and README.md's four examples, which run and prove in a user's project.
  Programs with their own `is_same` prove too, for a private field, a Decimal and a Duration.
- A new constant waking a settled run, in twelve cases such as 0.0 to -0.0, NaNs, nested optionals,
  and variants that differ only in their case.
- A float model with a rising edge, by `step`, by a run and on several cores, each with a different
  tile size. The answers were equal.
- Sizes, ids and positions at the limits of Int, which are refused without a panic.
- Times on 10007 × 10007, on a million tiles of one cell, on strips, and with a halo of 200 on 2 × 2.
  No call took much over a second. 1,000 changes of an edge of 4096 took 7 ms on a grid that was 256
  wide, and 8 ms on one of 4096.

### Gaps for the owner to decide
README.md or NOTES.md names each of these, so I don't count them as bugs. The rod and its stencil are
the ticket's: six zeros in tiles of two, with a left edge of 100. The first is the only new one.
1. **A heater that's turned off in the middle of a round still heats.** On the rod, call `take_all`,
   then `set_constant(:left, 0)`, and then update the tiles and hand them back. The cells are
   33 0 0 0 0 0, with no error, and `is_fresh()` was true. With the change before `take_all`, they'd
   all be 0. Should the change be refused while tiles are out? That's NOTES.md's open question.
2. **A tile that is out reads a neighbor's old cell.** Take out tiles (0, 0) and (1, 0), set (2, 0) to
   99, and hand that tile back. The first tile reads 0 there, with no error.
3. **Taking a tile out again too early leaves a seam.** Start the rod as 0 0 90 0 0 0, and update all
   its tiles. Hand back the last, take it out and update it again. Then hand all three back, exchange,
   and update the other two. The cells are 54 31 30 20 0 0, with no error. Two steps give
   54 31 30 20 10 0.
4. **A loose `is_same` also drops a new constant.** With one that ignores differences below 0.01,
   changing an edge from 0 to 0.005 succeeds, and the next tile still reads 0. `stet build` accepts
   that program, so a user who never runs `stet prove` or `stet release` isn't told.
5. **A tile that's handed to the wrong grid loses its work.** The call fails with `:not_on_loan`, but
   the tile is gone, and its own grid can only recall it.
6. **With a `Random` that repeats, a grid takes another's tile.** Of two rods whose first cells were
   1 and 2, each with tile (0, 0) out, the second accepted the first's tile. It then held 1, and
   refused its own tile.

### What's called proved
In a scratch copy I planted three slips. Every claim was still proved, and the tests caught each one.
README.md now says that these are only tested.
- A run gave its stencil the wrong `cell.x`, so an advance no longer matched `step`.
- An advance ended by marking every tile to be computed again.
- `end_run` forgot every open loan, so the tiles that were out couldn't be handed back.

README.md also said "No old value is read", and that `update` refuses a halo with an old value, which
gaps 1 and 2 contradict. It now says what counts as stale.
