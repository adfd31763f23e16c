# Reviews

## 2027-01-07, at f4c7534 (after `set_constant`)
**No bug found.**

### What I tried
All of it was from programs that import the package.
- 40,000 random grids with 80 actions each, against an undivided model of my own. They mixed loans,
  sets, updates, exchanges, steps, runs, new constants and copies of the grid, with uneven tiles and
  halos up to 11 wide, often wider than the grid. The cells, reads and refusals agreed, as did the
  tiles that got copies, and each report's steps, settling, tiles computed and changed tiles.
- The ticket's first case, and README.md's four examples, which run and prove in a user's project.
  Programs with their own `is_same` prove too, for a private field, a Decimal and a Duration.
- A new constant waking a settled run, in twelve cases such as 0.0 to -0.0, NaNs, nested optionals,
  and variants that differ only in their case.
- A float model with a rising edge, by `step`, by a run and on several cores, each with a different
  tile size. The answers were equal.
- Sizes, ids and positions at the limits of Int, which are refused without a panic.
- Times on 10007 × 10007, on a million tiles of one cell, on strips, and with a halo of 200 on 2 × 2.
  No call took much over a second. 1,000 changes of an edge of 4096 took 7 ms on a grid that was 256
  wide, and 8 ms on one of 4096.

### Gaps for the owner to decide
README.md or NOTES.md names each of these, so I don't count them as bugs. The rod and its stencil are
the ticket's: six zeros in tiles of two, with a left edge of 100. The first is the only new one.
1. **A heater that's turned off in the middle of a round still heats.** On the rod, call `take_all`,
   then `set_constant(:left, 0)`, and then update the tiles and hand them back. The cells are
   33 0 0 0 0 0, with no error, and `is_fresh()` was true. With the change before `take_all`, they'd
   all be 0. Should the change be refused while tiles are out? That's NOTES.md's open question.
2. **A tile that is out reads a neighbor's old cell.** Take out tiles (0, 0) and (1, 0), set (2, 0) to
   99, and hand that tile back. The first tile reads 0 there, with no error.
3. **Taking a tile out again too early leaves a seam.** Start the rod as 0 0 90 0 0 0, and update all
   its tiles. Hand back the last, take it out and update it again. Then hand all three back, exchange,
   and update the other two. The cells are 54 31 30 20 0 0, with no error. Two steps give
   54 31 30 20 10 0.
4. **A loose `is_same` also drops a new constant.** With one that ignores differences below 0.01,
   changing an edge from 0 to 0.005 succeeds, and the next tile still reads 0. `stet build` accepts
   that program, so a user who never runs `stet prove` or `stet release` isn't told.
5. **A tile that's handed to the wrong grid loses its work.** The call fails with `:not_on_loan`, but
   the tile is gone, and its own grid can only recall it.
6. **With a `Random` that repeats, a grid takes another's tile.** Of two rods whose first cells were
   1 and 2, each with tile (0, 0) out, the second accepted the first's tile. It then held 1, and
   refused its own tile.

### What's called proved
In a scratch copy I planted three slips. Every claim was still proved, and the tests caught each one.
README.md now says that these are only tested.
- A run gave its stencil the wrong `cell.x`, so an advance no longer matched `step`.
- An advance ended by marking every tile to be computed again.
- `end_run` forgot every open loan, so the tiles that were out couldn't be handed back.

README.md also said "No old value is read", and that `update` refuses a halo with an old value, which
gaps 1 and 2 contradict. It now says what counts as stale.

## 2027-01-07, at 8827297 (a second look at the same code)
**No bug found.**

### What I tried
I looked where the review above didn't, again from programs that import the package.
- The exact list from an exchange, on 30,000 random grids, against a model of my own. All 321,527
  copies had the right order, the largest `target` and the smallest `source`. Each `:stale_halo`
  from `advance` named a tile that was stale. JavaScript and Wasm builds printed the same lists.
- Float stencils with `sin`, `exp`, `pow`, `min`, `max`, signed zeros and a NaN's sign, in 70 tilings.
  `step` and a run gave the same bits in every tiling, on each of the three targets. That program also
  changed a constant, and was released with no grant.
- Runs whose stencil holds a list, a map or another grid. They matched `step`, even after I changed
  the originals, and their time went with the grid's area.
- Stencils that wait, in several tasks at once. Copies of one running grid, 32 at a time on several
  cores. A copy whose stencil panicked halfway, which left the original right.
- Misuse: writing to a tile's id or area or a grid's shape, copying or forging a tile, handing it back
  twice, keeping a `Window`, and using a grid inside its own `step`. The compiler refuses each.
- More types of cell, such as an array of 4,096 floats, an empty record and a variant of 300 cases.
- Eleven programs with a correct `is_same` of their own, which all prove. A loose one is refused even
  if it's generic, nested in another type, or in a package inside the project. But see gap 8.
- Memory, which was the same after five million steps of a run and 500,000 rounds of loans as after
  1,000 steps. The time of `set_constant` on all four edges, with a run, and with every tile out.

### More gaps for the owner to decide
None of these breaks a rule in SPEC.md, README.md or NOTES.md, though no page warns of 7 or 8. The rod
starts as 0 0 90 0 0 0, as in gap 3. One step gives 33 30 30 30 0 0, and two give 54 31 30 20 10 0.

7. **Retrying a round whose stencil failed updates some tiles twice.** Use the loop of README.md's
   first example, with a stencil that fails at x = 3. The first tile is already back by then. Recall
   the other two, as README.md suggests after a failure, exchange, and repeat the round with no
   failure. The cells are 54 51 40 30 0 0, with no further error. Should README.md say to update
   every tile before handing any back, if the stencil can fail?
8. **A program's proof doesn't check an `is_same` that comes from a package that it added.** I put a
   type whose `is_same` ignores a field in a second package. A grid of two such cells, in tiles of one
   with edges that wrap, holds 0 1 in that field. Two steps of `cell.at(1, 0)` should give 0 1 again.
   They give 1 0 and list no copy, though the program's `stet prove --thorough` and `stet release`
   pass. Only proving or releasing that second package refuses it.
9. **A pass by hand and then an `update`, in one loan, leaves seams.** Two passes on the rod give
   54 51 20 20 0 0, with no error. The owner has already accepted this limit.
10. **Gap 6 can happen without choosing a seed.** In a user's test that has parameters, `Random` is
    generated, and gave both loans the tag 0. One grid then accepted the other's tile. A plain test
    and a simulation refused it.
11. **A shape that's allowed but doesn't fit in memory ends the program.** With a halo of 4,000,000
    on 1 × 1, `Grid.new` stops with "The program ran out of memory", and not with `:too_large`.
12. **A loan that sets one cell takes time for the whole tile.** 1,000 such loans took 3 ms in tiles of
    64, and 3.4 s in one tile of 2048. README.md's "Prefer large tiles" doesn't mention that cost.

## 2027-01-08, the owner's answers
No question above is still open.
- **Gap 1** stays. A constant may be changed while tiles are out, and they keep the old value.
- **Gap 7** is mended. README.md's rounds are safe to retry, and it shows how to recover.
- **Gap 8** is mended. A program's own proof or release refuses such an `is_same`.
- **Gaps 6 and 10** stay. README.md says exactly when they happen, and how a test avoids them.
- The others stay as limits.
