// The cells and halos that a grid keeps, and which pieces of those halos are stale. While a tile is
// out, its patch here stays as it was when it was taken, except for its constants.
//
// `spec_f` is the twin of `f` that claims use. Each keeps its own body, so that a claim can't share
// a slip with the code.

part promises, proofs/store, proofs/refresh, proofs/reads, proofs/changes, proofs/constants

import ./cell { Cell }
import ./edges { Edge, Edges, Side }
import ./geometry { Area, TileId }
import ./layout { Layout, a_cell_has_one_owner }
import ./patch { Patch, values_make_the_patch }
import ./pieces {
  Piece, Plan, halo_is_covered, numbers_follow_reading_order, piece_follows_layout,
  pieces_are_apart,
}
import ./tile { Loan, Tile }

// One copy that an exchange made, from the cells `source` of tile `from` to the piece `target` of
// the halo of tile `to`. Beyond an edge, the copy is reflected or repeated as that edge's rule
// says.
pub data HaloCopy { from: TileId, source: Area, to: TileId, target: Area }

internal type Store<T: Cell> {
  internal readonly layout: Layout,
  internal readonly edges: ProofOnly<Edges<T>>,
  plan: Plan,
  slots: List<Slot<T>>,           // By tile number.
  to_refresh: List<TileId> = [],  // Includes each tile that has a stale piece, once.
}

// `stale` has a flag for each piece of the halo, by its number. `is_listed` says whether the tile
// is in `to_refresh`.
type Slot<T: Cell> { patch: Frozen<Patch<T>>, stale: List<Bool>, is_listed: Bool = false }

internal fn Store.new(layout: Layout, edges: Edges<T>, fill: pure fn(Int, Int) -> T) -> Store<T> {
  proved require layout.has_edges(edges), layout.across.halo == layout.down.halo
  claim result.layout == layout and identical(result.edges, edges)
  claim result.is_sound() and result.has_right_halos()
  claim every y in 0..layout.down.size {
    every x in 0..layout.across.size { identical(result.cell(x, y), some(fill(x, y))) }
  }

  plan = Plan.new(layout)
  ids = layout.tile_ids()
  var slots = List<Slot<T>>()
  for at, id in ids {
    invariant slots.size == at

    // Each slot so far has its constants, and nothing flagged as stale.
    invariant every done in 0..at { slots[done].is_new(plan, ids[done], edges) }
    invariant every done in 0..at {
      own = layout.spec_own_area(ids[done])
      every y in own.top..own.bottom {
        every x in own.left..own.right {
          identical(slots[done].patch.spec_at(x, y), some(fill(x, y)))
        }
      }
    }

    slots.push(Slot.new(plan, layout, id, edges, fill))
  }

  var store = Store { layout, edges: proof_only(edges), plan, slots }
  prove every id: TileId {
    if layout.spec_has_tile(id) { ids[layout.spec_number(id)] == id }
  }

  store.recheck_halos()
  store
}

// Compares each new halo with its sources, and copies what differs. That should be nothing, but
// this way the proof that halos are right doesn't rest on the user's `fill`. It would otherwise be
// redone in a user's project for each `fill`, and fail for some.
fn Store.recheck_halos(edit self) {
  proved require @is_laid_out(), @has_constants(), @lists(@to_refresh)
  claim @is_sound() and @has_right_halos() and @differs_only_in_halos(old self)

  for at, id in @layout.tile_ids() {
    invariant @differs_only_in_flags(old self) and @is_laid_out() and @lists(@to_refresh)
    invariant every piece: Piece {
      if @plan.has(piece) and @layout.spec_number(piece.spec_from()) < at {
        @is_flagged(piece) == @is_stale(piece)
      }
    }

    prove every piece: Piece {
      not @plan.has(piece) or @layout.spec_has_tile(piece.spec_from())
    } by {
      piece_follows_layout(@plan, piece)
    }

    @reflag_readers(id)
  }

  prove every piece: Piece {
    not @plan.has(piece) or @layout.spec_has_tile(piece.spec_from())
  } by {
    piece_follows_layout(@plan, piece)
  }

  prove @is_sound() and @differs_only_in_halos(old self)
  _ = @refresh()
}

fn Slot.new(
  plan: Plan,
  layout: Layout,
  id: TileId,
  edges: Edges<T>,
  fill: pure fn(Int, Int) -> T,
) -> Slot<T> {
  spec own = layout.spec_own_area(id)

  proved require plan.layout == layout, layout.spec_has_tile(id)
  proved require layout.has_edges(edges), layout.across.halo == layout.down.halo
  claim result.is_new(plan, id, edges)
  claim every y in own.top..own.bottom {
    every x in own.left..own.right { identical(result.patch.spec_at(x, y), some(fill(x, y))) }
  }

  padded = layout.own_area(id).grown(layout.across.halo)
  patch = Patch.new(padded, (x, y) => first_value(layout, edges, x, y, fill))
  Slot { patch: Frozen.of(patch), stale: List.filled(plan.number_limit(id), false) }
}

// Returns what a new grid shows at a position, which may be beyond its edges.
fn first_value<T: Cell>(
  layout: Layout,
  edges: Edges<T>,
  x: Int,
  y: Int,
  fill: pure fn(Int, Int) -> T,
) -> T {
  claim if 0 <= x < layout.across.size and 0 <= y < layout.down.size {
    identical(result, fill(x, y))
  }

  claim if layout.has_edges(edges)
      and (layout.across.spec_source(x) is none or layout.down.spec_source(y) is none) {
    identical(some(result), constant_at(layout, edges, x, y))
  }

  if 0 <= x < layout.across.size and 0 <= y < layout.down.size { return fill(x, y) }

  // The row comes first, so that the top or the bottom wins at a corner between two constants.
  row = layout.down.source(y) else return constant_of(if y < 0 { edges.top } else { edges.bottom })
  column =
    layout.across.source(x) else return constant_of(if x < 0 { edges.left } else { edges.right })
  fill(column, row)
}

fn constant_of<T: Cell>(edge: Edge<T>) -> T {
  :constant(value) = edge else panic("only a constant edge has no source")
  value
}

internal fn Store.patch(self, id: TileId) -> read Patch<T> {
  claim if @layout.spec_has_tile(id) { identical(result, @spec_patch(id)) }

  @slots[@layout.number(id)].patch
}

// A tile's cells and halo. A tile that the grid doesn't have has none.
internal spec fn Store.spec_patch(self, id: TileId) -> Patch<T> {
  slot = @slot_of(id) else return Patch<T>.empty()
  slot.patch
}

// Makes a tile that shows the store as it is now.
internal fn Store.tile(self, id: TileId, loan: Loan) -> Tile<T> {
  proved require @is_sound(), @layout.spec_has_tile(id)
  claim result.id == id and result.loan == loan and identical(result.patch.value, @spec_patch(id))
  claim @is_shown_by(result) and @has_place_and_halo_of(result) and not result.is_updated

  slot = @slots[@layout.number(id)]
  pieces = @plan.pieces_of(id)
  stale = pieces.filter(piece => slot.stale[piece.number]).map(piece => piece.target)
  own_pieces = pieces.filter(piece => piece.from() == id)
  prove every piece in pieces {
    piece.follows_layout(@layout) and slot.stale.get(piece.number) == @is_stale(piece)
  } by {
    piece_follows_layout(@plan, piece)
  }

  prove every j in 0..pieces.size {
    every i in 0..j { pieces[i].target.precedes(pieces[j].target) }
  } by {
    numbers_follow_reading_order(@plan, pieces[i], pieces[j])
  }

  Tile.new(id, @layout.own_area(id), loan, slot.patch, stale, own_pieces)
}

// Stores a tile's new cells, and works out again which of the pieces that copy them are stale.
internal fn Store.put(edit self, id: TileId, patch: Frozen<Patch<T>>) {
  proved require @is_sound(), @layout.spec_has_tile(id)
  proved require patch.agrees_outside(@spec_patch(id), @layout.spec_own_area(id))
  claim @is_sound()
  claim identical(@spec_patch(id), patch.value) and @differs_only_in_tile(old self, id)

  proof constants_stay(@spec_patch(id), patch, @layout.spec_own_area(id), @layout, @edges)
  @slots[@layout.number(id)].patch = patch
  prove @differs_only_in_tile(old self, id)
  prove every piece: Piece {
    if @plan.has(piece) and piece.spec_from() != id { @is_flagged(piece) == @is_stale(piece) }
  } by {
    only_readers_notice(old self, self, id, piece)
  }

  @reflag_readers(id)
}

// Writes an edge's new constant into the halos that show it, and lists the tiles that this changed.
// No piece has a constant in it, so none becomes stale or fresh.
internal fn Store.set_constant(edit self, side: Side, value: T) -> List<TileId> {
  proved require @is_sound(), @layout.rule(side) is :constant
  claim @is_sound() and @has_same_layout(old self) and @has_same_cells(old self)
  claim identical(@edges, (old @edges).with_constant(side, value))
  claim @has_just_new_constants(old self) and @is_as_fresh_as(old self)
  claim every id: TileId { result.has(id) == @differs_at(old self, id) }

  area = @layout.constant_area(side)
  ids = @layout.tiles_near(area)
  var changed = List<TileId>()
  for at, id in ids {
    invariant @has_same_layout_and_constants(old self)
      and @is_laid_out()
      and @has_same_flags_and_list(old self)
    invariant every other: TileId { changed.has(other) == @differs_at(old self, other) }
    invariant every other: TileId {
      if ids[..at].has(other) {
        @spec_patch(other).is_filled_from((old self).spec_patch(other), area, value)
      } else {
        not @differs_at(old self, other)
      }
    }

    if @write_constant(id, area, value) { changed.push(id) }
  }

  @edges = proof_only(@edges.with_constant(side, value))
  proof a_new_constant_changes_nothing_else(old self, self, side, area, value)
  changed
}

// Fills as much of an area as a tile's patch has, and returns whether that changed it.
fn Store.write_constant(edit self, id: TileId, area: Area, value: T) -> Bool {
  proved require @is_laid_out(), @layout.spec_has_tile(id)
  claim @is_laid_out()
    and @differs_only_in_tile(old self, id)
    and @has_same_flags_and_list(old self)
  claim @spec_patch(id).is_filled_from((old self).spec_patch(id), area, value)
  claim result == @differs_at(old self, id)
  claim result
    == not (old self).spec_patch(id).is_filled_from((old self).spec_patch(id), area, value)

  edit slot = @slots[@layout.number(id)]
  part = slot.patch.area.overlap(area) else return false
  if slot.patch.is_filled_with(part, value) { return false }
  slot.patch.edit_value(patch => patch.fill(part, value))
  true
}

fn Store.reflag_readers(edit self, id: TileId) {
  proved require @is_laid_out(), @lists(@to_refresh), @layout.spec_has_tile(id)
  claim @differs_only_in_flags(old self), @is_laid_out(), @lists(@to_refresh)
  claim every piece: Piece {
    if @plan.has(piece) {
      @is_flagged(piece)
        == if piece.spec_from() == id { @is_stale(piece) } else { (old self).is_flagged(piece) }
    }
  }

  pieces = @plan.pieces_from(id)
  for at, piece in pieces {
    invariant @differs_only_in_flags(old self) and @is_laid_out() and @lists(@to_refresh)
    invariant every other: Piece {
      if @plan.has(other) {
        @is_flagged(other)
          == if pieces[..at].has(other) {
            (old self).is_stale(other)
          } else {
            (old self).is_flagged(other)
          }
      }
    }

    proof piece_follows_layout(@plan, piece)
    is_stale = not @patch(piece.to).is_fresh(piece, @patch(id))
    @set_flag(piece, is_stale)
  }
}

fn Store.set_flag(edit self, piece: Piece, is_stale: Bool) {
  proved require @is_laid_out(), @lists(@to_refresh), @plan.has(piece)
  claim @differs_only_in_flags(old self), @is_laid_out(), @lists(@to_refresh)
  claim @has_same_flags_except(old self, piece, is_stale)

  proof a_piece_has_its_own_flag(@plan, piece)
  edit reader = @slots[@layout.number(piece.to)]
  reader.stale[piece.number] = is_stale
  if is_stale and not reader.is_listed {
    reader.is_listed = true
    @to_refresh.push(piece.to)
  }
}

// Returns a tile whose halo is stale, if there is one.
internal fn Store.stale_tile(self) -> TileId? {
  proved require @is_sound()
  claim (result is none) == @has_right_halos()

  proof right_means_none_is_stale(self)
  for at, id in @to_refresh {
    invariant every piece: Piece {
      not (@plan.has(piece) and @is_flagged(piece) and @to_refresh[..at].has(piece.to))
    }

    slot = @slots[@layout.number(id)]
    if @plan.pieces_of(id).any(piece => slot.stale[piece.number]) { return id }
  }

  none
}

// Copies every stale piece, and lists the copies by the tile that received them, row by row.
internal fn Store.refresh(edit self) -> List<HaloCopy> {
  proved require @is_sound()
  claim @is_sound() and @has_right_halos() and @differs_only_in_halos(old self)
  claim (old self).is_mended_by(result)
  claim Store.copy_piece.calls.size == result.size

  var ids = @to_refresh.take(), copies = List<HaloCopy>(), values = List<T>()
  ids.sort_by_int(id => @layout.number(id))
  prove @differs_only_in_flags(old self)
  prove every id: TileId { ids.count_of(id) == (old @to_refresh).count_of(id) } by {
    permutation_count_of(ids, old @to_refresh, id)
  }

  for at, id in ids {
    invariant @has_come_from(old self, copies) and @lists(ids[at..]) and @to_refresh.is_empty()
    invariant Store.copy_piece.calls.size == copies.size

    prove ids[at..].count_of(id) > 0
    prove @layout.spec_has_tile(id)
    @refresh_tile(id, edit copies, edit values, proof_only(old self))
  }

  proof nothing_is_left(old self, self, copies)
  copies
}

fn Store.refresh_tile(
  edit self,
  id: TileId,
  edit copies: List<HaloCopy>,
  edit values: List<T>,
  start: ProofOnly<Store<T>>,
) {
  proved require start.is_sound(), @has_come_from(start, copies), @layout.spec_has_tile(id)
  claim @has_come_from(start, copies) and @to_refresh == old @to_refresh
  claim every other: TileId {
    @is_listed(other) == (other != id and (old self).is_listed(other))
  }

  claim every piece: Piece {
    if @plan.has(piece) and @is_flagged(piece) { piece.to != id and (old self).is_flagged(piece) }
  }

  claim Store.copy_piece.calls.size == copies.size - old copies.size

  number = @layout.number(id)
  pieces = @plan.pieces_of(id)
  for at, piece in pieces {
    invariant @has_come_from(start, copies) and @has_same_list(old self)
    invariant every other: Piece {
      if @plan.has(other) and @is_flagged(other) {
        (old self).is_flagged(other) and not pieces[..at].has(other)
      }
    }

    invariant Store.copy_piece.calls.size == copies.size - old copies.size

    if not @slots[number].stale[piece.number] { continue }
    spec before = self
    made = @copy_piece(piece, edit values)
    proof the_copy_is_noted(start, before, self, copies, piece, made)
    copies.push(made)
  }

  spec copied = self
  @slots[number].is_listed = false
  prove @differs_only_in_flags(copied)
  prove every piece: Piece { @is_flagged(piece) == copied.is_flagged(piece) }
}

// The values go through a buffer, because the source may be this same tile.
fn Store.copy_piece(edit self, piece: Piece, edit values: List<T>) -> HaloCopy {
  proved require @is_consistent(), @plan.has(piece)
  claim @is_consistent() and @differs_only_in_halos(old self) and @has_same_list(old self)
  claim @has_same_flags_except(old self, piece, false) and result.describes(piece)

  proof piece_follows_layout(@plan, piece)
  proof a_piece_has_its_own_flag(@plan, piece)
  @patch(piece.from()).pack(piece, edit values)
  edit slot = @slots[@layout.number(piece.to)]
  slot.patch.edit_value(patch => patch.unpack(piece.target, values))
  slot.stale[piece.number] = false
  prove @is_laid_out() and @differs_only_in_tile(old self, piece.to)
  prove @spec_patch(piece.to).spec_is_fresh(piece, (old self).spec_patch(piece.spec_from()))
  proof a_copy_mends_one_piece(old self, self, piece)
  HaloCopy { from: piece.from(), source: piece.source(), to: piece.to, target: piece.target }
}
