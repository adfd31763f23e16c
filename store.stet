// The cells and halos that a grid keeps, and which pieces of those halos are stale. While a tile is
// out, its patch here stays as it was when it was taken, except for its constants. This file gives
// out a tile's patch and stores a new one, and each other job has a file in store/.
//
// `spec_f` is the twin of `f` that claims use. Each keeps its own body, so that a claim can't share
// a slip with the code.

part store/building, store/flags, store/refresh, store/constants
part promises, proofs/store, proofs/refresh, proofs/reads, proofs/changes, proofs/constants

import ./cell { Cell }
import ./edges { Edge, Edges, Side }
import ./geometry { Area, TileId }
import ./layout { Layout, a_cell_has_one_owner }
import ./patch { Patch, values_make_the_patch }
import ./pieces {
  Piece, Plan, halo_is_covered, numbers_follow_reading_order, piece_follows_layout,
  pieces_are_apart,
}
import ./tile { Loan, Tile }

// One copy that an exchange made, from the cells `source` of tile `from` to the piece `target` of
// the halo of tile `to`. Beyond an edge, the copy is reflected or repeated as that edge's rule
// says.
pub data HaloCopy { from: TileId, source: Area, to: TileId, target: Area }

internal type Store<T: Cell> {
  internal readonly layout: Layout,
  internal readonly edges: ProofOnly<Edges<T>>,
  plan: Plan,
  slots: List<Slot<T>>,           // By tile number.
  to_refresh: List<TileId> = [],  // Includes each tile that has a stale piece, once.
}

// `stale` has a flag for each piece of the halo, by its number. `is_listed` says whether the tile
// is in `to_refresh`.
type Slot<T: Cell> { patch: Frozen<Patch<T>>, stale: List<Bool>, is_listed: Bool = false }

internal fn Store.patch(self, id: TileId) -> read Patch<T> {
  claim if @layout.spec_has_tile(id) { identical(result, @spec_patch(id)) }

  @slots[@layout.number(id)].patch
}

// A tile's cells and halo. A tile that the grid doesn't have has none.
internal spec fn Store.spec_patch(self, id: TileId) -> Patch<T> {
  slot = @slot_of(id) else return Patch<T>.empty()
  slot.patch
}

// Makes a tile that shows the store as it is now.
internal fn Store.tile(self, id: TileId, loan: Loan) -> Tile<T> {
  proved require @is_sound(), @layout.spec_has_tile(id)
  claim result.id == id and result.loan == loan and identical(result.patch.value, @spec_patch(id))
  claim @is_shown_by(result) and @has_place_and_halo_of(result) and not result.is_updated

  slot = @slots[@layout.number(id)]
  pieces = @plan.pieces_of(id)
  stale = pieces.filter(piece => slot.stale[piece.number]).map(piece => piece.target)
  own_pieces = pieces.filter(piece => piece.from() == id)
  prove every piece in pieces {
    piece.follows_layout(@layout) and slot.stale.get(piece.number) == @is_stale(piece)
  } by {
    piece_follows_layout(@plan, piece)
  }

  prove every j in 0..pieces.size {
    every i in 0..j { pieces[i].target.precedes(pieces[j].target) }
  } by {
    numbers_follow_reading_order(@plan, pieces[i], pieces[j])
  }

  Tile.new(id, @layout.own_area(id), loan, slot.patch, stale, own_pieces)
}

// Stores a tile's new cells, and works out again which of the pieces that copy them are stale.
internal fn Store.put(edit self, id: TileId, patch: Frozen<Patch<T>>) {
  proved require @is_sound(), @layout.spec_has_tile(id)
  proved require patch.agrees_outside(@spec_patch(id), @layout.spec_own_area(id))
  claim @is_sound()
  claim identical(@spec_patch(id), patch.value) and @differs_only_in_tile(old self, id)

  proof constants_stay(@spec_patch(id), patch, @layout.spec_own_area(id), @layout, @edges)
  @slots[@layout.number(id)].patch = patch
  prove @differs_only_in_tile(old self, id)
  prove every piece: Piece {
    if @plan.has(piece) and piece.spec_from() != id { @is_flagged(piece) == @is_stale(piece) }
  } by {
    only_readers_notice(old self, self, id, piece)
  }

  @reflag_readers(id)
}
