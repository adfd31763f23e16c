// The cells and halos that a grid keeps, and which pieces of those halos are stale. While a tile is
// out, its patch here stays as it was when it was taken.

import ./cell { Cell }
import ./edges { Edge, Edges }
import ./geometry { Area, TileId }
import ./layout { Layout }
import ./patch { Patch }
import ./pieces { Piece, Plan }
import ./tile { Loan, Tile }

// One copy that an exchange made, from the cells `source` of tile `from` to the piece `target` of
// the halo of tile `to`. Beyond an edge, the copy is reflected or repeated as that edge's rule
// says.
pub data HaloCopy { from: TileId, source: Area, to: TileId, target: Area }

internal type Store<T: Cell> {
  internal readonly layout: Layout,
  plan: Plan,
  slots: List<Slot<T>>,           // By tile number.
  to_refresh: List<TileId> = [],  // Includes each tile that has a stale piece, once.
}

// `stale` has a flag for each piece of the halo, by its number. `is_listed` says whether the tile
// is in `to_refresh`.
type Slot<T: Cell> { patch: Frozen<Patch<T>>, stale: List<Bool>, is_listed: Bool = false }

internal fn Store.new(layout: Layout, edges: Edges<T>, fill: pure fn(Int, Int) -> T) -> Store<T> {
  plan = Plan.new(layout)
  var slots = List<Slot<T>>()
  for id in layout.tile_ids() {
    padded = layout.area(id).grown(layout.across.halo)
    patch = Patch.new(padded, (x, y) => first_value(layout, edges, x, y, fill))
    slots.push(Slot { patch: Frozen.of(patch), stale: List.filled(plan.number_limit(id), false) })
  }

  Store { layout, plan, slots }
}

// Returns what a new grid shows at a position, which may be beyond its edges.
fn first_value<T: Cell>(
  layout: Layout,
  edges: Edges<T>,
  x: Int,
  y: Int,
  fill: pure fn(Int, Int) -> T,
) -> T {
  // The row comes first, so that the top or the bottom wins at a corner between two constants.
  row = layout.down.source(y) else return constant_of(if y < 0 { edges.top } else { edges.bottom })
  column =
    layout.across.source(x) else return constant_of(if x < 0 { edges.left } else { edges.right })
  fill(column, row)
}

fn constant_of<T: Cell>(edge: Edge<T>) -> T {
  :constant(value) = edge else panic("only a constant edge has no source")
  value
}

internal fn Store.patch(self, id: TileId) -> read Patch<T> { @slots[@layout.number(id)].patch }

// Makes a tile that shows the store as it is now.
internal fn Store.tile(self, id: TileId, loan: Loan) -> Tile<T> {
  slot = @slots[@layout.number(id)]
  var stale = List<Area>(), own_pieces = List<Piece>()
  for piece in @plan.pieces_of(id) {
    if slot.stale[piece.number] { stale.push(piece.target) }
    if piece.from() == id { own_pieces.push(piece) }
  }

  Tile.new(id, @layout.area(id), loan, slot.patch, stale, own_pieces)
}

// Stores a tile's new cells, and works out again which of the pieces that copy them are stale.
internal fn Store.put(edit self, id: TileId, patch: Frozen<Patch<T>>) {
  @slots[@layout.number(id)].patch = patch
  for piece in @plan.pieces_from(id) { @mark(piece, not @patch(piece.to).is_fresh(piece, patch)) }
}

fn Store.mark(edit self, piece: Piece, is_stale: Bool) {
  edit reader = @slots[@layout.number(piece.to)]
  reader.stale[piece.number] = is_stale
  if is_stale and not reader.is_listed {
    reader.is_listed = true
    @to_refresh.push(piece.to)
  }
}

// Returns a tile whose halo is stale, if there is one.
internal fn Store.stale_tile(self) -> TileId? {
  for id in @to_refresh {
    slot = @slots[@layout.number(id)]
    if @plan.pieces_of(id).any(piece => slot.stale[piece.number]) { return id }
  }

  none
}

// Copies every stale piece, and lists the copies by the tile that received them, row by row.
internal fn Store.refresh(edit self) -> List<HaloCopy> {
  var ids = @to_refresh.take(), copies = List<HaloCopy>(), values = List<T>()
  ids.sort_by_int(id => @layout.number(id))
  for id in ids {
    number = @layout.number(id)
    for piece in @plan.pieces_of(id) {
      if @slots[number].stale[piece.number] { copies.push(@copy_piece(piece, edit values)) }
    }

    @slots[number].is_listed = false
  }

  copies
}

// The values go through a buffer, because the source may be this same tile.
fn Store.copy_piece(edit self, piece: Piece, edit values: List<T>) -> HaloCopy {
  @patch(piece.from()).pack(piece, edit values)
  edit slot = @slots[@layout.number(piece.to)]
  slot.patch.edit_value(patch => patch.unpack(piece.target, values))
  slot.stale[piece.number] = false
  HaloCopy { from: piece.from(), source: piece.source(), to: piece.to, target: piece.target }
}
