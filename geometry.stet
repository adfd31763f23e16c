// Sizes and places. A position is always in the whole grid's coordinates, with (0, 0) at the top
// left, so a halo beyond the left or top edge has negative ones.
//
// `spec_f` is the twin of `f` that claims use. Each keeps its own body, so that a claim can't share
// a slip with the code.

// The size of a grid, of its tiles and of their halos, in cells. The last column and row of tiles
// are smaller if the tile size doesn't divide the grid's.
pub data Shape { width: Int, height: Int, tile_width: Int, tile_height: Int, halo: Int = 1 }

// A tile's place among the tiles, counted from the top left.
pub data TileId { column: Int, row: Int }

TileId is Shown {
  fn text(self) -> Text { "tile ({@column}, {@row})" }
}

// A rectangle of cells. `right` and `bottom` are just outside it, as the end of a range is.
pub data Area { left: Int, top: Int, right: Int, bottom: Int }

pub fn Area.width(self) -> Int { @right - @left }

pub fn Area.height(self) -> Int { @bottom - @top }

pub fn Area.has(self, x: Int, y: Int) -> Bool {
  claim result == @spec_has(x, y)

  @left <= x < @right and @top <= y < @bottom
}

internal spec fn Area.spec_has(self, x: Int, y: Int) -> Bool {
  @left <= x < @right and @top <= y < @bottom
}

internal spec fn Area.has_cells(self) -> Bool { @left < @right and @top < @bottom }

internal spec fn Area.is_apart_from(self, other: Area) -> Bool {
  @right <= other.left or other.right <= @left or @bottom <= other.top or other.bottom <= @top
}

// The two are in reading order: this one is above the other, or to its left in the same rows.
internal spec fn Area.precedes(self, other: Area) -> Bool {
  @bottom <= other.top or (@top == other.top and @bottom == other.bottom and @right <= other.left)
}

// Whether the area is above a position, or to its left.
internal fn Area.is_before(self, x: Int, y: Int) -> Bool {
  @bottom <= y or (@top <= y and @right <= x)
}

internal fn Area.covers(self, inner: Area) -> Bool {
  @left <= inner.left and inner.right <= @right and @top <= inner.top and inner.bottom <= @bottom
}

internal spec fn Area.spec_covers(self, inner: Area) -> Bool {
  @left <= inner.left and inner.right <= @right and @top <= inner.top and inner.bottom <= @bottom
}

// Returns the cells that are in both areas, or none if they share none.
internal fn Area.overlap(self, other: Area) -> Area? {
  both = Area {
    left: max(@left, other.left),
    top: max(@top, other.top),
    right: min(@right, other.right),
    bottom: min(@bottom, other.bottom),
  }

  if both.left < both.right and both.top < both.bottom { both } else { none }
}

internal fn Area.grown(self, by: Int) -> Area {
  Area { left: @left - by, top: @top - by, right: @right + by, bottom: @bottom + by }
}
