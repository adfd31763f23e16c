// Changing the constant that lies beyond an edge.

part of store

// Writes an edge's new constant into the halos that show it, and lists the tiles that this changed.
// No piece has a constant in it, so none becomes stale or fresh.
internal fn Store.set_constant(edit self, side: Side, value: T) -> List<TileId> {
  proved require @is_sound(), @layout.rule(side) is :constant
  claim @is_sound() and @has_same_layout(old self) and @has_same_cells(old self)
  claim identical(@edges, (old @edges).with_constant(side, value))
  claim @has_just_new_constants(old self) and @is_as_fresh_as(old self)
  claim every id: TileId { result.has(id) == @differs_at(old self, id) }

  area = @layout.constant_area(side)
  ids = @layout.tiles_near(area)
  var changed = List<TileId>()
  for at, id in ids {
    invariant @has_same_layout_and_constants(old self)
      and @is_laid_out()
      and @has_same_flags_and_list(old self)
    invariant every other: TileId { changed.has(other) == @differs_at(old self, other) }
    invariant every other: TileId {
      if ids[..at].has(other) {
        @spec_patch(other).is_filled_from((old self).spec_patch(other), area, value)
      } else {
        not @differs_at(old self, other)
      }
    }

    if @write_constant(id, area, value) { changed.push(id) }
  }

  @edges = proof_only(@edges.with_constant(side, value))
  proof a_new_constant_changes_nothing_else(old self, self, side, area, value)
  changed
}

// Fills as much of an area as a tile's patch has, and returns whether that changed it.
fn Store.write_constant(edit self, id: TileId, area: Area, value: T) -> Bool {
  proved require @is_laid_out(), @layout.spec_has_tile(id)
  claim @is_laid_out()
    and @differs_only_in_tile(old self, id)
    and @has_same_flags_and_list(old self)
  claim @spec_patch(id).is_filled_from((old self).spec_patch(id), area, value)
  claim result == @differs_at(old self, id)
  claim result
    == not (old self).spec_patch(id).is_filled_from((old self).spec_patch(id), area, value)

  edit slot = @slots[@layout.number(id)]
  part = slot.patch.area.overlap(area) else return false
  if slot.patch.is_filled_with(part, value) { return false }
  slot.patch.edit_value(patch => patch.fill(part, value))
  true
}
