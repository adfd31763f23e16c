// Copying the stale pieces from their sources, which is the work of an exchange.

part of store

// Copies every stale piece, and lists the copies by the tile that received them, row by row.
internal fn Store.refresh(edit self) -> List<HaloCopy> {
  proved require @is_sound()
  claim @is_sound() and @has_right_halos() and @differs_only_in_halos(old self)
  claim (old self).is_mended_by(result)
  claim Store.copy_piece.calls.size == result.size

  var ids = @to_refresh.take(), copies = List<HaloCopy>(), values = List<T>()
  ids.sort_by_int(id => @layout.number(id))
  prove @differs_only_in_flags(old self)
  prove every id: TileId { ids.count_of(id) == (old @to_refresh).count_of(id) } by {
    permutation_count_of(ids, old @to_refresh, id)
  }

  for at, id in ids {
    invariant @has_come_from(old self, copies) and @lists(ids[at..]) and @to_refresh.is_empty()
    invariant Store.copy_piece.calls.size == copies.size

    prove ids[at..].count_of(id) > 0
    prove @layout.spec_has_tile(id)
    @refresh_tile(id, edit copies, edit values, proof_only(old self))
  }

  proof nothing_is_left(old self, self, copies)
  copies
}

fn Store.refresh_tile(
  edit self,
  id: TileId,
  edit copies: List<HaloCopy>,
  edit values: List<T>,
  start: ProofOnly<Store<T>>,
) {
  proved require start.is_sound(), @has_come_from(start, copies), @layout.spec_has_tile(id)
  claim @has_come_from(start, copies) and @to_refresh == old @to_refresh
  claim every other: TileId {
    @is_listed(other) == (other != id and (old self).is_listed(other))
  }

  claim every piece: Piece {
    if @plan.has(piece) and @is_flagged(piece) { piece.to != id and (old self).is_flagged(piece) }
  }

  claim Store.copy_piece.calls.size == copies.size - old copies.size

  number = @layout.number(id)
  pieces = @plan.pieces_of(id)
  for at, piece in pieces {
    invariant @has_come_from(start, copies) and @has_same_list(old self)
    invariant every other: Piece {
      if @plan.has(other) and @is_flagged(other) {
        (old self).is_flagged(other) and not pieces[..at].has(other)
      }
    }

    invariant Store.copy_piece.calls.size == copies.size - old copies.size

    if not @slots[number].stale[piece.number] { continue }
    spec before = self
    made = @copy_piece(piece, edit values)
    proof the_copy_is_noted(start, before, self, copies, piece, made)
    copies.push(made)
  }

  spec copied = self
  @slots[number].is_listed = false
  prove @differs_only_in_flags(copied)
  prove every piece: Piece { @is_flagged(piece) == copied.is_flagged(piece) }
}

// The values go through a buffer, because the source may be this same tile.
fn Store.copy_piece(edit self, piece: Piece, edit values: List<T>) -> HaloCopy {
  proved require @is_consistent(), @plan.has(piece)
  claim @is_consistent() and @differs_only_in_halos(old self) and @has_same_list(old self)
  claim @has_same_flags_except(old self, piece, false) and result.describes(piece)

  proof piece_follows_layout(@plan, piece)
  proof a_piece_has_its_own_flag(@plan, piece)
  @patch(piece.from()).pack(piece, edit values)
  edit slot = @slots[@layout.number(piece.to)]
  slot.patch.edit_value(patch => patch.unpack(piece.target, values))
  slot.stale[piece.number] = false
  prove @is_laid_out() and @differs_only_in_tile(old self, piece.to)
  prove @spec_patch(piece.to).spec_is_fresh(piece, (old self).spec_patch(piece.spec_from()))
  proof a_copy_mends_one_piece(old self, self, piece)
  HaloCopy { from: piece.from(), source: piece.source(), to: piece.to, target: piece.target }
}
