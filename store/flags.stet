// Keeping track of which pieces are stale.

part of store

// Compares each piece that copies from a tile with its source, and flags just those that differ.
fn Store.reflag_readers(edit self, id: TileId) {
  proved require @is_laid_out(), @lists(@to_refresh), @layout.spec_has_tile(id)
  claim @differs_only_in_flags(old self), @is_laid_out(), @lists(@to_refresh)
  claim every piece: Piece {
    if @plan.has(piece) {
      @is_flagged(piece)
        == if piece.spec_from() == id { @is_stale(piece) } else { (old self).is_flagged(piece) }
    }
  }

  pieces = @plan.pieces_from(id)
  for at, piece in pieces {
    invariant @differs_only_in_flags(old self) and @is_laid_out() and @lists(@to_refresh)
    invariant every other: Piece {
      if @plan.has(other) {
        @is_flagged(other)
          == if pieces[..at].has(other) {
            (old self).is_stale(other)
          } else {
            (old self).is_flagged(other)
          }
      }
    }

    proof piece_follows_layout(@plan, piece)
    is_stale = not @patch(piece.to).is_fresh(piece, @patch(id))
    @set_flag(piece, is_stale)
  }
}

fn Store.set_flag(edit self, piece: Piece, is_stale: Bool) {
  proved require @is_laid_out(), @lists(@to_refresh), @plan.has(piece)
  claim @differs_only_in_flags(old self), @is_laid_out(), @lists(@to_refresh)
  claim @has_same_flags_except(old self, piece, is_stale)

  proof a_piece_has_its_own_flag(@plan, piece)
  edit reader = @slots[@layout.number(piece.to)]
  reader.stale[piece.number] = is_stale
  if is_stale and not reader.is_listed {
    reader.is_listed = true
    @to_refresh.push(piece.to)
  }
}

// Returns a tile whose halo is stale, if there is one.
internal fn Store.stale_tile(self) -> TileId? {
  proved require @is_sound()
  claim (result is none) == @has_right_halos()

  proof right_means_none_is_stale(self)
  for at, id in @to_refresh {
    invariant every piece: Piece {
      not (@plan.has(piece) and @is_flagged(piece) and @to_refresh[..at].has(piece.to))
    }

    slot = @slots[@layout.number(id)]
    if @plan.pieces_of(id).any(piece => slot.stale[piece.number]) { return id }
  }

  none
}
