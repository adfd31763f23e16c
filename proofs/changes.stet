// Which tiles a refresh or a step changes.

part of store

internal proof fn copies_change_just_their_tiles<T: Cell>(
  before: Store<T>,
  after: Store<T>,
  copies: [HaloCopy],
) {
  require before.is_sound(), after.is_sound()
  require after.differs_only_in_halos(before), after.has_right_halos(), before.is_mended_by(copies)
  claim every id: TileId {
    after.differs_at(before, id) == any made in copies { made.to == id }
  } by {
    if copies.first_where(made => made.to == id) is some(made) {
      a_needed_copy_is_a_change(before, after, made)
    } else if before.layout.spec_has_tile(id) {
      prove before.has_wrong_cells_in(copies, id)
      a_right_halo_stays(before, after, id)
    }
  }
}

proof fn a_needed_copy_is_a_change<T: Cell>(before: Store<T>, after: Store<T>, made: HaloCopy) {
  require after.differs_only_in_halos(before), after.has_right_halos(), before.needs(made)
  claim after.differs_at(before, made.to)

  prove after.is_right_in(made.to, made.target)
}

proof fn a_right_halo_stays<T: Cell>(before: Store<T>, after: Store<T>, id: TileId) {
  spec area = before.layout.padded_area(id)

  require before.is_laid_out(), after.is_laid_out(), before.layout.spec_has_tile(id)
  require after.differs_only_in_halos(before), after.has_right_halos()
  require every y in area.top..area.bottom {
    every x in area.left..area.right {
      not before.layout.is_in_halo(id, x, y) or before.is_right_at(id, x, y)
    }
  }

  claim not after.differs_at(before, id)

  same_cells_by_tile(after, before, id)
  prove every y in area.top..area.bottom {
    every x in area.left..area.right {
      if before.layout.is_in_halo(id, x, y) {
        identical(after.spec_patch(id).spec_at(x, y), before.spec_patch(id).spec_at(x, y))
      }
    }
  } by {
    prove before.is_right_at(id, x, y) and after.is_right_at(id, x, y)
  }

  values_make_the_patch(
    after.spec_patch(id),
    before.spec_patch(id),
    before.layout.spec_own_area(id),
  )
}

// A step changes cells and then halos, so its second half can't undo its first.
internal proof fn changes_add_up<T: Cell>(before: Store<T>, between: Store<T>, after: Store<T>) {
  require between.is_sound(), between.has_same_layout_and_constants(before)
  require between.has_same_halos(before), after.differs_only_in_halos(between)
  claim every id: TileId {
    after.differs_at(before, id)
      == (between.differs_at(before, id) or after.differs_at(between, id))
  } by {
    if between.layout.spec_has_tile(id) and not after.differs_at(before, id) {
      same_cells_by_tile(after, between, id)
      values_make_the_patch(
        between.spec_patch(id),
        before.spec_patch(id),
        between.layout.spec_own_area(id),
      )
    }
  }
}
