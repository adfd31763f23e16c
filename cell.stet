// What a grid needs of its cells, which is a way to tell that one has changed.
//
// `==` won't do for floats. It says that 0.0 is -0.0, so that change would never reach a halo. It
// also says that a NaN isn't itself, so a halo that held one would never be fresh. They're compared
// by `bits()`, which gives one pattern for every NaN, so all NaNs count as one value.

import type_parts { Array }

// Numbers, Bools and Chars are cells, and so are the arrays, tuples, optionals, variants and `data`
// records that are made of cells. A type with private fields needs a line of its own.
pub trait Cell: Plain reads {
  // Whether the two are alike in every part. Anything looser would let a change go unnoticed.
  is_same(self, other: Self) -> Bool uses nothing
    claim result == identical(self, other)
}

// Does nothing at run time. A program that has no claims of its own skips its packages' proofs, and
// so wouldn't check an `is_same` from one of them. But it does prove a `pub` function's `proved
// require`, so this has to stay `pub`, though users can't import it.
pub fn require_exact_comparison<T: Cell>() {
  proved require every a: T {
    every b: T { Cell.is_same(a, b) == identical(a, b) }
  }
}

F64 is Cell {
  fn is_same(self, other: F64) -> Bool { @bits() == other.bits() }
}

F32 is Cell {
  fn is_same(self, other: F32) -> Bool { @bits() == other.bits() }
}

Int is Cell {
  fn is_same(self, other: Int) -> Bool { self == other }
}

i8 is Cell {
  fn is_same(self, other: i8) -> Bool { self == other }
}

i16 is Cell {
  fn is_same(self, other: i16) -> Bool { self == other }
}

i32 is Cell {
  fn is_same(self, other: i32) -> Bool { self == other }
}

i128 is Cell {
  fn is_same(self, other: i128) -> Bool { self == other }
}

u8 is Cell {
  fn is_same(self, other: u8) -> Bool { self == other }
}

u16 is Cell {
  fn is_same(self, other: u16) -> Bool { self == other }
}

u32 is Cell {
  fn is_same(self, other: u32) -> Bool { self == other }
}

u64 is Cell {
  fn is_same(self, other: u64) -> Bool { self == other }
}

Bool is Cell {
  fn is_same(self, other: Bool) -> Bool { self == other }
}

Char is Cell {
  fn is_same(self, other: Char) -> Bool { self == other }
}

Array<T: Cell, n> is Cell {
  fn is_same(self, other: Self) -> Bool { are_same(self, other) }
}

every record of Cell is Cell {
  fn is_same(self, other: Self) -> Bool {
    for part in Self {
      if not self[part].is_same(other[part]) { return false }
    }

    true
  }
}

every wrapper of Cell is Cell {
  fn is_same(self, other: Self) -> Bool {
    for part in Self {
      if not self[part].is_same(other[part]) { return false }
    }

    true
  }
}

every variant of Cell is Cell {
  fn is_same(self, other: Self) -> Bool {
    match self {
      for case(values) => {
        case(others) = other else return false
        for part in case {
          if not values[part].is_same(others[part]) { return false }
        }

        true
      }
    }
  }
}

internal fn are_same<T: Cell>(a: [T], b: [T]) -> Bool {
  require a.size == b.size

  claim result == every at in 0..a.size { identical(a[at], b[at]) }

  for at in 0..a.size {
    if not a[at].is_same(b[at]) { return false }
  }

  true
}

const block_size = 512

// The same for long lists. It finishes each block before it returns, so that it's vectorized.
internal simd fn are_same_in_bulk<T: Cell>(a: [T], b: [T]) -> Bool {
  require a.size == b.size

  claim result == every at in 0..a.size { identical(a[at], b[at]) }

  for start in 0..a.size by block_size {
    // No earlier block had a difference.
    invariant every done in 0..start { identical(a[done], b[done]) }

    var differs = u8(0)
    for at in start..min(start + block_size, a.size) {
      // The prover doesn't find this by itself for a user's variant of hundreds of cases.
      invariant (differs == 0) == every done in start..at { identical(a[done], b[done]) }

      differs |= u8(not a[at].is_same(b[at]))
    }

    if differs != 0 { return false }
  }

  true
}
