// Has the prover check `is_same` for the kinds of cell that only a user declares.

import ./cell { Cell }

pub type Species = distinct Int
pub data Flow { depth: F64, speed: [F32; 2] }
pub type Ground = rock | sand(u8, Species?) | water(Flow)

pub fn is_same_ground(a: (Ground, Bool), b: (Ground, Bool)) -> Bool {
  claim result == identical(a, b)

  Cell.is_same(a, b)
}
