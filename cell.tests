data Flow { depth: F64, speed: [F32; 2] }
type Ground = rock | sand(u8) | water(Flow)
type Species = distinct Int
type Percent = Int where 0 <= it <= 100

fn same<T: Cell>(a: T, b: T) -> Bool { a.is_same(b) }

fn water(depth: F64, speed: F32) -> Ground { :water(Flow { depth, speed: [1.0, speed] }) }

test "a NaN is itself, and the two zeros differ" {
  nan = 0.0 / 0.0
  expect same(nan, nan) and same(F32(nan), F32(nan))
  expect not same(0.0, -0.0) and not same(F32(0.0), F32(-0.0))
}

test "floats are compared that way inside other types too" {
  nan = 0.0 / 0.0
  expect same(water(nan, 0.0), water(nan, 0.0))
  expect not same(water(nan, 0.0), water(nan, -0.0))
  expect not same(water(0.0, 2.0), water(-0.0, 2.0))
  expect not same(Ground.rock, Ground.sand(0)) and not same(Ground.sand(1), Ground.sand(0))
}

fn agrees_with_equals<T: Cell + Equal>(a: T, b: T) -> Bool { same(a, a) and same(a, b) == (a == b) }

test "without floats, it agrees with ==" {
  a = each(0, 1)
  b = each(0, 1)
  expect agrees_with_equals(a, b) and agrees_with_equals(i128(a), i128(b))
  expect agrees_with_equals((i8(a), i16(b)), (i8(b), i16(b)))
  expect agrees_with_equals((i32(a), u8(a)), (i32(a), u8(b)))
  expect agrees_with_equals([u16(a), u16(a)], [u16(a), u16(b)])
  expect agrees_with_equals(u32.of(a - 1), u32.of(b - 1)) and agrees_with_equals(u64(a), u64(b))
  expect agrees_with_equals(a == 0, b == 0) and agrees_with_equals(Char(u8(a)), Char(u8(b)))
  expect agrees_with_equals(Species(a), Species(b)) and agrees_with_equals(Percent(a), Percent(b))
}
