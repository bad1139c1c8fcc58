import math
import /tests/floats { Coarse, Measured, Precise, distance, exact_root, precise_pi }

test "pi is found to each type's precision" {
  expect Circle<F64>.new().pi == math.pi
  expect Circle<F32>.new().pi == F32(math.pi)
  expect Circle<Precise>.new().pi.minus(precise_pi).high.abs() < Precise.unit_roundoff()
}

test "quarter turns are exact" {
  circle = Circle<F64>.new()
  expect circle.root(0, 12) == Complex(1.0, 0.0)
  expect circle.root(3, 12) == Complex(0.0, -1.0)
  expect circle.root(6, 12) == Complex(-1.0, 0.0)
  expect circle.root(9, 12) == Complex(0.0, 1.0)
}

fn is_accurate<T: Measured>(k: Size, n: Size) -> Bool {
  distance(Circle<T>.new().root(k, n), exact_root(k, n)) <= 8.0 * T.unit_roundoff()
}

fn is_always_accurate(k: Size, n: Size) -> Bool {
  is_accurate<F64>(k, n)
    and is_accurate<F32>(k, n)
    and is_accurate<Coarse>(k, n)
    and is_accurate<Precise>(k, n)
}

test "every root of a short length is within 8u" {
  for n in 1..=40 {
    for k in 0..n { expect is_always_accurate(k, n) }
  }
}

test "a root of any length is within 8u" (a: Size, b: Size) {
  if a != b { expect is_always_accurate(min(a, b), max(a, b)) }
}
