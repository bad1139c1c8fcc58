test "complex arithmetic" {
  a = Complex(1.0, 2.0)
  b = Complex(3.0, -4.0)
  expect a.plus(b) == Complex(4.0, -2.0)
  expect a.minus(b) == Complex(-2.0, 6.0)
  expect a.times(b) == Complex(11.0, 2.0)
  expect a.scaled(3.0) == Complex(3.0, 6.0)
  expect a.conjugate() == Complex(1.0, -2.0)
  expect a.times_i() == a.times(Complex(0.0, 1.0))
  expect b.magnitude_squared() == 25.0
  expect Complex.from_real(F32(5)) == Complex(F32(5), F32(0))
}
