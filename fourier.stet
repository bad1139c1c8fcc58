// Fast Fourier transforms of any length and dimension, over any float type.

pub module

import ./src/complex
import ./src/scalar

pub trait Scalar = scalar.Scalar
pub type Complex<T: Scalar> = complex.Complex<T>
