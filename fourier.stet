// Fast Fourier transforms of any length and dimension, over any float type.

pub module

import ./src/bounds
import ./src/complex
import ./src/convolution
import ./src/edges
import ./src/plan
import ./src/real_filter
import ./src/real_plan
import ./src/scalar
import ./src/shape

pub trait Scalar = scalar.Scalar
pub type Complex<T: Scalar> = complex.Complex<T>
pub type Plan<T: Scalar> = plan.Plan<T>
pub type RealPlan<T: Scalar> = real_plan.RealPlan<T>
pub type Convolution<T: Scalar> = convolution.Convolution<T>
pub type RealConvolution<T: Scalar> = convolution.RealConvolution<T>
pub type RealFilter<T: Scalar> = real_filter.RealFilter<T>
pub type Edge = edges.Edge
pub type ErrorBound = bounds.ErrorBound
pub type BadShape = shape.BadShape
pub type BadFilter = real_filter.BadFilter
pub type WrongSize = shape.WrongSize
