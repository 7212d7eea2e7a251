// Signatures of paths: fixed-size summaries of the order in which a path's coordinates moved.

pub module

import ./src/fraction
import ./src/polyline
import ./src/problem
import ./src/scalar

pub type Polyline<T: Scalar> = polyline.Polyline<T>
pub type Fraction = fraction.Fraction
pub type Problem = problem.Problem
pub trait Scalar = scalar.Scalar
