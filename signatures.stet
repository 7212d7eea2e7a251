// Signatures of paths: fixed-size summaries of the order in which a path's coordinates moved.

pub module

import ./src/fraction
import ./src/polyline
import ./src/problem
import ./src/rational
import ./src/scalar
import ./src/signature
import ./src/sizes
import ./src/slide
import ./src/sliding_leads
import ./src/sliding_signatures

pub type Polyline<T: Scalar> = polyline.Polyline<T>
pub type Signature<T: Scalar> = signature.Signature<T>
pub type LogSignature<T: Scalar> = signature.LogSignature<T>
pub type Lead<T: Scalar> = polyline.Lead<T>
pub type Window<A: Owned> = slide.Window<A>
pub type Answer<A: Owned> = slide.Answer<A>
pub type SlidingSignatures<T: Scalar> = sliding_signatures.SlidingSignatures<T>
pub type SlidingLeads<T: Scalar> = sliding_leads.SlidingLeads<T>
pub type Fraction = fraction.Fraction
pub type Problem = problem.Problem
pub trait Scalar = scalar.Scalar

// The number that an exact scalar stands for. It's only for claims.
pub type Rational = rational.Rational

// Returns how many terms a signature has. That grows quickly with the depth, so check it first if
// the sizes come from outside.
pub fn term_count(channels: Int, depth: Int) -> Size fails Problem {
  claim succeeds == sizes.is_possible(channels, depth)
  claim if succeeds { result == sizes.word_count(channels, depth) }

  sizes.term_count(channels, depth)
}

// Returns the signature of each whole window of a path, in order. Windows start at point 0 and at
// each multiple of `stride`, and run to the point that's `width` steps later.
pub fn window_signatures<T: Scalar>(
  path: Polyline<T>,
  width: Int,
  stride: Int,
  depth: Int,
) -> List<Window<Signature<T>>> fails Problem {
  claim succeeds == (width >= 1 and stride >= 1 and sizes.is_possible(path.channels, depth))
  claim if succeeds {
    identical(result, sliding_signatures.window_signatures(path, width, stride, depth))
  }

  sliding_signatures.window_signatures(path, width, stride, depth)
}

// Returns what `lead(a, b, noise)` gives for each of the same windows, in order.
pub fn window_leads<T: Scalar>(
  path: Polyline<T>,
  width: Int,
  stride: Int,
  a: Int,
  b: Int,
  noise: T = T.whole(0),
) -> List<Window<Lead<T>?>> fails Problem {
  claim succeeds
    == (width >= 1 and stride >= 1 and sliding_leads.are_settings(path.channels, a, b, noise))
  claim if succeeds {
    identical(result, sliding_leads.window_leads(path, width, stride, a, b, noise))
  }

  sliding_leads.window_leads(path, width, stride, a, b, noise)
}
