// Signatures of paths: fixed-size summaries of the order in which a path's coordinates moved.

pub module

import ./src/fraction

pub type Fraction = fraction.Fraction
