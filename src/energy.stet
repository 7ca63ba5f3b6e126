// Potential energy, as a weight times a number of rows. These are the only places where a step can
// panic. A weight fits in 33 bits, so an overflow should take hundreds of millions of cells.

pub fn to_lift(weight: Int, rows: Int) -> Int { weight * rows }

pub fn add(a: Int, b: Int) -> Int { a + b }
