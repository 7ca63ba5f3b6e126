// Potential energy, as a weight times a number of rows. These two can overflow, but only if
// densities near their limit meet a grid with hundreds of millions of cells.

pub fn to_lift(weight: Int, rows: Int) -> Int { weight * rows }

pub fn add(a: Int, b: Int) -> Int { a + b }
