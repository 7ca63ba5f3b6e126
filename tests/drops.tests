// Loose drops of other liquids don't hold back a thick one.
import pour { Point, Viscosity, World }
import random { Rng }
import ./helpers { point }
import ./thick { count, history, honey, peak, row_of, run, sketch }

test "one drop in a gap doesn't choke it" {
  (gap, drop) = (each(4, 8, 16), each("womy".char_list()))
  var world = sketch(81, 30, 10, (x, y) => {
    if x < 40 {
      'h'
    } else if x > 40 {
      '.'
    } else if y == 29 {
      drop
    } else if y < 30 - gap {
      '#'
    } else {
      '.'
    }
  })

  counts = history(edit world, 200, 0, at => at.x > 40)
  expect 9 * gap <= counts[200] <= 20 * gap and peak(counts, 10) <= gap
}

test "a block of honey slumps past a drop on the floor" (seed: u64) {
  var world = sketch(60, 14, 10, (x, y) => {
    if x < 8 { 'h' } else if x == 8 and y == 13 { 'w' } else { '.' }
  })

  run(edit world, 200, seed)
  expect 14 - row_of(world, honey) <= 8
}
