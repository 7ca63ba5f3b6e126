// A large body of thick liquid doesn't stall a step, and still flows at its full rate.
// slow/times.sh times such scenes by the clock, and at a larger size.
import pour { World }
import random { Rng }
import ./helpers { honey, run, sketch, thick }
import ./measures { count, within_work }

const size = 256
const half = size / 2

// This is about twice what the busiest scene needs.
const work_per_step = 150ms

fn run_within_limit(start: World, steps: Int, seed: u64) -> World {
  within_work(work_per_step * steps, () => {
    var world = copy start
    run(edit world, steps, seed)
    world
  })
}

test "honey beside water is quick, and runs in under it" {
  start = sketch(size, size, thick(1), (x, _) => if x < half { 'h' } else { 'w' })
  world = run_within_limit(start, 30, 0)
  expect 15 <= count(world, honey, at => at.y == size - 1 and at.x >= half) <= 60
}

test "honey beside steam or syrup is quick" {
  other: Char = each('g', 'y')
  start = sketch(size, size, thick(1), (x, _) => if x < half { 'h' } else { other })
  expect run_within_limit(start, 30, 0) succeeds
}

test "a ball of honey is quick" {
  start = sketch(size, size, thick(1), (x, y) => {
    if (x - half).pow(2) + (y - half).pow(2) <= half * half { 'h' } else { '.' }
  })

  expect run_within_limit(start, 30, 0) succeeds
}

test "honey under a load of sawdust is quick" {
  start = sketch(size, size, thick(1), (x, y) => {
    if y >= half { 'h' } else if x < half and y >= size / 4 { 'd' } else { '.' }
  })

  expect run_within_limit(start, 30, 0) succeeds
}

test "a wide U-tube is quick, and carries at least half of its limit" {
  start = sketch(size, size, thick(1), (x, y) => {
    if x == half and y < size * 3 / 4 {
      '#'
    } else if x < half or y >= size * 5 / 8 {
      'h'
    } else {
      '.'
    }
  })

  world = run_within_limit(start, 30, 0)
  gain = count(world, honey, at => at.x > half) - count(start, honey, at => at.x > half)
  expect 960 <= gain <= 1920
}

type Outline = box | disc | diamond | wedge

data Shape { outline: Outline, x: Int, y: Int, radius: Int, symbol: Char }

fn random_shape(symbols: Str, edit rng: Rng) -> Shape {
  radius = size / 8 + rng.below(half)

  // It reaches the floor, so it doesn't just fall.
  Shape {
    outline: rng.choice(Outline.all) else :box,
    x: rng.below(size),
    y: size - 1 - rng.below(radius + 1),
    radius,
    symbol: rng.choice(symbols.char_list()) else '.',
  }
}

fn Shape.covers(self, x: Int, y: Int) -> Bool {
  (dx, dy) = (x - @x, y - @y)
  match @outline {
    :box => max(dx.abs(), dy.abs()) <= @radius
    :disc => dx * dx + dy * dy <= @radius * @radius
    :diamond => dx.abs() + dy.abs() <= @radius
    :wedge => -@radius <= dx <= dy <= @radius
  }
}

test "large shapes of any kind are quick, whatever is round them" (seed: u64) {
  var rng = random.new(seed)
  around = rng.choice("...wgy".char_list()) else '.'
  shapes = List.filled_by(rng.below(4), _ => random_shape("hywdg#.", edit rng))
    + [random_shape("h", edit rng)]
  start = sketch(size, size, thick(1), (x, y) => {
    shapes.last_where(shape => shape.covers(x, y))?.symbol else around
  })

  expect run_within_limit(start, 4, seed) succeeds
}
