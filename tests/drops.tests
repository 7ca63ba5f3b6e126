// Loose drops of other liquids don't hold back a thick one.
import pour { Point, Viscosity, World }
import random { Rng }
import ./helpers { honey, point, run, sketch, thick }
import ./measures { count, history, peak, row_of }

test "one drop in a gap doesn't choke it" {
  (gap, drop) = (each(4, 8, 16), each("womy".char_list()))
  var world = sketch(81, 30, thick(10), (x, y) => {
    if x < 40 {
      'h'
    } else if x > 40 {
      '.'
    } else if y == 29 {
      drop
    } else if y < 30 - gap {
      '#'
    } else {
      '.'
    }
  })

  counts = history(edit world, 200, 0, at => at.x > 40)
  expect 9 * gap <= counts[200] <= 20 * gap and peak(counts, 10) <= gap
}

test "a block of honey slumps past a drop on the floor" (seed: u64) {
  var world = sketch(60, 14, thick(10), (x, y) => {
    if x < 8 { 'h' } else if x == 8 and y == 13 { 'w' } else { '.' }
  })

  run(edit world, 200, seed)
  expect 14 - row_of(world, honey) <= 8
}

// How a straight channel leads out of a deep tank of honey.
type Outlet = along_floor | spout | down | up

// The channel's cells are `left..right` and `top..bottom`.
data Channel { outlet: Outlet, width: Int, left: Int, right: Int, top: Int, bottom: Int }

const side = 64

fn Channel.new(outlet: Outlet, width: Int, length: Int) -> Channel {
  (left, top) = match outlet {
    :along_floor => (24, side - width)
    :spout => (24, 48 - width)
    :down => (24, 24)
    :up => (44, 52 - length)
  }

  (across, deep) = if outlet is :down | :up { (width, length) } else { (length, width) }
  Channel { outlet, width, left, right: left + across, top, bottom: top + deep }
}

fn Channel.has(self, at: Point) -> Bool { @left <= at.x < @right and @top <= at.y < @bottom }

// Whether a cell is in the channel or beyond it.
fn Channel.is_past_tank(self, at: Point) -> Bool {
  match @outlet {
    :along_floor | :spout => at.x >= @left
    :down => at.y >= @top
    :up => at.x >= 32 and at.y < @bottom
  }
}

// A channel that doesn't lead down comes out under a shallow pool of `beyond`.
fn Channel.symbol_at(self, at: Point, inside: Char, beyond: Char) -> Char {
  if @has(at) { return inside }
  if not @is_past_tank(at) { return 'h' }
  is_wall = match @outlet {
    :along_floor | :spout => at.x < @right
    :down => at.y < @bottom
    :up => at.x == 32 or at.y >= @top
  }

  if is_wall { '#' } else if @outlet is not :down and at.y >= @top - 2 { beyond } else { '.' }
}

// Some drops, in a channel or at its mouths.
fn Channel.random_drops(self, most: Int, edit rng: Rng) -> Map<Point, Char> {
  var drops = Map<Point, Char>()
  for _ in 0..=rng.below(most) {
    at = point(@left - 2 + rng.below(@right - @left + 4), @top - 2 + rng.below(@bottom - @top + 4))
    drops[at] = rng.choice("womy".char_list()) else 'w'
  }

  drops
}

// Checks that from half of a channel's limit to all of it gets in, over 20 beats. The first two may
// be spent on getting under way.
fn expect_flow(channel: Channel, v: Viscosity, seed: u64, symbol_at: fn(Point) -> Char) {
  var world = sketch(side, side, thick(v), (x, y) => symbol_at(point(x, y)))
  counts = history(edit world, 20 * v, seed, at => channel.is_past_tank(at))
  expect counts[20 * v] - counts[0] >= 9 * channel.width and peak(counts, v) <= channel.width
}

test "a channel carries half of its limit, whatever drops lie in its way" (
  outlet: Outlet,
  seed: u64,
) {
  var rng = random.new(seed)
  channel = Channel(outlet, 1 + rng.below(8), 1 + rng.below(8))
  (drops, beyond) = (channel.random_drops(4, edit rng), if rng.chance(0.25) { 'w' } else { '.' })
  expect_flow(channel, Viscosity(u16(1 + rng.below(3))), seed, at => {
    symbol = channel.symbol_at(at, if outlet is :down { '.' } else { beyond }, beyond)
    if symbol is '#' | 'h' { symbol } else { drops.get(at) else symbol }
  })
}

test "honey spreads at about one cell in v steps, whatever drops lie on the floor" (seed: u64) {
  var rng = random.new(seed)
  (width, v) = (10 + rng.below(12), Viscosity(u16(1 + rng.below(3))))
  drops = Map.of_pairs(List.filled_by(1 + rng.below(4), _ => {
    (point(width + rng.below(6), 19 - rng.below(2)), rng.choice("womy".char_list()) else 'w')
  }))

  var world = sketch(width + 30, 20, thick(v), (x, y) => {
    if x < width { 'h' } else { drops.get(point(x, y)) else '.' }
  })

  run(edit world, 12 * v, seed)
  expect count(world, honey, at => at.x >= width + 5) > 0
  expect count(world, honey, at => at.x >= width + 24) == 0

  // A single lane along the floor would carry a quarter of this.
  expect count(world, honey, at => at.x >= width) >= 48
}

test "three drops that are shut in a narrow pipe don't choke it" {
  channel = Channel(:along_floor, 3, 15)
  drops = Map.of_pairs([(point(25, 62), 'w'), (point(27, 62), 'm'), (point(34, 63), 'm')])
  expect_flow(channel, 2, 0, at => drops.get(at) else channel.symbol_at(at, 'h', '.'))
}

test "a full pipe carries half of its limit, whatever drops are shut in it" (
  outlet: Outlet,
  seed: u64,
) {
  var rng = random.new(seed)
  channel = Channel(outlet, 1 + rng.below(4), 12 + rng.below(12))
  drops = channel.random_drops(8, edit rng)
  expect_flow(channel, Viscosity(u16(1 + rng.below(3))), seed, at => {
    symbol = channel.symbol_at(at, 'h', '.')
    if symbol == '#' { symbol } else { drops.get(at) else symbol }
  })
}
