import pour { Area, Material, Point, Report, World }
import random
import ./helpers { legend, materials, oil, point, points, sand, scene, settle, water, with_density }
import ./model { material_at }
import ./trials { Trial }

// Checks that a unit neither hangs over empty space nor lies on a lighter fluid.
fn expect_layered(world: World, table: [Material], at: Point) {
  unit = material_at(world, table, at) else return
  expect world.get(point(at.x, if unit.phase is :gas { at.y - 1 } else { at.y + 1 })) != :empty
  if material_at(world, table, point(at.x, at.y + 1)) is some(under) {
    expect under.phase is :powder(_) or under.density >= unit.density
  }
}

// Checks that the pile beside a grain is no steeper than its slope, for up to `columns` columns.
fn expect_no_cliff(world: World, table: [Material], at: Point, columns: Size) {
  some(:powder(slope)) = material_at(world, table, at)?.phase else return
  for side in [-1, 1] {
    for column, descent in model.descents_beside(world, table, at, side).first_items(columns) {
      expect descent <= ((column + 1) * slope.rise).ceil_div(slope.run)
    }
  }
}

fn expect_stable(world: World, table: [Material], at: Point, columns: Size) {
  expect_layered(world, table, at)
  expect_no_cliff(world, table, at, columns)
}

fn expect_comes_to_rest(edit trial: Trial) {
  // A thick liquid takes v steps over each move.
  v = trial.table.filter_map(material => material.viscosity).max() else 1
  report = trial.settle(1000 * Int(v))
  Trial { world, table, .. } = trial

  expect report.transfers == []
  expect report.resting_areas.sum(area => area.width * area.height) == points(world).size
  expect report.pools.all(pool => pool.is_at_rest and model.is_level(world, model.cells_of(pool)))
  expect model.is_balanced(world, table)
  for at in points(world) { expect_stable(world, table, at, world.width()) }

  for _ in 0..3 * Int(v) { expect trial.step() == report }

  // It rests because of what's in its cells, and not because some of them were left asleep.
  var fresh = rebuilt(trial)
  expect fresh.step(trial.rng.next()) == report
}

// A world with the same cells, and no memory of how they got there.
fn rebuilt(trial: Trial) -> World {
  Trial { world, table, .. } = trial
  symbols = legend[..table.size]
  World.from_picture(world.picture(symbols), table, symbols)
}

test "the model tells a balanced tube from one that's only layered and level" {
  table = with_density(materials, oil, 500)
  expect model.is_balanced(scene(".#o\nw#o\nwww", table), table)
  expect not model.is_balanced(scene(".#o\n.#o\n.#o\n.#o\nwww", table), table)
}

test "any world comes to rest, layered and level, and stays so" (seed: u64) {
  var trial = Trial.new(:thin, seed)
  expect_comes_to_rest(edit trial)
}

test "a world of extreme densities and slopes comes to rest too" (seed: u64) {
  var trial = Trial.new(:extreme, seed)
  expect_comes_to_rest(edit trial)
}

test "a world with thick liquids comes to rest by the same rules, after edits too" (seed: u64) {
  var trial = Trial.new(:thick, seed)
  for edits in [0, 1, 20] {
    trial.make_edits(edits)
    expect_comes_to_rest(edit trial)
  }
}

test "a resting world that's edited comes to rest again" (seed: u64) {
  var trial = Trial.new(:thin, seed)
  _ = trial.settle()
  for edits in [1, 1, 1, 5, 20] {
    trial.make_edits(edits)
    expect_comes_to_rest(edit trial)
  }
}

test "a resting world that's edited falls and flows at once, as a new one would" (seed: u64) {
  var trial = Trial.new(:thin, seed)
  _ = trial.settle()
  trial.make_edits(10)

  // Slides are left out, since one that an edit allows may start a step late.
  var fresh = rebuilt(trial)
  expect trial.world.step(seed).transfers.filter(transfer => transfer.cause != :slide)
    == fresh.step(seed).transfers.filter(transfer => transfer.cause != :slide)
}

test "an edit ends the rest of a drop that's far from it" (seed: u64) {
  var world = scene("w" + ".".repeat(40) + "\n" + "#".repeat(41)), rng = random.new(seed)
  expect world.step(rng.next()).is_at_rest
  expect world.remove_wall(point(40, 1))
  _ = settle(edit world, edit rng)
  expect world.get(point(40, 1)) == :material(water)
}

test "nothing in a resting area is about to fall or slide" (seed: u64) {
  var trial = Trial.new(:thin, seed)
  for _ in 0..20 {
    for area in trial.step().resting_areas {
      // The last row is left out, since what rises into it belongs to the area below.
      for y in area.y..area.y + area.height - 1 {
        // Past the next column, a pile's slope depends on grains that may be in another area.
        for x in area.x..area.x + area.width {
          expect_stable(trial.world, trial.table, point(x, y), 1)
        }
      }
    }
  }
}

test "an area rests while another stirs" {
  var world = World.new(20, 16, materials)
  _ = world.add(point(3, 0), sand)
  report = world.step(0)
  expect report.resting_areas == [Area { x: 16, y: 0, width: 4, height: 16 }]
  expect not report.is_at_rest
}

test "a pool rests while another levels" {
  var world = scene("w#.#.\nw#.#.\nwww#w")
  expect world.step(0).pools.map(pool => pool.is_at_rest) == [false, true]
}

test "a pool isn't at rest while something moves against any side of it" {
  // A unit lands to the water's left, to its right, on top of it, and beside its last row only.
  // In the last, mercury sinks away from under it.
  var world = scene(each("s#\n.w", "#s\nw.", "o\n.\nw", "w##\nw#s\nww.", "w\nm\ns"))
  report = world.step(0)
  expect report.transfers.all(move => move.material != water and move.displaced != :material(water))
  expect report.pools.filter(pool => pool.material == water).map(pool => pool.is_at_rest) == [false]
}

test "a pool rests while something moves past its corner" {
  var world = scene("#s\n#.\nw#")
  expect world.step(0).pools.map(pool => pool.is_at_rest) == [true]
}

test "a resting world answers each kind of edit in the very next step" {
  var world = scene(".#s#s#.\n.#s####\n.#s#.#g")
  expect world.step(0).is_at_rest
  expect world.add(point(0, 0), sand) and world.remove(point(2, 1)) == sand
  expect world.remove_wall(point(4, 1)) and world.remove_wall(point(6, 1))
  _ = world.step(1)
  expect world.picture(legend) == ".#.#.#.\ns#s#s#g\n.#s#.#."
}

test "opening a wall wakes a world" {
  var world = scene("w#.\nw#.\nw#."), rng = random.new(0)
  expect world.step(0).is_at_rest
  expect world.remove_wall(point(1, 2))
  expect not world.step(1).is_at_rest
  _ = settle(edit world, edit rng)
  expect world.get(point(2, 2)) == :material(water)
}

test "a world with no cells is at rest" {
  var world = World.new(each(0, 3), 0, materials)
  expect world.step(0) == Report { transfers: [], pools: [], resting_areas: [], is_at_rest: true }
}
