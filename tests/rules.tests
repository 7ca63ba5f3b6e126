// The rules in NOTES.md, on random worlds with random tables.
import pour { Cell, Material, Point, Report, Transfer, World }
import ./helpers { point, points }
import ./model
import ./trials { each_round }

// Shows `check` each step of some random worlds, which are edited between their steps.
fn each_step(seed: u64, check: fn(World, Report, World, [Material])) {
  each_round(seed, 12, (edit trial) => {
    if trial.rng.chance(0.5) { trial.make_edits(1) }
    before = trial.world
    report = trial.step()
    check(before, report, trial.world, trial.table)
  })
}

fn cells(world: World) -> List<Cell> { points(world).map(at => world.get(at)) }

test "a step changes no amount and no wall" (seed: u64) {
  each_step(seed, (before, _, after, _) => {
    for id in 0..6 {
      expect after.amount(u16(id)) == cells(before).count(cell => cell == :material(u16(id)))
    }

    expect points(before).all(at => (before.get(at) is :wall) == (after.get(at) is :wall))
  })
}

test "no transfer leaves its chamber" (seed: u64) {
  each_step(seed, (before, report, _, _) => {
    chambers = model.regions(before, (_, _) => true)
    for transfer in report.transfers {
      expect chambers.get(transfer.from) == chambers.get(transfer.to)
    }
  })
}

// The world once a step's falls and rises are done, which is when pressure starts.
fn after_falls(before: World, transfers: [Transfer]) -> World {
  var world = copy before
  for transfer in transfers {
    if transfer.cause is not :fall | :rise { break }
    _ = world.remove(transfer.from)
    if world.remove(transfer.to) is some(displaced) { expect world.add(transfer.from, displaced) }
    expect world.add(transfer.to, transfer.material)
  }

  world
}

// The cells beside a point, and those at the far ends of any grains right above or below it.
fn approaches(world: World, table: [Material], at: Point) -> List<Point> {
  var found = model.neighbors(at)
  for dy in [-1, 1] {
    var y = at.y + dy
    while model.material_at(world, table, point(at.x, y))?.phase is some(:powder(_)) { y += dy }
    found.push(point(at.x, y))
  }

  found
}

test "pressure carries a unit only through its own body of fluid" (seed: u64) {
  each_step(seed, (before, report, _, table) => {
    world = after_falls(before, report.transfers)
    bodies = model.regions(world, (a, b) => a == b)
    for transfer in report.transfers {
      if transfer.cause != :pressure or table[transfer.material].phase is :powder(_) { continue }
      expect world.get(transfer.from) == :material(transfer.material)
      body = bodies.get(transfer.from)
      expect approaches(world, table, transfer.to).any(at => bodies.get(at) == body)
    }
  })
}

// The test above follows only the unit that a transfer names, as the proof does. A gas that swapped
// with water would pass it, even if that put the water in another beaker.
test "a unit that pressure displaces ends up beside its own body too" (seed: u64) {
  each_step(seed, (before, report, _, table) => {
    var origins = Map<Point, Point>()
    for transfer in report.transfers {
      if transfer.cause != :pressure { continue }
      Transfer { from, to, .. } = transfer
      (moved, displaced) = (origins.get(from) else from, origins.get(to) else to)
      origins[to] = moved
      origins[from] = displaced
    }

    world = after_falls(before, report.transfers)
    bodies = model.regions(world, (a, b) => a == b)
    for end, start in origins {
      unit = model.material_at(world, table, start) else continue
      if unit.phase is :powder(_) {
        expect end.x == start.x and (end.y - start.y).abs() == 1
      } else {
        expect model.neighbors(end).any(at => bodies.get(at) == bodies.get(start))
      }
    }
  })
}

test "but for pressure, a unit moves by one cell, and never between two walls" (seed: u64) {
  each_step(seed, (before, report, _, _) => {
    for transfer in report.transfers {
      if transfer.cause is :pressure { continue }
      (from, to) = (transfer.from, transfer.to)
      expect max((from.x - to.x).abs(), (from.y - to.y).abs()) == 1
      expect before.get(point(from.x, to.y)) != :wall or before.get(point(to.x, from.y)) != :wall
    }
  })
}

test "a transfer's cause fits its material and its direction" (seed: u64) {
  each_step(seed, (_, report, _, table) => {
    for transfer in report.transfers {
      (dx, dy) = (transfer.to.x - transfer.from.x, transfer.to.y - transfer.from.y)
      phase = table[transfer.material].phase
      match transfer.cause {
        :fall => expect phase is not :gas and dy == 1
        :rise => expect phase is :gas and dy == -1
        :slide => expect dx.abs() == 1 and (dy == 0 or dy == if phase is :gas { -1 } else { 1 })
        :pressure => expect phase is not :powder(_) or (dx == 0 and dy.abs() == 1)
      }
    }
  })
}

test "replaying the transfers gives the new grid" (seed: u64) {
  each_step(seed, (before, report, after, _) => {
    var replayed = cells(before)
    for transfer in report.transfers {
      from = transfer.from.y * before.width() + transfer.from.x
      to = transfer.to.y * before.width() + transfer.to.x
      expect replayed[from] == :material(transfer.material) and replayed[to] == transfer.displaced
      replayed.swap(from, to)
    }

    expect replayed == cells(after)
  })
}

test "the same random number gives the same step" (seed: u64) {
  each_step(seed, (before, _, _, _) => {
    var first = copy before, second = copy before
    expect first.step(seed) == second.step(seed)
  })
}

test "a pool that's declared at rest is level" (seed: u64) {
  each_step(seed, (_, report, after, _) => {
    for pool in report.pools {
      if pool.is_at_rest { expect model.is_level(after, model.cells_of(pool)) }
    }
  })
}

test "a resting pool has no transfer in it or against it" (seed: u64) {
  each_step(seed, (_, report, _, _) => {
    changed = Set.of(report.transfers.flat_map(transfer => [transfer.from, transfer.to]))
    for pool in report.pools {
      if not pool.is_at_rest { continue }
      for at in model.cells_of(pool) {
        expect not changed.has(at) and not model.neighbors(at).any(next => changed.has(next))
      }
    }
  })
}

test "a world is at rest just when all of its areas are" (seed: u64) {
  each_step(seed, (_, report, after, _) => {
    resting = report.resting_areas.sum(area => area.width * area.height)
    expect report.is_at_rest == (resting == points(after).size)
  })
}

test "a resting area has no transfer and no restless pool" (seed: u64) {
  each_step(seed, (_, report, _, _) => {
    var busy = report.transfers.flat_map(transfer => [transfer.from, transfer.to])
    for pool in report.pools {
      if not pool.is_at_rest { busy.append(model.cells_of(pool)) }
    }

    for area in report.resting_areas {
      expect not busy.any(
        at => 0 <= at.x - area.x < area.width and 0 <= at.y - area.y < area.height
      )
    }
  })
}
