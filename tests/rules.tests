// The rules in NOTES.md, on random worlds with random tables.
import pour { Cell, Report, World }
import random
import ./helpers { point, points, random_world }
import ./model

// Runs a random world, with random edits between steps, and shows each step to `check`.
fn each_step(seed: u64, check: fn(World, Report, World)) {
  var rng = random.new(seed)
  (start, table) = random_world(edit rng)
  var world = copy start
  for _ in 0..12 {
    at = point(rng.below(world.width() + 1), rng.below(world.height() + 1))
    match rng.below(8) {
      0 => _ = world.add(at, u16(rng.below(table.size)))
      1 => _ = world.remove(at)
      2 => _ = world.add_wall(at)
      3 => _ = world.remove_wall(at)
      else => {}
    }

    before = world
    report = world.step(rng.next())
    check(before, report, world)
  }
}

fn cells(world: World) -> List<Cell> { points(world).map(at => world.get(at)) }

test "a step changes no amount and no wall" (seed: u64) {
  each_step(seed, (before, _, after) => {
    for id in 0..6 {
      expect after.amount(u16(id)) == cells(before).count(cell => cell == :material(u16(id)))
    }

    expect points(before).all(at => (before.get(at) is :wall) == (after.get(at) is :wall))
  })
}

test "no transfer leaves its chamber" (seed: u64) {
  each_step(seed, (before, report, _) => {
    chambers = model.regions(before, (_, _) => true)
    for transfer in report.transfers {
      expect chambers.get(transfer.from) == chambers.get(transfer.to)
    }
  })
}

test "but for pressure, a unit moves by one cell, and never between two walls" (seed: u64) {
  each_step(seed, (before, report, _) => {
    for transfer in report.transfers {
      if transfer.cause is :pressure { continue }
      (from, to) = (transfer.from, transfer.to)
      expect max((from.x - to.x).abs(), (from.y - to.y).abs()) == 1
      expect before.get(point(from.x, to.y)) != :wall or before.get(point(to.x, from.y)) != :wall
    }
  })
}

test "replaying the transfers gives the new grid" (seed: u64) {
  each_step(seed, (before, report, after) => {
    var replayed = cells(before)
    for transfer in report.transfers {
      from = transfer.from.y * before.width() + transfer.from.x
      to = transfer.to.y * before.width() + transfer.to.x
      expect replayed[from] == :material(transfer.material) and replayed[to] == transfer.displaced
      replayed.swap(from, to)
    }

    expect replayed == cells(after)
  })
}

test "the same random number gives the same step" (seed: u64) {
  each_step(seed, (before, _, _) => {
    var first = copy before, second = copy before
    expect first.step(seed) == second.step(seed)
  })
}

test "a pool that's declared at rest is level" (seed: u64) {
  each_step(seed, (_, report, after) => {
    for pool in report.pools {
      if pool.is_at_rest { expect model.is_level(after, model.cells_of(pool)) }
    }
  })
}

test "a resting area has no transfer and no restless pool" (seed: u64) {
  each_step(seed, (_, report, _) => {
    var busy = report.transfers.flat_map(transfer => [transfer.from, transfer.to])
    for pool in report.pools {
      if not pool.is_at_rest { busy.append(model.cells_of(pool)) }
    }

    for area in report.resting_areas {
      expect not busy.any(
        at => 0 <= at.x - area.x < area.width and 0 <= at.y - area.y < area.height
      )
    }
  })
}
