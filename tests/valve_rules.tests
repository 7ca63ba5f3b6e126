// The rules of `force_wall`, on random worlds, and what it costs.
import pour { Point, World }
import random
import ./helpers { materials, point, points, water }
import ./measures { within_work }
import ./model
import ./trials { each_round }

// Scatters walls over some random worlds as they run, and shows each to `check` before it's built.
fn each_wall(seed: u64, check: fn(World, Point)) {
  each_round(seed, 30, (edit trial) => {
    if trial.rng.chance(0.3) { _ = trial.step() }
    at = trial.random_point()
    check(trial.world, at)
    _ = trial.world.force_wall(at)
  })
}

test "it moves a unit where the model says, and the run goes on as after the other edits" (
  seed: u64,
) {
  each_wall(seed, (before, at) => {
    var world = copy before, by_hand = copy before
    outcome = world.force_wall(at)
    if by_hand.add_wall(at) {
      expect outcome == :built(none)
    } else if before.get(at) is :material(id) and model.room_for(before, at) is some(to) {
      expect outcome == :built(to)
      expect by_hand.remove(at) == id and by_hand.add_wall(at) and by_hand.add(to, id)
    } else {
      expect outcome == :refused
    }

    expect points(world).all(cell => world.get(cell) == by_hand.get(cell))
    for _ in 0..2 { expect world.step(seed) == by_hand.step(seed) }
  })
}

test "with no wall in the way, the nearest cell is the fewest rows plus columns away" (seed: u64) {
  each_wall(seed, (before, at) => {
    if before.get(at) is not :material(_) { return }
    empty = points(before).filter(cell => before.get(cell) is :empty)
    to = empty.min_by(cell => ((cell.x - at.x).abs() + (cell.y - at.y).abs(), cell.y, cell.x))
      else return
    between = points(before).filter(cell => {
      min(at.x, to.x) <= cell.x <= max(at.x, to.x) and min(at.y, to.y) <= cell.y <= max(at.y, to.y)
    })

    if between.any(cell => before.get(cell) is :wall) { return }
    var world = copy before
    expect world.force_wall(at) == :built(to)
  })
}

test "no unit leaves its chamber, and none is refused while its chamber has room" (seed: u64) {
  each_wall(seed, (before, at) => {
    if before.get(at) is not :material(_) { return }
    chambers = model.regions(before, (_, _) => true)
    room =
      chambers.filter((cell, number) => number == chambers.get(at) and before.get(cell) is :empty)
    var world = copy before
    match world.force_wall(at) {
      :built(moved) => expect moved is some(to) and room.has(to)
      :refused => expect room.is_empty()
    }
  })
}

test "it finds room that's a long way off, through a maze" (seed: u64) {
  var rng = random.new(seed), world = World.new(1 + rng.below(80), 1 + rng.below(80), materials)
  wall_share = rng.float() * 0.4
  for at in points(world) {
    if rng.chance(wall_share) {
      expect world.add_wall(at)
    } else if rng.chance(0.999) {
      expect world.add(at, water)
    }
  }

  at = point(rng.below(world.width()), rng.below(world.height()))
  _ = world.remove_wall(at)
  _ = world.add(at, water)
  match model.room_for(world, at) {
    some(to) => expect world.force_wall(at) == :built(to)
    none => expect world.force_wall(at) == :refused
  }
}

test "with room nearby, a brush does no more work in a large grid than in a small one" {
  size = each(32, 1024)
  var lake = World.new(size, size, materials)
  for at in points(lake) {
    if at.y >= 8 { expect lake.add(at, water) }
  }

  // The limit is about twice what the small grid needs, and there are enough edits to outweigh the
  // copy.
  within_work(50ms, () => {
    var world = copy lake
    (at, to) = (point(16, 12), point(16, 7))
    for _ in 0..2000 {
      expect world.force_wall(at) == :built(to)
      expect world.remove(to) == water and world.remove_wall(at) and world.add(at, water)
    }
  })
}
