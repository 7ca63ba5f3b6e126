// The rules of thick liquids, on random worlds with random tables.
import pour { Material, Point, Report, Transfer, Viscosity, World }
import random { Rng }
import ./helpers { point, points }
import ./model { material_at }
import ./trials { Trial }

// A wall from one edge of the grid to another.
type Divide = column | row | diagonal

fn Divide.position(self, at: Point) -> Int {
  match self {
    :column => at.x
    :row => at.y
    :diagonal => at.x + at.y
  }
}

// Builds a wall with a few gaps, and returns how many cells they come to.
fn build_wall(edit world: World, divide: Divide, position: Int, edit rng: Rng) -> Int {
  var gaps = 0
  for at in points(world) {
    if divide.position(at) != position { continue }
    if rng.chance(0.2) {
      _ = world.remove_wall(at)
      gaps += 1
    } else {
      _ = world.remove(at)
      _ = world.add_wall(at)
    }
  }

  gaps
}

// Where each unit that a step moved has come from. Those that fell through the air or a gas are
// left out, since they may have been in free fall. tests/channels.tests counts those too.
fn origins(report: Report, table: [Material]) -> Map<Point, Point> {
  var found = Map<Point, Point>()
  for transfer in report.transfers {
    Transfer { from, to, cause, displaced, .. } = transfer
    is_clear = if displaced is :material(id) { table[id].phase is :gas } else { true }
    (moved, swapped) = (found.get(from) else from, found.get(to) else to)
    found[to] = if cause is :fall and is_clear { to } else { moved }
    found[from] = swapped
  }

  found
}

test "no more passes a wall than its gaps and the viscosity allow" (seed: u64, divide: Divide) {
  var trial = Trial.new(:thick, seed)
  position = divide.position(point(trial.world.width() / 2, trial.world.height() / 2))
  gaps = build_wall(edit trial.world, divide, position, edit trial.rng)

  // For each material, face of the wall and direction, the steps at which a unit crossed.
  var crossings = Map<(Int, Int, Bool), List<Int>>()
  for step in 0..40 {
    report = trial.step()
    for to, from in origins(report, trial.table) {
      :material(id) = trial.world.get(to) else continue
      v = trial.table[id].viscosity else continue
      for face in [position, position + 1] {
        is_onward = divide.position(to) >= face
        if is_onward == (divide.position(from) >= face) { continue }
        edit steps = crossings.get_or_insert((Int(id), face, is_onward), [])
        steps.push(step)
        expect steps.count(earlier => earlier > step - v) <= gaps
      }
    }
  }
}

test "what moves after a pause wasn't said to be at rest in it" (seed: u64) {
  var trial = Trial.new(:thick, seed), pause = List<Report>()
  for _ in 0..60 {
    report = trial.step()
    first = report.transfers.first() else {
      pause.push(report)
      continue
    }

    // Any other transfer may only be the result of an earlier one.
    waited: List<Transfer> = if first.cause is :pressure {
      report.transfers.filter(transfer => transfer.cause is :pressure)
    } else {
      [first]
    }

    for still in replace(edit pause, []) {
      resting = still.pools.filter(pool => pool.is_at_rest).flat_map(pool => model.cells_of(pool))
      expect not still.is_at_rest
      for transfer in waited {
        at = transfer.from
        expect not resting.has(at)
        expect not still.resting_areas.any(
          area => 0 <= at.x - area.x < area.width and 0 <= at.y - area.y < area.height
        )
      }
    }
  }
}

fn viscosities(trial: Trial) -> List<Viscosity> {
  Set.of(trial.table.filter_map(material => material.viscosity)).keys()
}

// A world that has only one viscosity.
fn evenly_thick_trial(seed: u64) -> Trial {
  var rng = random.new(seed)
  loop {
    trial = Trial.new(:thick, rng.next())
    if viscosities(trial).size == 1 { return trial }
  }
}

test "a unit hangs over empty space for at most v steps" (seed: u64) {
  var trial = evenly_thick_trial(seed), hung = Map<Point, Int>()
  v = viscosities(trial)[0]
  for _ in 0..40 {
    if trial.rng.chance(0.3) { trial.make_edits(1) }
    Trial { world, table, .. } = trial
    hanging = points(world).filter(at => {
      material_at(world, table, at)?.viscosity is not none
        and world.get(point(at.x, at.y + 1)) is :empty
    })

    changed = Set.of(trial.step().transfers.flat_map(move => [move.from, move.to]))
    still = hanging.filter(at => not changed.has(at) and not changed.has(point(at.x, at.y + 1)))
    hung = Map.of(still, at => (at, (hung.get(at) else 0) + 1))
    expect hung.all((_, steps) => steps < v)
  }
}

test "after an edit, what's free to move starts within v steps" (seed: u64) {
  var trial = evenly_thick_trial(seed)
  v = Int(viscosities(trial)[0])
  _ = trial.settle(5000)
  trial.make_edits(3)

  reports = List.filled_by(v + 1, _ => trial.step())
  match reports.find_where(report => not report.transfers.is_empty()) {
    none => expect reports[v].is_at_rest
    // A slide may start a step late.
    some(step) => expect step < v or reports[step].transfers[0].cause is :slide
  }
}
