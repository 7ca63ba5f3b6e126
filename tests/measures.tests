// Measures where a material is, how fast it gets there, and how much work that takes.
import pour { MaterialId, Point, World }
import random
import tasks
import ./helpers { honey, points }

// The highest row that has some of a material.
pub fn row_of(world: World, material: MaterialId) -> Int {
  first = points(world).first_where(at => world.get(at) == :material(material))
  first?.y else panic("there's none of that material")
}

pub fn count(world: World, material: MaterialId, is_counted: fn(Point) -> Bool) -> Int {
  points(world).count(at => is_counted(at) and world.get(at) == :material(material))
}

pub fn steps_until(edit world: World, seed: u64, is_done: fn(World) -> Bool) -> Int {
  var rng = random.new(seed)
  for steps in 0..2000 {
    if is_done(world) { return steps }
    _ = world.step(rng.next())
  }

  panic("it never happened")
}

// How much honey is in some part of a world, at first and after each step.
pub fn history(
  edit world: World,
  steps: Int,
  seed: u64,
  is_counted: fn(Point) -> Bool,
) -> List<Int> {
  var rng = random.new(seed), counts: List<Int> = [count(world, honey, is_counted)]
  for _ in 0..steps {
    _ = world.step(rng.next())
    counts.push(count(world, honey, is_counted))
  }

  counts
}

// The most that a count changes in any `steps` steps in a row.
pub fn peak(counts: [Int], steps: Int) -> Int {
  changes = List.filled_by(counts.size - 1, i => (counts[i + 1] - counts[i]).abs())
  List.filled_by(changes.size, i => changes[i..].first_items(steps).sum()).max() else 0
}

// Fails the test if a job takes more CPU time than `limit`. In a test that's a count of the work
// done, so it's the same on any machine.
pub fn within_work<R: Copy + Owned>(limit: Duration, job: concurrent fn() -> R) -> R {
  tasks.isolated(limits: tasks.Limits { cpu: :total(limit) }, job)
}
