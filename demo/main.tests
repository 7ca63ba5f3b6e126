import system { FakeLog, FakeStdout }

test "the demo ends at rest, with all the water that was there or was poured" {
  var stdout = FakeStdout.new()
  code = with Console = edit stdout, Log = FakeLog.new() { main() }
  expect code == 0
  expect stdout.out.utf8_lossy().lines().last()?.starts_with("166 units of water, 0 transfers")
    == true
}

test "the clock drips a unit of honey every four steps" {
  var world = World.from_picture(scene, materials, legend), rng = random.new(1)
  for _ in 0..40 { _ = world.step(rng.next()) }
  expect world.picture(legend).lines()[6..].sum(row => row.count("%")) == 10
}
