import pour { Point, Surface }
import ./helpers { oil, point, points, scene, water }
import ./model
import ./trials { Trial }

test "each liquid has its own pools, and corners don't connect them" {
  var world = scene(".#.\no#.\nw#w\n#w#")
  expect world.step(0).pools.map(pool => (pool.material, pool.amount, pool.surface)) == [
    (oil, 1, some(Surface { top: 1, bottom: 1 })),
    (water, 1, none),
    (water, 1, some(Surface { top: 2, bottom: 2 })),
    (water, 1, none),
  ]
}

test "the pools are those that a flood fill finds" (seed: u64) {
  var trial = Trial.new(:thin, seed)
  pools = trial.step().pools
  Trial { world, table, .. } = trial

  regions = model.regions(world, (a, b) => a == b)
  var expected = Map<Int, List<Point>>()
  for at in points(world) {
    if world.get(at) is :material(id)
        and table[id].phase is :liquid
        and regions.get(at) is some(region) {
      expected.get_or_insert(region, []).push(at)
    }
  }

  expect pools.map(pool => model.cells_of(pool)) == expected.values()
  for pool in pools {
    cells = model.cells_of(pool)
    rows = cells.filter(at => world.get(point(at.x, at.y - 1)) is :empty).map(at => at.y)
    expect pool.amount == cells.size and world.get(cells[0]) == :material(pool.material)
    expect pool.surface?.top == rows.min() and pool.surface?.bottom == rows.max()
  }
}
