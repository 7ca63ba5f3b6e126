part of stability

pub proof fn stuck_is_layered(grid: Grid, table: Table) {
  require is_all_stuck(grid, table)
  claim is_layered(grid, table)

  prove every at: Point {
    if grid.has(at) {
      is_supported(grid, table, at) and is_supported(grid, table, Point { x: at.x, y: at.y + 1 })
    }
  }
}

pub proof fn stuck_keeps_slopes(grid: Grid, table: Table) {
  require is_all_stuck(grid, table)
  claim keeps_slopes(grid, table)

  prove every at: Point {
    if grid.get(at) is :material(material)
        and table.phase_in(grid.get(at)) is some(:powder(slope)) {
      View { grid, table, at, material, side: -1 }.keeps(slope)
        and View { grid, table, at, material, side: 1 }.keeps(slope)
    }
  } by {
    if grid.get(at) is :material(material)
        and table.phase_in(grid.get(at)) is some(:powder(slope)) {
      every_side(View { grid, table, at, material, side: -1 }, slope)
      every_side(View { grid, table, at, material, side: 1 }, slope)
    }
  }
}

spec fn View.is_of_stuck_powder(self, slope: Slope) -> Bool {
  @side.abs() == 1
    and @table.phase_in(:material(@material)) == :powder(slope)
    and every at: Point { is_held(@grid, @table, at, @side) }
}

proof fn every_side(view: View, slope: Slope) {
  require view.is_of_stuck_powder(slope)
  claim view.keeps(slope)

  prove every profile: Profile {
    if view.has_side(profile.drops) { is_within(profile.drops, slope) }
  } by {
    whole_side(view, slope, profile.drops)
  }
}

// A grain looks only as far as the first column that's no lower than the slope. The grain on that
// column answers for the rest, and the drop is rounded up only once.
proof fn whole_side(view: View, slope: Slope, drops: [Int]) {
  require view.is_of_stuck_powder(slope), view.has_side(drops)
  claim is_within(drops, slope)
  decreases drops.size

  if drops.size == 1 { return }

  // If the next column is no lower, it's a shelf already.
  if drops[1] != 0 { follow_ground(view, slope, drops, 1, 0) }

  prove every shelf in 1..drops.size {
    if is_shelf(drops, slope, shelf) { is_within(drops, slope) }
  } by {
    if shelf + 1 < drops.size {
      prove view.cell(shelf, drops[shelf]) == :material(view.material)
      next = View { ..view, at: Point { x: view.column(shelf), y: view.row(drops[shelf]) } }
      rest = drops[shelf..].map(drop => drop - drops[shelf])
      rest_of_side(view, next, drops, rest, shelf)
      whole_side(next, slope, rest)
    }
  }
}

spec fn is_shelf(drops: [Int], slope: Slope, distance: Int) -> Bool {
  drops.get(distance) is some(drop) and drop * slope.run <= distance * slope.rise
}

proof fn follow_ground(view: View, slope: Slope, drops: [Int], distance: Int, depth: Int) {
  require view.table.phase_in(:material(view.material)) == :powder(slope), view.has_side(drops)
  require 1 <= distance < drops.size, max(drops[distance - 1] - 1, 0) <= depth < drops[distance]
  require not view.finds_drop(distance, depth), depth * slope.run < distance * slope.rise
  claim is_within(drops, slope) or any shelf in 1..drops.size { is_shelf(drops, slope, shelf) }
  decreases (drops.size - distance, drops[distance] - depth)

  prove view.cell(0, 0) is not :wall and view.is_open(distance, depth)

  if depth + 1 < drops[distance] {
    follow_ground(view, slope, drops, distance, depth + 1)
  } else if distance + 1 < drops.size and not is_shelf(drops, slope, distance) {
    follow_ground(view, slope, drops, distance + 1, depth)
  }
}

proof fn rest_of_side(view: View, next: View, drops: [Int], rest: [Int], shelf: Int) {
  require view.has_side(drops), 1 <= shelf < drops.size
  require identical(next, View { ..view, at: next.at }), view.is_at(next.at, shelf, drops[shelf])
  require rest.size == drops.size - shelf,
    every i, drop in rest { drop == drops[shelf + i] - drops[shelf] }
  claim next.has_side(rest)

  prove every distance in 1..rest.size {
    every depth in max(rest[distance - 1] - 1, 0)..rest[distance] { next.is_open(distance, depth) }
  } by {
    prove view.is_open(shelf + distance, drops[shelf] + depth)
  }
}
