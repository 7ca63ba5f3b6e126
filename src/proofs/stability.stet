part of stability

pub proof fn stuck_is_layered(grid: Grid, table: Table) {
  require is_all_stuck(grid, table)
  claim is_layered(grid, table)

  prove every at: Point {
    if grid.has(at) {
      is_supported(grid, table, at) and is_supported(grid, table, Point { x: at.x, y: at.y + 1 })
    }
  }
}

pub proof fn stuck_keeps_slopes(grid: Grid, table: Table) {
  require is_all_stuck(grid, table)
  claim keeps_slopes(grid, table)

  prove every at: Point {
    if grid.get(at) is :material(material)
        and table.phase_in(grid.get(at)) is some(:powder(slope)) {
      View { grid, table, at, material, side: -1 }.keeps(slope)
        and View { grid, table, at, material, side: 1 }.keeps(slope)
    }
  } by {
    if grid.get(at) is :material(material)
        and table.phase_in(grid.get(at)) is some(:powder(slope)) {
      every_side(View { grid, table, at, material, side: -1 }, slope)
      every_side(View { grid, table, at, material, side: 1 }, slope)
    }
  }
}

spec fn View.is_of_stuck_powder(self, slope: Slope) -> Bool {
  @side.abs() == 1
    and @table.phase_in(:material(@material)) == :powder(slope)
    and every at: Point { cannot_slide(@grid, @table, at, @side) }
}

proof fn every_side(view: View, slope: Slope) {
  require view.is_of_stuck_powder(slope)
  claim view.keeps(slope)

  prove every profile: Profile {
    if view.has_side(profile.descents) { is_within(profile.descents, slope) }
  } by {
    whole_side(view, slope, profile.descents)
  }
}

// A grain looks only as far as the first column that's no lower than the slope. The grain on that
// column answers for the rest, and the descent is rounded up only once.
proof fn whole_side(view: View, slope: Slope, descents: [Int]) {
  require view.is_of_stuck_powder(slope), view.has_side(descents)
  claim is_within(descents, slope)
  decreases descents.size

  if descents.size == 1 { return }

  // If the next column is no lower, it's a shelf already.
  if descents[1] != 0 { follow_ground(view, slope, descents, 1, 0) }

  prove every shelf in 1..descents.size {
    if is_shelf(descents, slope, shelf) { is_within(descents, slope) }
  } by {
    if shelf + 1 < descents.size {
      prove view.cell(shelf, descents[shelf]) == :material(view.material)
      next = View { ..view, at: Point { x: view.column(shelf), y: view.row(descents[shelf]) } }
      rest = descents[shelf..].map(descent => descent - descents[shelf])
      rest_of_side(view, next, descents, rest, shelf)
      whole_side(next, slope, rest)
    }
  }
}

spec fn is_shelf(descents: [Int], slope: Slope, distance: Int) -> Bool {
  descents.get(distance) is some(descent) and descent * slope.run <= distance * slope.rise
}

proof fn follow_ground(view: View, slope: Slope, descents: [Int], distance: Int, depth: Int) {
  require view.table.phase_in(:material(view.material)) == :powder(slope), view.has_side(descents)
  require 1 <= distance < descents.size,
    max(descents[distance - 1] - 1, 0) <= depth < descents[distance]
  require not view.finds_way_down(distance, depth), depth * slope.run < distance * slope.rise
  claim is_within(descents, slope)
    or any shelf in 1..descents.size { is_shelf(descents, slope, shelf) }
  decreases (descents.size - distance, descents[distance] - depth)

  prove view.cell(0, 0) is not :wall and view.is_open(distance, depth)

  if depth + 1 < descents[distance] {
    follow_ground(view, slope, descents, distance, depth + 1)
  } else if distance + 1 < descents.size and not is_shelf(descents, slope, distance) {
    follow_ground(view, slope, descents, distance + 1, depth)
  }
}

proof fn rest_of_side(view: View, next: View, descents: [Int], rest: [Int], shelf: Int) {
  require view.has_side(descents), 1 <= shelf < descents.size
  require identical(next, View { ..view, at: next.at }), view.is_at(next.at, shelf, descents[shelf])
  require rest.size == descents.size - shelf,
    every i, descent in rest { descent == descents[shelf + i] - descents[shelf] }
  claim next.has_side(rest)

  prove every distance in 1..rest.size {
    every depth in max(rest[distance - 1] - 1, 0)..rest[distance] { next.is_open(distance, depth) }
  } by {
    prove view.is_open(shelf + distance, descents[shelf] + depth)
  }
}
