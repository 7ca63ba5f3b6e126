import pour { Material, Point, Viscosity, World }
import ./helpers { legend, materials, oil, point, sand, sawdust, scene, steam, water }

test "a unit goes only into an empty cell" {
  var world = scene("#.s")
  expect world.add(point(1, 0), water)
  expect not world.add(point(each(-1, 0, 1, 2, 3, Int.max_value()), 0), oil)
  expect world.picture(legend) == "#ws"
  expect world.amount(water) == 1 and world.amount(oil) == 0
}

test "removing takes a unit, and leaves a wall" {
  var world = scene("#.s")
  expect world.remove(point(2, 0)) == sand
  expect world.remove(point(each(-1..4), 0)) is none
  expect world.picture(legend) == "#.."
}

test "a wall never buries a unit, and the edge can't be knocked down" {
  var world = scene("#.s")
  expect world.add_wall(point(1, 0)) and not world.add_wall(point(2, 0))
  expect world.remove_wall(point(0, 0)) and not world.remove_wall(point(2, 0))
  expect not world.remove_wall(point(0, 1)) and world.get(point(0, 1)) == :wall
  expect world.picture(legend) == ".#s"
}

test "a gas has to be lighter than what falls" {
  // It ties with the lightest.
  fog = Material { phase: :gas, density: materials[sawdust].density }
  expect World.new(1, 1, materials + [fog]) fails :gas_too_dense(8)
}

test "a viscosity is from 1 to 1,000" {
  honey = Material { phase: :liquid, density: 1400, viscosity: each(Viscosity(1), 1000) }
  expect World.new(1, 1, [honey]).width() == 1
  expect Viscosity.of(each(0, 1001)) is none
}

test "only a liquid can have a viscosity" {
  sticky = Material { ..materials[each(sand, steam)], viscosity: 10 }
  expect World.new(1, 1, materials + [sticky]) fails :not_a_liquid(8)
}

test "a table is as long as ids allow" {
  var world = World.new(1, 1, List.filled(65_536, materials[water]))
  expect world.add(point(0, 0), 65_535)
  expect World.new(1, 1, List.filled(65_537, materials[water])) fails :too_many_materials
}

test "a bad picture is refused" {
  expect scene("..\n.") fails pour.PictureError.uneven_row(1)
  expect scene("..\n.?") fails pour.PictureError.unknown_symbol(Point { x: 1, y: 1 })
  expect scene(".").picture(each("sw", "swodgmhs", "swodgmh#", "swodgmhyx")) fails :bad_legend
}
