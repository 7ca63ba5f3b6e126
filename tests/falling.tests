import pour { Material, Transfer, World }
import ./helpers {
  after_steps, legend, materials, point, run, sand, sawdust, scene, water, with_density,
}

test "a column falls together, one cell a step" {
  expect after_steps("s\ns\n.\n.", 1) == ".\ns\ns\n."
}

test "a gas rises one cell a step, through air or water" {
  expect after_steps(".\n.\ng\ng", 1) == ".\ng\ng\n."
  expect after_steps("w\nw\nw\ng", 1) == "w\nw\ng\nw"
}

test "a transfer names what moved and what it displaced" {
  var world = scene("s\nw")
  expect world.step(0).transfers == [
    Transfer {
      from: point(0, 0),
      to: point(0, 1),
      material: sand,
      displaced: :material(water),
      cause: :fall,
    },
  ]
}

test "a gas's transfer is a rise, through air or water" (seed: u64) {
  var world = scene(each(".\ng", "w\ng"))
  expect world.step(seed).transfers.map(transfer => transfer.cause) == [:rise]
}

test "a stream of sand lifts a drop by only one cell a step" {
  expect after_steps("s\ns\ns\nw", 1) == "s\ns\nw\ns"
}

test "a tube sorts itself by density" {
  // Fog (f) is the denser of two gases, and the sawdust sinks in the oil but floats on the water.
  fog = Material { phase: :gas, density: 5 }
  table = with_density(materials, sawdust, 900) + [fog]
  (start, end) = each(
    ("m\ns\nw\no\n.\nf\ng", "g\nf\n.\no\nw\ns\nm"),
    ("m\nw\nd\no\n.\nf\ng", "g\nf\n.\no\nd\nw\nm"),
  )
  var world = World.from_picture(start, table, legend + "f")
  run(edit world, 30, 0)
  expect world.picture(legend + "f") == end
}

test "a heavy powder stays on top of a light one" { expect after_steps("s\nd", 5) == "s\nd" }

test "nothing slips between walls that touch at a corner" (seed: u64) {
  picture = each("s#\n#.", "w#\n#.", "#.\ng#", "#m\nw#")
  expect after_steps(picture, 5, seed) == picture
}
