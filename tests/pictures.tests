import pour { PictureError, TableError, World }
import ./helpers { legend, materials, point, points, scene, water }
import ./trials { Trial }

test "a long first row over many short ones is refused, without making room for them all" {
  expect scene(".".repeat(1_000_000) + "\n".repeat(1_000_000)) fails PictureError.uneven_row(1)
}

test "a picture's table is as long as ids allow" {
  symbols = List.filled_by(65_537, id => "{Char.of(u32(0x10000 + id)) else panic("it's a Char")}")
  table = List.filled(65_537, materials[water])
  world = World.from_picture(symbols[65_535], table[..65_536], symbols[..65_536].join(""))
  expect world.get(point(0, 0)) == :material(65_535)
  expect World.from_picture(
    symbols[65_536],
    table,
    symbols.join(""),
  ) fails TableError.too_many_materials
}

test "a byte order mark can start a picture, so it can't stand for a material" {
  expect scene("\u{feff}w.").picture(legend) == "w."
  expect World.from_picture(
    "\u{feff}.",
    [materials[water]],
    "\u{feff}",
  ) fails PictureError.bad_legend
}

test "a symbol is either refused, or read back as it was drawn in every corner" {
  var world = World.new(2, 2, [materials[water]]), refused = List<Char>()
  for at in points(world) { expect world.add(at, 0) }

  // Every line ending, space and mark is in the first plane.
  for code in 0..0x10000 {
    symbol = Char.of(u32(code)) else continue
    picture = world.picture("{symbol}") catch _ {
      refused.push(symbol)
      continue
    }

    expect World.from_picture(picture, [materials[water]], "{symbol}").picture("w") == "ww\nww"
  }

  expect refused == ['\n', '\r', '#', '.', '\u{feff}']
}

test "a world's picture reads back as the same cells" (seed: u64) {
  Trial { world, table, .. } = Trial.new(:thin, seed)
  symbols = legend[..table.size]
  read_back = World.from_picture(world.picture(symbols), table, symbols)
  expect points(read_back) == points(world)
  expect points(world).all(at => read_back.get(at) == world.get(at))
}
