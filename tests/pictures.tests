import pour { PictureError, TableError, World }
import ./helpers { legend, materials, point, scene, water }

test "a long first row over many short ones is refused, without making room for them all" {
  expect scene(".".repeat(1_000_000) + "\n".repeat(1_000_000)) fails PictureError.uneven_row(1)
}

test "a picture's table is as long as ids allow" {
  symbols = List.filled_by(65_537, id => "{Char.of(u32(0x10000 + id)) else panic("it's a Char")}")
  table = List.filled(65_537, materials[water])
  world = World.from_picture(symbols[65_535], table[..65_536], symbols[..65_536].join(""))
  expect world.get(point(0, 0)) == :material(65_535)
  expect World.from_picture(
    symbols[65_536],
    table,
    symbols.join(""),
  ) fails TableError.too_many_materials
}

test "a byte order mark can start a picture, so it can't stand for a material" {
  expect scene("\u{feff}w.").picture(legend) == "w."
  expect World.from_picture(
    "\u{feff}.",
    [materials[water]],
    "\u{feff}",
  ) fails PictureError.bad_legend
}
