// The materials that the tests share.
import pour { Material, MaterialId, Point, Slope, World }

pub const sand: MaterialId = 0
pub const water: MaterialId = 1
pub const oil: MaterialId = 2

// Sand, water, oil, sawdust, gas, helium and mercury.
pub const legend = "swodghm"

pub const materials: List<Material> = [
  Material { phase: :powder(Slope { rise: 1, run: 1 }), density: 1600 },
  Material { phase: :liquid, density: 1000 },
  Material { phase: :liquid, density: 500 },
  Material { phase: :powder(Slope { rise: 2, run: 3 }), density: 600 },
  Material { phase: :gas, density: 5 },
  Material { phase: :gas, density: 1 },
  Material { phase: :liquid, density: 13_500 },
]

pub fn point(x: Int, y: Int) -> Point { Point { x, y } }

pub fn scene(picture: Str) -> World { World.from_picture(picture, materials, legend) }
