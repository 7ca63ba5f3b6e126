// The table of materials, and what a cell can hold.

// A material's position in the table that its world was made with.
pub type MaterialId = u16

pub const max_materials = 1 << 16

// A cell holds at most one unit of one material.
pub type Cell = empty | wall | material(MaterialId)

// Any unit will do, but empty space counts as one unit denser than the table's densest gas.
pub type Density = u32 where it >= 1

pub type SlopeLength = u16 where it >= 1

// The steepest side that a pile keeps: `rise` cells up for every `run` cells across.
pub data Slope { rise: SlopeLength, run: SlopeLength }

pub type Phase = powder(Slope) | liquid | gas

// How many steps a thick liquid takes to move by one cell, unless it's in free fall.
pub type Viscosity = u16 where 1 <= it <= 1000

// Only a liquid can have a viscosity, and one that does is called thick.
pub data Material { phase: Phase, density: Density, viscosity: Viscosity? = none }

pub table Pull | dy: Int {
  down         | 1
  up           | -1
}

pub type TableError = too_many_materials | gas_too_dense(MaterialId) | not_a_liquid(MaterialId)

TableError is Shown {
  fn text(self) -> Text {
    match self {
      :too_many_materials => "a table holds at most 65,536 materials"
      :gas_too_dense(id) => "gas {id} has to be less dense than every liquid and powder"
      :not_a_liquid(id) => "material {id} can't have a viscosity, since it isn't a liquid"
    }
  }
}

// `densest_gas` is 0 if there is no gas.
pub type Table { materials: List<Material>, densest_gas: u32, is_any_thick: Bool }
  claim @materials.size <= max_materials
  claim every material in @materials { material.viscosity is none or material.phase is :liquid }
  claim @is_any_thick == @materials.any(material => material.viscosity is not none)
  claim every gas in @materials {
    every other in @materials {
      if gas.phase is :gas and other.phase is not :gas { gas.density < other.density }
    }
  }

pub fn Table.new(materials: [Material]) -> Table fails TableError {
  if materials.size > max_materials { fail :too_many_materials }

  // Every gas rises and all else falls, so such a gas would end up on top of something lighter.
  lightest_falling = materials.filter(m => m.phase is not :gas).map(m => m.density).min()
  for id, material in materials {
    if material.phase is :gas and lightest_falling is some(limit) and material.density >= limit {
      fail :gas_too_dense(u16(id))
    }

    if material.viscosity is not none and material.phase is not :liquid {
      fail :not_a_liquid(u16(id))
    }
  }

  gas_densities = materials.filter(m => m.phase is :gas).map(m => u32(m.density))
  is_any_thick = materials.any(m => m.viscosity is not none)
  Table { materials, densest_gas: gas_densities.max() else 0, is_any_thick }
}

pub fn Table.size(self) -> Size { @materials.size }

pub fn Table.phase(self, id: MaterialId) -> Phase { @materials[id].phase }

pub fn Table.has_gas(self) -> Bool { @densest_gas > 0 }

pub fn Table.has_thick_liquid(self) -> Bool { @is_any_thick }

// This is none unless the cell holds a thick liquid.
pub fn Table.viscosity(self, cell: Cell) -> Viscosity? {
  :material(id) = cell else return none
  @materials[id].viscosity
}

// The way that a material goes when nothing stops it.
pub fn Table.pull(self, id: MaterialId) -> Pull {
  if @phase(id) is :gas { :up } else { :down }
}

// Whether a unit of `mover` can take the place of what's in `cell`. Grains lock together, so no
// powder sinks through another, and a gas can't push one aside.
pub fn Table.can_displace(self, mover: MaterialId, cell: Cell) -> Bool {
  claim result == @gives_way(cell, mover)

  :material(other) = cell else return cell is :empty
  is_lighter = @materials[other].density < @materials[mover].density
  is_heavier = @materials[other].density > @materials[mover].density
  match @phase(mover) {
    :liquid => is_lighter
    :powder(_) => is_lighter and @phase(other) is not :powder(_)
    :gas => is_heavier and @phase(other) is not :powder(_)
  }
}

pub fn Table.is_powder(self, cell: Cell) -> Bool {
  claim result == (@phase_in(cell) is some(:powder(_)))

  cell is :material(id) and @phase(id) is :powder(_)
}

pub fn Table.is_liquid(self, cell: Cell) -> Bool {
  claim result == (@phase_in(cell) == :liquid)

  cell is :material(id) and @phase(id) is :liquid
}

pub fn Table.is_fluid(self, cell: Cell) -> Bool {
  cell is :material(id) and @phase(id) is :liquid | :gas
}

// How much heavier a cell is than an empty one. This is below zero for a gas.
pub fn Table.weight(self, cell: Cell) -> Int {
  :material(id) = cell else return 0
  density = Int(@materials[id].density)
  if @phase(id) is :gas { density - @densest_gas - 1 } else { density }
}

pub spec fn Table.material_in(self, cell: Cell) -> Material? {
  :material(id) = cell else return none
  @materials.get(id)
}

pub spec fn Table.phase_in(self, cell: Cell) -> Phase? { @material_in(cell)?.phase }

// Whether `mover` can move into a cell.
pub spec fn Table.gives_way(self, cell: Cell, mover: MaterialId) -> Bool {
  other = @material_in(cell) else return cell is :empty
  unit = @materials.get(mover) else return false
  (unit.phase is :liquid or other.phase is not :powder(_))
    and if unit.phase is :gas { other.density > unit.density } else { other.density < unit.density }
}
