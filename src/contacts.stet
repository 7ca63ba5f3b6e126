// Finds the bodies of fluid that carry pressure, and the places where they touch.
import ./board { Board }
import ./energy
import ./grid { Grid, Point }
import ./materials { Cell, Table }
import ./paths { connects }
import ./regions { has_grains_between, is_outlet, presses_on, same_region }
import ./runs { Run, Runs, Span, along, enter }

part proofs/contacts

// All the empty cells make up one body, so that empty space is never trapped.
pub const air = 0

// Cells of the body `giver` that the body `taker` could grow into.
pub data Contact {
  taker: Size,
  giver: Size,
  span: Span,
  // The potential energy that it adds to take one of them.
  cost: Int,
  // If grains float between the two bodies, the taker's unit goes on through them, and so lifts or
  // lowers them. This is how many rows it goes down, or up if it's negative.
  raft: Int = 0,
}

pub type Bodies {
  // What each body is made of.
  pub readonly contents: List<Cell>,
  // The body of each run, if it's in one.
  of_run: List<Size?>,
  pub readonly runs: Runs,
  // A cell of each body. The air's means nothing.
  origins: ProofOnly<List<Point>>,
  pub readonly table: ProofOnly<Table>,
}
  claim are_reached(@runs, @origins, @of_run) and @of_run.size == @runs.all.size
  claim are_contents(@runs, @table, @contents, @of_run)
    and @runs.grid.has_materials_below(@table.size())

pub fn Bodies.find(board: Board, table: Table) -> Bodies {
  proved require board.grid.has_materials_below(table.size())
  claim never panics
  claim result.are_of(board.grid, table)

  runs = Runs.of(board.grid)
  prove every run in runs.all { runs.grid.get(run.span.first()) == run.cell }
  is_member = runs.all.map(run => carries_pressure(board, table, run))
  leaders = runs.leaders(is_member)
  var contents: List<Cell> = [:empty], of_run = List<Size?>()
  spec var origins: List<Point> = [Point { x: 0, y: 0 }]
  for at, run in runs.all {
    invariant of_run.size == at
      and origins.size == contents.size
      and are_reached(runs, origins, of_run)
    invariant are_contents(runs, table, contents, of_run)

    if not is_member[at] {
      of_run.push(if run.cell is :empty { air } else { none })
    } else if leaders[at] < at {
      proof follows_leader(runs, origins, of_run, leaders[at], at)
      of_run.push(of_run[leaders[at]])
    } else {
      proof starts_body(runs.grid, run)
      spec origins = origins + [run.span.first()]
      of_run.push(contents.size)
      contents.push(run.cell)
    }
  }

  Bodies { contents, of_run, runs, origins: proof_only(origins), table: proof_only(table) }
}

// A stream in free fall doesn't press on the pool below it. But a run that's only partly in flight
// does carry pressure, which lets deep water pour thickly over a ledge.
fn carries_pressure(board: Board, table: Table, run: Run) -> Bool {
  claim if result { table.phase_in(run.cell) is some(:liquid | :gas) }

  if not table.is_fluid(run.cell) { return false }
  for x in run.span.start..run.span.end {
    if not board.is_in_flight(Point { x, y: run.span.y }) { return true }
  }

  false
}

pub fn Bodies.contacts(self, grid: Grid, table: Table) -> List<Contact> {
  proved require @are_of(grid, table)
  claim never panics except [energy.to_lift, energy.add]
  claim terminates
  claim @can_use(result)

  var contacts = List<Contact>()
  @add_sides(table, edit contacts)
  @add_layers(table, edit contacts)
  @add_rafts(grid, table, edit contacts)
  @add_vents(table, edit contacts)
  contacts
}

// Gives each cell of a thick body's contacts a contact of its own, since each needs its own lane.
pub fn Bodies.split_thick(self, table: Table, contacts: [Contact]) -> List<Contact> {
  proved require @can_use(contacts), identical(table, @table)
  claim never panics
  claim @can_use(result)

  var split = List<Contact>()
  for contact in contacts {
    (taker, giver) = (@contents[contact.taker], @contents[contact.giver])
    if table.viscosity(taker) is none and table.viscosity(giver) is none {
      split.push(contact)
      continue
    }

    for x in contact.span.start..contact.span.end {
      split.push(Contact { ..contact, span: Span.of(Point { x, y: contact.span.y }) })
    }
  }

  split
}

// The body that a cell was in when the bodies were found.
pub fn Bodies.body_of(self, at: Point) -> Size? {
  claim never panics
  claim if result is some(body) { @body_at(at) == body and body < @contents.size }

  @of_run[try @runs.find(at)]
}

pub fn Bodies.spans_of(self, is_chosen: [Bool]) -> List<Span> {
  proved require is_chosen.size == @contents.size
  claim never panics
  claim every span in result { span.is_inside(@runs.grid) }

  var spans = List<Span>()
  for at, run in @runs.all {
    if @of_run[at] is some(body) and is_chosen[body] { spans.push(run.span) }
  }

  spans
}

// Where two bodies are side by side.
fn Bodies.add_sides(self, table: Table, edit contacts: List<Contact>) {
  proved require @can_use(contacts), identical(table, @table)
  claim never panics except [energy.to_lift]
  claim @can_use(contacts)

  for at in 1..@runs.all.size {
    left = @of_run[at - 1] else continue
    right = @of_run[at] else continue
    Span { y, start: x, .. } = @runs.all[at].span
    if @runs.all[at - 1].span.y != y or @runs.all[at - 1].span.end != x { continue }
    proof press(self, left, Point { x: x - 1, y }, Point { x, y })
    proof press(self, right, Point { x, y }, Point { x: x - 1, y })
    contacts.push(@contact(table, left, right, Span.of(Point { x, y })))
    contacts.push(@contact(table, right, left, Span.of(Point { x: x - 1, y })))
  }
}

// Where one body lies on another.
fn Bodies.add_layers(self, table: Table, edit contacts: List<Contact>) {
  proved require @can_use(contacts), identical(table, @table)
  claim never panics except [energy.to_lift]
  claim @can_use(contacts)

  for overlap in @runs.overlaps {
    upper = @of_run[overlap.upper] else continue
    lower = @of_run[overlap.lower] else continue
    if upper == lower { continue }
    span = Span { y: @runs.all[overlap.lower].span.y, start: overlap.start, end: overlap.end }
    proof press_across(self, overlap.upper, overlap.lower, span)
    proof press_across(self, overlap.lower, overlap.upper, Span { ..span, y: span.y - 1 })
    contacts.push(@contact(table, upper, lower, span))
    contacts.push(@contact(table, lower, upper, Span { ..span, y: span.y - 1 }))
  }
}

// Where a column of grains floats between a liquid and something lighter. Without these, one grain
// of sawdust would cork a pipe, and a heap of it would ride on a pond without sinking in.
fn Bodies.add_rafts(self, grid: Grid, table: Table, edit contacts: List<Contact>) {
  proved require @can_use(contacts), @are_of(grid, table)
  claim never panics except [energy.to_lift, energy.add]
  claim @can_use(contacts)

  for overlap in @runs.overlaps {
    lower = @of_run[overlap.lower] else continue
    Run { span, cell: liquid } = @runs.all[overlap.lower]
    prove grid.get(@runs.all[overlap.upper].span.first()) == @runs.all[overlap.upper].cell
    if not table.is_liquid(liquid) or not table.is_powder(@runs.all[overlap.upper].cell) {
      continue
    }

    for x in overlap.start..overlap.end {
      @add_raft(grid, table, lower, Point { x, y: span.y }, edit contacts)
    }
  }
}

// `below` is the cell of the body `lower` that the grains float on.
fn Bodies.add_raft(
  self,
  grid: Grid,
  table: Table,
  lower: Size,
  below: Point,
  edit contacts: List<Contact>,
) {
  proved require @can_use(contacts), @are_of(grid, table), @body_at(below) == lower
  claim never panics except [energy.to_lift, energy.add]
  claim @can_use(contacts)

  var top = below, load = 0
  while table.is_powder(grid.get(top.plus(0, -1))) {
    invariant top.x == below.x
      and 0 <= top.y <= below.y
      and has_grains_between(grid, table, below, top.plus(0, -1))
    invariant load >= 0
    decreases top.y

    top = top.plus(0, -1)
    prove every at: Point {
      if at.x == top.x and at.y == top.y { grid.get(at) == grid.get(top) }
    }

    load = energy.add(load, table.weight(grid.get(top)))
  }

  // Grains that are against a ceiling can't be lifted, but they can sink away from it.
  (above, grains) = (top.plus(0, -1), below.y - top.y)
  run_above = @runs.find(above)
  upper = if run_above is some(run) { @of_run[run] else return } else { air }
  (light, heavy) = (table.weight(@contents[upper]), table.weight(@contents[lower]))
  if light >= heavy { return }

  proof whole_raft(self, below, above)
  if run_above is not none {
    proof press(self, lower, below, above)
    proof press(self, upper, above, below)
    lift = @contact(table, lower, upper, Span.of(above))
    lifting = energy.add(load, energy.to_lift(heavy, -grains))
    contacts.push(Contact { ..lift, cost: energy.add(lift.cost, lifting), raft: grains })
  }

  sink = @contact(table, upper, lower, Span.of(below))
  sinking = energy.add(-load, energy.to_lift(light, grains))
  contacts.push(Contact { ..sink, cost: energy.add(sink.cost, sinking), raft: -grains })
}

// Empty space can always open at the top of a liquid or the bottom of a gas. Otherwise suction
// would keep a full tank with a lid from draining. A thick liquid has a vent under each of its
// other lids too, or closed pipes would start to drain one a beat.
fn Bodies.add_vents(self, table: Table, edit contacts: List<Contact>) {
  proved require @can_use(contacts), identical(table, @table)
  claim never panics except [energy.to_lift]
  claim @can_use(contacts)

  is_lidded = @find_lids(table)
  var outermost = List<Span?>.filled(@contents.size, none), under_lids = List<Contact>()
  for at, run in @runs.all {
    invariant @can_use(under_lids) and every body, vent in outermost {
      if vent is some(span) { @meet_at(air, body, span, 0) }
    }

    body = @of_run[at] else continue
    if body == air { continue }
    if outermost[body] is none or not table.is_liquid(run.cell) {
      outermost[body] = run.span
    } else if is_lidded[at] {
      under_lids.push(@contact(table, air, body, run.span))
    }
  }

  for body, vent in outermost {
    if vent is some(span) { contacts.push(@contact(table, air, body, span)) }
  }

  contacts.append(under_lids)
}

// For each run, whether it's of a thick liquid, and has nothing but wall above it.
fn Bodies.find_lids(self, table: Table) -> List<Bool> {
  proved require identical(table, @table)
  claim never panics
  claim result.size == @runs.all.size

  if not table.has_thick_liquid() { return List.filled(@runs.all.size, false) }

  prove every run in @runs.all { @runs.grid.get(run.span.first()) == run.cell }
  var is_lidded = @runs.all.map(run => table.viscosity(run.cell) is not none)

  // Walls have no runs, so any overlap is with something else.
  for overlap in @runs.overlaps { is_lidded[overlap.lower] = false }
  is_lidded
}

fn Bodies.contact(self, table: Table, taker: Size, giver: Size, span: Span) -> Contact {
  proved require taker < @contents.size,
    giver < @contents.size,
    span.y >= 0,
    identical(table, @table)
  claim never panics except [energy.to_lift]

  gain = table.weight(@contents[taker]) - table.weight(@contents[giver])
  Contact { taker, giver, span, cost: energy.to_lift(gain, -span.y) }
}

pub spec fn Bodies.are_of(self, grid: Grid, table: Table) -> Bool {
  identical(@runs.grid, grid) and identical(@table, table)
}

// Whether a cell is in a body's region. The air is anywhere.
pub spec fn Bodies.holds(self, body: Size, at: Point) -> Bool {
  body == air or (body < @origins.size and same_region(@runs.grid, @origins[body], at))
}

// Whether a body presses on a cell. The air presses on all of them.
pub spec fn Bodies.reaches(self, body: Size, at: Point) -> Bool {
  body == air or (body < @origins.size and presses_on(@runs.grid, @table, @origins[body], at))
}

pub spec fn Bodies.can_use(self, contacts: [Contact]) -> Bool {
  every contact in contacts {
    @meet_at(contact.taker, contact.giver, contact.span, contact.raft)
  }
}

pub spec fn Bodies.meet_at(self, taker: Size, giver: Size, span: Span, raft: Int) -> Bool {
  opaque
  taker != giver
    and max(taker, giver) < @contents.size
    and span.is_inside(@runs.grid)
    and every at: Point {
      if span.holds(at) {
        @reaches(taker, at) and @body_at(at) == giver and @has_raft(at, raft)
      }
    }
}

pub spec fn Bodies.body_at(self, at: Point) -> Size? {
  opaque

  claim if result is some(body) {
    @contents.get(body) == @runs.grid.get(at)
      and @runs.grid.get(at) is not :wall
      and @holds(body, at)
  }

  claim every i, run in @runs.all {
    if run.span.holds(at) { result == @of_run[i] }
  }

  if @runs.grid.get(at) is :wall { none } else { @of_run[@runs.position_of(at)] }
}

// Whether the column of grains that starts next to a cell ends `raft` rows from it.
pub spec fn Bodies.has_raft(self, at: Point, raft: Int) -> Bool {
  (top, bottom) = if raft > 0 { (at.y + 1, at.y + raft) } else { (at.y + raft, at.y - 1) }
  raft == 0
    or (@are_grains(at.x, top, bottom)
      and not @is_grain(at.x, top - 1)
      and not @is_grain(at.x, bottom + 1))
}

pub spec fn Bodies.are_grains(self, x: Int, top: Int, bottom: Int) -> Bool {
  every y in top..bottom + 1 { @is_grain(x, y) }
}

pub spec fn Bodies.is_grain(self, x: Int, y: Int) -> Bool {
  opaque
  @table.phase_in(@runs.grid.cell(x, y)) is some(:powder(_))
}
