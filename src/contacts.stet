// Finds the bodies of fluid that carry pressure, and the places where they touch.
import ./board { Board }
import ./grid { Grid, Point }
import ./materials { Cell, Table }
import ./runs { Run, Runs, Span }

// All the empty cells make up one body, so that empty space is never trapped.
pub const air = 0

// Cells of the body `giver` that the body `taker` could grow into.
pub data Contact {
  taker: Size,
  giver: Size,
  span: Span,
  // The potential energy that it adds to take one of them.
  cost: Int,
  // If grains float between the two bodies, the taker's unit goes on through them, and so lifts or
  // lowers them. This is how many rows it goes down, or up if it's negative.
  raft: Int = 0,
}

pub type Bodies {
  // What each body is made of.
  pub readonly contents: List<Cell>,
  // The body of each run, if it's in one.
  of_run: List<Size?>,
}

pub fn Bodies.find(board: Board, table: Table, runs: Runs) -> Bodies {
  is_member = runs.all.map(run => carries_pressure(board, table, run))
  leaders = runs.leaders(is_member)
  var contents: List<Cell> = [:empty], of_run = List<Size?>()
  for at, run in runs.all {
    if not is_member[at] {
      of_run.push(if run.cell is :empty { air } else { none })
    } else if leaders[at] < at {
      of_run.push(of_run[leaders[at]])
    } else {
      of_run.push(contents.size)
      contents.push(run.cell)
    }
  }

  Bodies { contents, of_run }
}

// A stream in free fall doesn't press on the pool below it. But a run that's only partly in flight
// does carry pressure, which lets deep water pour thickly over a ledge.
fn carries_pressure(board: Board, table: Table, run: Run) -> Bool {
  if not table.is_fluid(run.cell) { return false }
  for x in run.span.start..run.span.end {
    if not board.is_in_flight(Point { x, y: run.span.y }) { return true }
  }

  false
}

pub fn Bodies.contacts(self, grid: Grid, table: Table, runs: Runs) -> List<Contact> {
  var contacts = List<Contact>()
  @add_sides(table, runs, edit contacts)
  @add_layers(table, runs, edit contacts)
  @add_rafts(grid, table, runs, edit contacts)
  @add_vents(table, runs, edit contacts)
  contacts
}

// Where two bodies are side by side.
fn Bodies.add_sides(self, table: Table, runs: Runs, edit contacts: List<Contact>) {
  for at in 1..runs.all.size {
    left = @of_run[at - 1] else continue
    right = @of_run[at] else continue
    Span { y, start: x, .. } = runs.all[at].span
    if runs.all[at - 1].span.y != y or runs.all[at - 1].span.end != x { continue }
    contacts.push(@contact(table, left, right, Span { y, start: x, end: x + 1 }))
    contacts.push(@contact(table, right, left, Span { y, start: x - 1, end: x }))
  }
}

// Where one body lies on another.
fn Bodies.add_layers(self, table: Table, runs: Runs, edit contacts: List<Contact>) {
  for overlap in runs.overlaps {
    upper = @of_run[overlap.upper] else continue
    lower = @of_run[overlap.lower] else continue
    if upper == lower { continue }
    span = Span { y: runs.all[overlap.lower].span.y, start: overlap.start, end: overlap.end }
    contacts.push(@contact(table, upper, lower, span))
    contacts.push(@contact(table, lower, upper, Span { ..span, y: span.y - 1 }))
  }
}

// Where a column of grains floats between a liquid and something lighter. Without these, one grain
// of sawdust would cork a pipe, and a heap of it would ride on a pond without sinking in.
fn Bodies.add_rafts(self, grid: Grid, table: Table, runs: Runs, edit contacts: List<Contact>) {
  for overlap in runs.overlaps {
    lower = @of_run[overlap.lower] else continue
    Run { span, cell: liquid } = runs.all[overlap.lower]
    if not table.is_liquid(liquid) or not table.is_powder(runs.all[overlap.upper].cell) { continue }

    for x in overlap.start..overlap.end {
      var above = Point { x, y: span.y - 1 }, grains = 0, load = 0
      while table.is_powder(grid.get(above)) {
        load += table.weight(grid.get(above))
        grains += 1
        above = above.plus(0, -1)
      }

      // Grains that are against a ceiling can't be lifted, but they can sink away from it.
      upper = if runs.find(above) is some(run) { @of_run[run] else continue } else { air }
      (light, heavy) = (table.weight(@contents[upper]), table.weight(liquid))
      if light >= heavy { continue }
      lift = @contact(table, lower, upper, Span { y: above.y, start: x, end: x + 1 })
      sink = @contact(table, upper, lower, Span { y: span.y, start: x, end: x + 1 })
      contacts.push(Contact { ..lift, cost: lift.cost + load - grains * heavy, raft: grains })
      contacts.push(Contact { ..sink, cost: sink.cost - load + grains * light, raft: -grains })
    }
  }
}

// Empty space can always open at the top of a liquid or the bottom of a gas. Otherwise suction
// would keep a full tank with a lid from draining.
fn Bodies.add_vents(self, table: Table, runs: Runs, edit contacts: List<Contact>) {
  var vents = List<Span?>.filled(@contents.size, none)
  for at, run in runs.all {
    body = @of_run[at] else continue
    if vents[body] is none or not table.is_liquid(run.cell) { vents[body] = run.span }
  }

  for body, vent in vents {
    if body != air and vent is some(span) { contacts.push(@contact(table, air, body, span)) }
  }
}

fn Bodies.contact(self, table: Table, taker: Size, giver: Size, span: Span) -> Contact {
  gain = table.weight(@contents[taker]) - table.weight(@contents[giver])
  Contact { taker, giver, span, cost: gain * -span.y }
}
