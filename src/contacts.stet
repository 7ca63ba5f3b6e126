// Finds the bodies of fluid that carry pressure, and the places where they touch.
import ./board { Board }
import ./grid { Point }
import ./materials { Cell, Table }
import ./runs { Run, Runs, Span }

// All the empty cells make up one body, so that empty space is never trapped.
pub const air = 0

// Cells of the body `giver` that the body `taker` could grow into.
pub data Contact {
  taker: Size,
  giver: Size,
  span: Span,
  // The potential energy that it adds to take one of them.
  cost: Int,
}

pub type Bodies {
  // What each body is made of.
  pub readonly contents: List<Cell>,
  // The body of each run, if it's in one.
  of_run: List<Size?>,
}

pub fn Bodies.find(board: Board, table: Table, runs: Runs) -> Bodies {
  is_member = runs.all.map(run => carries_pressure(board, table, run))
  leaders = runs.leaders(is_member)
  var contents: List<Cell> = [:empty], of_run = List<Size?>()
  for at, run in runs.all {
    if not is_member[at] {
      of_run.push(if run.cell is :empty { air } else { none })
    } else if leaders[at] < at {
      of_run.push(of_run[leaders[at]])
    } else {
      of_run.push(contents.size)
      contents.push(run.cell)
    }
  }

  Bodies { contents, of_run }
}

// A stream in free fall doesn't press on the pool below it. But a run that's only partly in flight
// does carry pressure, which lets deep water pour thickly over a ledge.
fn carries_pressure(board: Board, table: Table, run: Run) -> Bool {
  if not table.is_fluid(run.cell) { return false }
  for x in run.span.start..run.span.end {
    if not board.is_in_flight(Point { x, y: run.span.y }) { return true }
  }

  false
}

pub fn Bodies.contacts(self, table: Table, runs: Runs) -> List<Contact> {
  var contacts = List<Contact>()
  @add_sides(table, runs, edit contacts)
  @add_layers(table, runs, edit contacts)
  @add_vents(table, runs, edit contacts)
  contacts
}

// Where two bodies are side by side.
fn Bodies.add_sides(self, table: Table, runs: Runs, edit contacts: List<Contact>) {
  for at in 1..runs.all.size {
    left = @of_run[at - 1] else continue
    right = @of_run[at] else continue
    Span { y, start: x, .. } = runs.all[at].span
    if runs.all[at - 1].span.y != y or runs.all[at - 1].span.end != x { continue }
    contacts.push(@contact(table, left, right, Span { y, start: x, end: x + 1 }))
    contacts.push(@contact(table, right, left, Span { y, start: x - 1, end: x }))
  }
}

// Where one body lies on another.
fn Bodies.add_layers(self, table: Table, runs: Runs, edit contacts: List<Contact>) {
  for overlap in runs.overlaps {
    upper = @of_run[overlap.upper] else continue
    lower = @of_run[overlap.lower] else continue
    if upper == lower { continue }
    span = Span { y: runs.all[overlap.lower].span.y, start: overlap.start, end: overlap.end }
    contacts.push(@contact(table, upper, lower, span))
    contacts.push(@contact(table, lower, upper, Span { ..span, y: span.y - 1 }))
  }
}

// Empty space can always open at the top of a liquid or the bottom of a gas. Otherwise suction
// would keep a full tank with a lid from draining.
fn Bodies.add_vents(self, table: Table, runs: Runs, edit contacts: List<Contact>) {
  var vents = List<Span?>.filled(@contents.size, none)
  for at, run in runs.all {
    body = @of_run[at] else continue
    if vents[body] is none or not table.is_liquid(run.cell) { vents[body] = run.span }
  }

  for body, vent in vents {
    if body != air and vent is some(span) { contacts.push(@contact(table, air, body, span)) }
  }
}

fn Bodies.contact(self, table: Table, taker: Size, giver: Size, span: Span) -> Contact {
  gain = table.weight(@contents[taker]) - table.weight(@contents[giver])
  Contact { taker, giver, span, cost: gain * -span.y }
}
