# pour
This is a Stet package that pours powders, liquids and gases through a grid. It's for sandbox games and animated diagrams. You bring a grid of walls, a table of materials and some random numbers, and each step tells you what moved and what has come to rest. Powders pile at their own slopes, heavy things sink, gases rise, honey creeps, and pressure pushes water up the far side of a bent pipe. No unit is ever made or lost.

## A first program
Make a project, and add this package to it:

```sh
stet new pond tool empty
cd pond
stet add PATH/TO/THIS/FOLDER local/pour
```

Put this in src/main.stet. It fills one arm of a bent pipe with water, puts a grain of sawdust in the other, and steps until everything is at rest.

```stet
import random
import local/pour { Material, Point, Slope, World }

fn main() {
  materials = [
    Material { phase: :liquid, density: 1000 },  // 0: water
    Material { phase: :powder(Slope { rise: 2, run: 3 }), density: 300 },  // 1: sawdust
  ]

  pipe = """
    ~##.
    ~##.
    ~##.
    ~##.
    ~~~~
    """

  var world = World.from_picture(pipe, materials, "~="), rng = random.new(1)
  _ = world.add(Point { x: 3, y: 0 }, 1)  // Put a grain into the empty arm.
  while not world.step(rng.next()).is_at_rest {}
  Console.print(world.picture("~="))
}
```

Then `stet run src/main.stet` prints the pipe, with the water level and the grain afloat:

```text
.##.
.##=
~##~
~##~
~~~~
```

A game does the same, but takes one step for each frame, and makes its edits between steps. To watch a larger scene in a terminal, run `stet run demo/main.stet` in this folder.

## The calls
A cell is empty, a wall, or one unit of a material. A material is known by its position in your table. (0, 0) is the top left, and everything outside the grid is wall.

- `World.new(width, height, materials)` makes an empty world.
- `World.from_picture(text, materials, legend)` reads a world from text, and `picture(legend)` draws one. A `#` is a wall, a `.` is empty, and the legend has a character for each material.
- `add(at, material)` and `add_wall(at)` fill an empty cell. They return false if the cell isn't empty, as when a stream backs up to your tap.
- `force_wall(at)` builds a wall even if the cell holds a unit, and moves that unit aside. See "Valves and dams".
- `remove(at)` empties a cell of its unit, and `remove_wall(at)` empties one of its wall.
- `get(at)`, `amount(material)`, `width()` and `height()` read the world.
- `step(random_number)` moves everything, and returns a `Report`. Give it a new u64 each time. The same numbers give the same run.

A material has a `density` and a `phase`, which is `:liquid`, `:gas` or `:powder(Slope { rise, run })`. A table can hold 65,536 of them, and each gas has to be less dense than every liquid and powder. Use real densities, such as 1 for steam, 800 for oil and 1000 for water. Small ranks such as 1, 2 and 4 sort in the right order, but balance poorly under a gas, since empty space counts as one unit denser than the densest gas.

A `Report` has four fields:
- `transfers` lists each move in order. A transfer has the cells `from` and `to`, the `material` that moved, what it `displaced`, and its `cause`, which is `:fall`, `:rise`, `:slide` or `:pressure`. It swaps two cells, so do the same to carry your own colors or temperatures along.
- `pools` lists each connected body of one liquid, so oil that lies on water is two pools. A pool has its `material`, its `amount`, its cells as `spans` of rows, the `top` and `bottom` rows of its open `surface`, and whether it `is_at_rest`. A surface is open only if the cell above it is empty.
- `resting_areas` lists the squares of 16 by 16 cells in which nothing moved in this step, nothing can fall, rise or slide, nothing is waiting for a thick liquid, and every pool is at rest. Something that arrives from elsewhere can wake one.
- `is_at_rest` says whether every area is at rest. If so, you can stop stepping until your next edit. A step with no transfers isn't enough, since a thick liquid pauses between moves.

The package also exports `Grid`, `Table` and `Pull`, but only for its claims, so you won't need them. NOTES.md has the finer rules of movement.

## Valves and dams
`force_wall(at)` shuts a valve on a full pipe, or draws a dam across a lake, without losing a unit. It returns a `WallOutcome`:

| Outcome | What happened |
|-|-|
| `:built(some(to))` | The wall is built, and the unit that was there is at `to`. Carry its color along now, since the next step's transfers don't repeat this move. |
| `:built(none)` | The cell was empty, and now has a wall. |
| `:refused` | Nothing changed. The cell is already a wall or is outside the grid, or there's no room for its unit. |

- The unit goes to the nearest empty cell, counting along rows and columns, so a diagonal neighbor is two away. Of cells equally near, it takes the highest, and then the leftmost. No other unit moves.
- It never passes through a wall, so the count goes round any that are in the way. A valve doesn't leak through the side of its pipe, and can't be shut in a vessel that's sealed and full.
- Powders, liquids and gases are treated alike. A thick liquid moves at once too, and this doesn't count toward a channel's limit.
- Things then start to move as after any other edit.

Beware of two things:
- **A unit can end up in another vessel.** Only walls bar its way, so it can pass through a gas or a powder. It may cross the steam from one beaker to the next, or come out on the dry side of a bank of sand.
- **Damming a deep lake in a large grid takes seconds**, since each cell of the dam has a long search for room. With the grid half full, one column takes about 0.14 s at 256 by 256, and 9 s at 1024 by 1024.

## Thick liquids
A liquid can have a `viscosity`, from 1 to 1,000. It's the number of steps, v, that the liquid takes to move by one cell. A table that gives one to a powder or a gas fails with `not_a_liquid`.

```stet
honey = Material { phase: :liquid, density: 1400, viscosity: 10 }
```

- A gap or pipe that's w cells wide passes at most w units in any v steps, however long it is. Units in free fall are exempt from that limit, so a tank with drops in it can go a few units over as it runs dry.
- With a good head, a straight channel passes at least half of its limit, even with stray drops in its way. So a tank with a hole in its floor is a clock. NOTES.md gives two exceptions, under rule 11.
- It spreads by about one cell in v steps, and grains, bubbles and other liquids pass through it at that speed. It holds back whatever pushes it, so water behind a plug of it has to wait too.
- A drop or a lump in free fall still falls one cell a step, through the air or a gas. It may first cling for up to v steps to a wall, a pool or something that has landed.
- A lump that has just crept clear, or whose support has just crept or dripped away, may hang for up to v steps before it falls.
- It settles by the same rules as any liquid, only later.

| Viscosity to try | For |
|-|-|
| None | Water that levels as fast through a crack as through a gate |
| 1 | Water that respects its pipes, for valves and water clocks |
| 3 | Oil or paint |
| 10 | Honey |
| 30 | Mud |
| 100 | Lava |
| 1,000 | Pitch |

## Speed
These are the mean times of a step on one core, as bench/main.stet measures them:

| Scene | 256 by 256 | 1024 by 1024 |
|-|-|-|
| A still lake | 0.2 ms | 5 ms |
| A broken dam | 1.6 ms | 27 ms |
| Every cell drawn at random | 22 ms | 660 ms |
| A broken dam of honey | 4.5 ms | 100 ms |
| Half honey, and half water | 14 ms | 180 ms |
| Half honey, and half steam or syrup | 10 ms | 190 ms |
| A ball of honey | 16 ms | 410 ms |
| A load of sawdust on honey | 4.6 ms | 230 ms |
| A wide U-tube of honey | 10 ms | 290 ms |

The first four are over 200 steps, and the others over their first 30. The honey and syrup have a viscosity of 1, which is the most work. A thicker liquid does most of its work in one step of every v.

A grid that's packed with mixed fluids can take several times as long as the random one, and up to 15 times in a step where thick ones move. Two thick liquids that share a long edge, such as a ball of one in the other, can take a few times as long too.

Two kinds of scene cost more for each cell as they grow, even at rest, because each unit looks a long way for somewhere to slide: hundreds of tall towers of a very steep powder, and rows of hundreds of liquids in order of density. At 1024 by 1024, a step of either takes seconds.

The time of `force_wall` depends on how many cells are nearer than the room that it finds, and not on the grid's size. With room five cells away, it takes 0.003 ms. To find that there's none, it searches the whole vessel, which takes 5 ms for a full grid of 256 by 256, and 85 ms at 1024 by 1024. These are from bench/walls.stet.

## What's proved
These hold for any grid, table, edits and random numbers, with or without thick liquids. They're claims in pour.stet, src/room.stet and src/pictures.stet, and they assume that Stet's own libraries work and that memory doesn't run out.
- **Amounts.** A step changes the amount of no material, and moves no wall. An edit other than `force_wall` changes only its own cell, and an amount only by the unit that it adds or removes.
- **Walls.** Nothing passes through a wall, even diagonally: the two ends of each transfer are joined by a path through the sides of cells that aren't walls. Only pressure moves a unit further than a neighboring cell in one transfer.
- **Valves.** If `force_wall` says that it built a wall, the wall is there, any unit that was there is in the empty cell that it names, and no other cell or amount changes. It's refused only for a wall, a point outside the grid, or a unit that walls cut off from every empty cell, and then nothing changes. It never panics, and its search for room always ends.
- **Nearest room.** `force_wall` moves a unit to the nearest empty cell, counting round walls but through any material. A tie goes to the highest, and then the leftmost.
- **Pressure.** A unit that's pushed travels only through its own body of liquid or gas, as that lay before the step's first push. It comes out beside that body, or at the far end of a column of grains right above or below it. The grains shift by one cell at a time. That covers a transfer's `material`. Where its `displaced` unit ends up is only tested.
- **Transfers.** Swapping the cells of each transfer, in order, turns the old grid into the new one, and each names what its two cells held.
- **Pools.** Each pool is a whole connected body of one liquid, and each unit of liquid is in exactly one. If a pool is declared at rest, all of that body's open surfaces are within one cell of level. Only a surface under an empty cell is open, so this says nothing of one under a gas or another liquid.
- **Rest.** In a resting area, no cell changed in this step, every pool is at rest, and no unit has room to fall, rise or slide. If the report's `is_at_rest` is true, the same goes for the whole grid, and only an edit or pressure could start it moving again. That pressure doesn't is only tested.
- **Layers and slopes.** If `is_at_rest` is true, nothing hangs in empty space or lies on a lighter liquid or gas. Over any d columns, a pile descends by at most d × rise / run, rounded up, in air or under lighter fluids. That covers a side that's all of one powder, never climbs, and has room above it for a grain to pass.
- **Ending.** A step always ends, though the proof doesn't say how soon. It can panic only if a potential energy overflows 64 bits, which is checked at run time. By estimate, that takes densities near their limit and hundreds of millions of cells.
- **Pictures.** `from_picture` makes room only for cells that the picture has, and can panic only if their number overflows 64 bits.

## What's only tested
The proofs would allow a world that never moves or never rests. These are tested on examples and on random worlds with random tables:
- A world comes to rest and stays so: from a fresh start, after edits to a resting world, and with densities and slopes at their limits.
- The liquids of a resting world balance by weight.
- A liquid or a gas that pressure displaces ends up beside its own body, so a step can't make water jump between beakers that share a gas.
- After an edit, units that no thick liquid holds up fall, rise and are pushed in the next step, though a slide may start a step later.
- After `force_wall`, a run goes on just as if the other edits had moved the unit and built the wall.
- The same random numbers give the same run, and a picture reads back as the same cells.
- Each transfer names the right `cause`, and each pool has the right `amount`, `surface` and place in the list.
- A pool isn't at rest while something moves in it or against it, and a world is at rest just when all of its areas are.

These rules of thick liquids are tested in the same way:
- No more passes a wall than its gaps and the viscosity allow, apart from units in free fall.
- A well-fed straight channel carries at least half of its limit, with loose drops in its way or shut inside it. So does each of many pipes, whatever lies on the liquid in them.
- A block spreads at about one cell in v steps, with drops on the floor.
- A lump falls one cell a step through air or gas, whatever is loose round it.
- A world comes to rest, balanced by weight, and stays so.
- No pool is said to be at rest while it waits to move, and no area or world while it waits for pressure.
- A unit clings for at most v steps, and what an edit frees starts within v steps. Both are tested only on tables with one viscosity.

That a step doesn't stall is tested on random mixes of fluids, thin and thick, in tanks, coils and sponges, and on large random shapes of thick liquid. slow/times.sh checks by the clock that no scene of honey in the table above is slower than the random one.

Some things are tested on examples alone. They are how fast other things move, how long a lump hangs once its support has gone, that `force_wall` is as quick in a large grid as in a small one, that a pile isn't flatter than its slope, that a pool levels under a gas, and that gases and floating grains balance.

## Working on the package
`stet test` runs the tests, and `stet prove` proves the claims. Start reading at `World.step` in pour.stet, which lets things fall, applies pressure, lets things slide, and then reports. The comments at the top of src/pressure.stet and src/pressure/beat.stet explain pressure, which is the hardest part. The tests share their materials and their letters through tests/helpers.tests.
