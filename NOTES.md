# Notes

## Rules that must always hold
A liquid is thick if it has a viscosity, called v here.

1. The amount of each material changes only when I add or remove some.
2. Nothing passes through a wall, even diagonally, whether a step or an edit moves it. A step never moves a wall.
3. A pool is a whole connected body of one liquid, and is declared at rest only when its open surfaces are within one cell of level.
4. The transfers tell me all that happened in a step: replaying them on the old grid gives the new one.
5. Left alone, everything comes to rest, and then stays so until I change something. No pool, area or world is at rest while something in it is only waiting to move. While pressure waits on a thick liquid, that goes for every pool, gas and floating grain that's joined to it through fluids, even one that won't move in the end.
6. At rest, no pile is steeper than its slope, nothing lies on a lighter liquid or gas, and liquids balance by weight, whatever their viscosity.
7. The same grid, edits and random numbers give the same run.
8. Pressure carries a unit only through its own body of fluid, and past any grains that float against it. Nothing jumps through the air.
9. Through a gap or pipe w cells wide, at most w units of a thick liquid pass in any v steps in a row, however they're moved. There are only two exemptions:
   - Units that are already in free fall.
   - A unit that `force_wall` moves into or through the channel. It starts like a unit that's added there, so it may follow the one ahead by less than v steps.
10. A wall that's said to be built is there, and a unit that it moved aside is where it's said to be. No other cell changes.
11. With a good head behind it and room ahead, a straight channel carries at least half of the limit in rule 9, however long it is, and even with loose drops of other liquids in it. Two gaps carry the sum, and so do any number of pipes, open or closed, whatever lies on the liquid in them. There are two exceptions:
    - A drop is pushed ahead of the flow or carried along in it, and takes a unit's place as it passes. So a pipe that's one cell wide carries no thick liquid meanwhile.
    - Where thousands of drops are mixed into a thick liquid, some pushes are put off to a later move, so a channel there may carry less.
12. A thick liquid that has nothing to rest on or cling to keeps falling, one cell a step. Gas, and units that are in free fall themselves, are nothing to cling to. So a body is in free fall once it touches no wall and nothing that has landed, and so is a unit that has fallen clear of its pool. It waits or stops only in these cases:
    - A lump that has just crept clear, or whose support has just crept or dripped away, may hang for up to v steps before it falls.
    - A unit may cling to its pool or a ledge for up to v steps first. A body that touches a wall clings, and drips away a row at a time.
    - A falling stream is caught where its row joins its own pool or lands on something. Beside a wall, it also waits behind a unit that has crept ahead of it in the last v steps.
13. A step's time grows in proportion to the grid, whatever the shape of a thick liquid.

## Other rules
- Every gas rises, so a heavy vapor has to be given as a light liquid.
- Under pressure, a gas's lift is measured from the table's densest gas even if that gas isn't in the grid.
- Pressure doesn't push grains sideways. So one floating grain can block a pipe that's one cell wide, in a level stretch or a bend.
- A unit falls or rises by one cell a step, and has no momentum. A fall through empty space is straight, while gases and sinking units wander.
- A unit in free fall neither slides nor presses on what's below it, unless its row joins it to some of the same fluid that has landed. A stream lands one unit a step.
- A unit may make several transfers in one step, such as a fall and then a slide.
- The world isn't at rest while a slide that an edit allows has yet to start.
- A unit that `force_wall` moves aside may land on either side of the new wall. It then moves like a unit that was just added there, so it joins a stream that's right above or below it.
- No powder sinks through another, and nothing sinks or rises through a material of its own density.
- A powder that's at least as dense as a liquid holds it back like a wall, from the side or from below. A lighter one floats, and sinks in by its weight. Any grains that lie on a liquid are lifted by enough pressure, even dense ones.
- Pressure moves the surface of a liquid that has no viscosity by about one cell a step, however narrow the channel is.
- A trapped gas can't be squeezed, and keeps liquid out. Empty space is never trapped and has no suction, so a bell fills, a closed tank drains, and a siphon doesn't run.
- A legend can't use a line ending or a byte order mark. A picture of a world with no cells may not keep its width and height.
- Adding a material that isn't in the table is the caller's bug, and panics.
- A new version may add a field or a case to a type, so a program that lists every part of one may need a line changed.

### Thick liquids
The other rules on how soon things move give way to these.
- All of a thick liquid moves in the same step, one in every v, and nothing moves diagonally into or out of it.
- While a flow has the depth to, it keeps a steep front, and spreads over a floor at between half and twice one cell in v steps.
- Where two thick liquids pass through each other, the thicker sets the pace. Whatever a thick liquid doesn't hold up moves as fast as ever.
- After an edit, what's free to move starts within v steps, though a slide may start one step later. But a liquid that a thicker one has just moved may take up to 2v steps over its next move, since rule 9 comes first.
- In a pipe up to about four cells wide, a drop goes with the flow before it rises or sinks.
- A small drop of a thicker liquid that's in a flow may move in the same step as the flow, but still at most once in its own v steps.
- A lump in free fall pushes down the loose grains and drops that it lies on, in their order, and a gas in its way comes out on top of it.
