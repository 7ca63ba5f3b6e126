# Notes

## Open questions about the spec
- **Is oil lying on water one pool or two?** Two: a pool is one liquid. A column of oil stands taller than the water that balances it, so as one pool they could never be level.
- **What makes a surface open?** An empty cell right above it. Liquid under a wall, a powder, a gas or another liquid isn't open there.
- **Can a gas be heavier than air?** No. The spec says that gases rise, so all of them do, and a table is refused if a gas is as dense as a liquid or a powder. A heavy vapor can be given as a light liquid.
- **What does a gas weigh under pressure?** Its lift is measured from the table's densest gas, plus one. So a dense gas that's only in the table still changes how liquids balance under a lighter one: with an unused gas of 499, twelve cells of oil (500) balance eight of water (1000), and not six. With real densities the error is under 1%. The alternative is for the table to give the density of empty space.
- **Should pressure push grains sideways, or run a siphon?** It does neither. So one floating grain can block a pipe that's one cell wide, in a level stretch or a bend.

## Rules that must always hold
1. The amount of each material changes only when I add or remove some.
2. Nothing passes through a wall, even diagonally, and a step never moves a wall.
3. A pool is a whole connected body of one liquid, and is declared at rest only when its open surfaces are within one cell of level.
4. The transfers tell me all that happened: replaying them on the old grid gives the new one.
5. Left alone, everything comes to rest, and then stays so until I change something.
6. At rest, no pile is steeper than its slope, and nothing lies on a lighter liquid or gas.
7. The same grid, edits and random numbers give the same run.
8. Pressure carries a unit only through its own body of fluid, and past any grains that float against it. Nothing jumps through the air.

## Other rules
- A unit falls or rises by one cell a step, and has no momentum. A fall through empty space is straight, while gases and sinking units wander.
- A unit in free fall neither slides nor presses on what's below it, unless its row joins it to some of the same fluid that has landed. A stream lands one unit a step.
- A unit may make several transfers in one step, such as a fall and then a slide.
- After an edit, units fall, rise and are pushed in the very next step. A slide may start one step later, and the world isn't at rest meanwhile.
- A slope is kept to the nearest whole cell above it: over d columns, a pile drops by at most d × rise / run, rounded up. That's the same under a lighter liquid or gas.
- No powder sinks through another, and nothing sinks or rises through a material of its own density.
- A powder that's at least as dense as a liquid holds it back like a wall, from the side or from below. A lighter one floats, and sinks in by its weight. Any grains that lie on a liquid are lifted by enough pressure, even dense ones.
- Liquids balance by weight, so oil stands taller than the water in the other arm of a pipe.
- Pressure moves a surface by about one cell a step, however narrow the channel is. Liquids have no viscosity.
- A trapped gas can't be squeezed, and keeps liquid out. Empty space is never trapped and has no suction, so a bell fills, a closed tank drains, and a siphon doesn't run.
- A legend can't use a line ending or a byte order mark. A picture of a world with no cells may not keep its width and height.
- Adding a material that isn't in the table is the caller's bug, and panics.
