# Reviews

## 2027-01-08, at 49afcfb
I found three bugs, all with thick liquids. None loses a unit or crosses a wall.

Rows are given from the top. `h` is honey of density 1400 and viscosity v, `w` is water (1000), `g` is steam (1), and `s` is sand (1600, slope 2 in 3).

### Bugs
**1. A step takes many seconds where a thick liquid stands beside another fluid.**
- Input: an n by n grid whose left half is honey with v = 1, and whose right half is water, as when a divider is pulled out of a tank.
- Right answer: work in proportion to the grid. README.md names only two kinds of scene that cost more for each cell as they grow, and this is neither. There are just two bodies, and a few hundred transfers a step.
- What it did: each doubling of n multiplies the time by seven to nine, so the first 11 steps at 1024 took 142 s. These are times of one step, from `stet build`, all on one machine:

| n | This scene | The same with no viscosity | bench's thick dam |
|-|-|-|-|
| 256 | 210 ms | 4 ms | 7 ms |
| 512 | 1,800 ms | 16 ms | |
| 1024 | 13,000 ms | 60 ms | 89 ms |

With v = 10, every tenth step takes that long. Empty rows above the liquids don't help. It's as slow with steam in place of the water, and twice as slow with a second thick liquid.

**2. A falling lump of thick liquid stops in midair.**
- Input: 4 rows of `ggghhhggg` over 18 rows of `ggggggggg`, with v = 100.
- Right answer: it leaves the top four rows in 4 steps, as it does with `.` in place of `g`. NOTES.md says that "a body is in free fall once nothing but air or gas is under or beside it", and that it then drops one cell a step.
- What it did: the bottom row fell, and the other 9 units hung with only steam around them. The last of them left the top four rows in step 205, or 2,005 with v = 1,000.
- It happens in empty space too, if the lump touches one loose unit. Take 4 rows of `...hhh...`, then `....g....`, then 17 empty rows. After 8 steps, 7 units still hang in the top four rows, and the last leaves in step 104. With a falling grain `s` or drop `w` in place of the `g`, the lump falls one cell, and then 9 units hang, touching nothing, until step 101.
- The counts were the same for each of 20 seeds.

**3. Pipes that are fed by one tank carry far less than half of their limit, if each holds a little water.**
- Input: a grid 180 wide and 132 high, with v = 5. Its first 60 rows are 100 `h` and then `#.` 40 times. The next 2 are 100 `h` and then `#w` 40 times. The last 70 are all honey. So 40 straight, open pipes each have two units of water on their honey, and a head of about 60 cells.
- Right answer: 10 to 20 units of honey enter each pipe in 100 steps. NOTES.md says that "a straight channel carries at least half of its limit", and "two gaps carry the sum". Its one exception is for thousands of drops, and here there are 40.
- What it did: 4 or 5 entered each pipe, for each of 10 seeds. With 20 pipes it's 7 or 8, and with 8 pipes it's 19. Without the water, all 40 pipes carry 20.

### For the owner to decide
README.md or NOTES.md allows each of these, but they could hurt a user. I saw each one.
- **`force_wall` moves water into another vessel.** In `ggggggg/#w#g#.#/#######`, building at (1, 1) sends the water up through the steam and into the other beaker, at (5, 1). In `ww#../ww#../wws..`, building at (1, 2) puts water on the dry side of the sand that holds it back.
- **A valve can't be shut in a sealed, full pipe.** `#####./#www#./#####.` refuses (2, 1). This is the first open question in NOTES.md.
- **A dam across a deep lake is slow to draw.** In a grid that's half full of water, one column of `force_wall` from the floor to the surface takes 0.14 s at 256 by 256, and 9 s at 1024 by 1024.
- **One floating grain stops a pipe.** With sawdust `d` (300), `w###./w###./w###./w###./wwdww` is at rest as it stands. An earlier ticket accepted this, and the slow towers too: 512 of them take 3 s a step at rest, at 1024 by 1024.

### What else I tried
I called the library from programs that aren't committed, and found nothing wrong in these:
- About 90,000 random worlds of up to 90 by 90, with blocks of material, straight and diagonal walls, tied densities and mixed viscosities. Each came to rest and stayed so, at first and after each of two rounds of random edits, `force_wall` among them.
- 4,280 tanks and funnels of honey, under various loads, that drain into air, steam or water. None beat its hole's limit, counting falls.
- Each pool's `amount` and `surface`, at each step of 35,000 random runs.
- A gap's rate with up to 160 drops or grains in the honey, or a layer on it, and water's rate with a drop of pitch in it.
- A diving bell, levels under a gas, brushes of honey, an empty picture, CR LF, and `force_wall` at the ends of Int.

## 2027-01-08, a second review, at aa520ee
I found two more bugs, both with thick liquids. Neither loses a unit or crosses a wall. The code hasn't changed since the review above, so its three still stand, and its letters are used here too.

### Bugs
**4. One drop of water at the foot of some honey cuts a gap of any height to the flow of one cell.**
- Input: case 2 of the ticket on thick liquids, plus one drop. The grid is 81 wide and 30 high. Column 40 is wall, but for a gap four cells high at the floor, and all to its left is honey with v = 10. Put one `w` at (40, 29), and take 200 steps.
- Right answer: 36 to 80 units lie to the right of the wall, as in that case. NOTES.md says that "with a good head behind it and room ahead, a straight channel carries at least half of its limit". The drop is loose, and the gap's other three cells are empty.
- What it did: 19 passed. A film one cell deep pushed the drop along the floor, and the honey stood as a sheer face beside the three empty cells. The flow picked up only after 400 steps, when the drop had been pushed 40 cells. These are the bottom six rows after 200, from column 36:

```text
hhhh#.......................
hhhh#.......................
hhhh........................
hhhh........................
hhhh........................
hhhhhhhhhhhhhhhhhhhhhhhhw...
```

| Height of the gap | Units passed with no drop | With the drop |
|-|-|-|
| 4 | 76 | 19 |
| 8 | 152 | 19 |
| 16 | 304 | 19 |

The counts were the same for each of 20 seeds, and with a drop of oil (800) or mercury (13,500). With v = 1 or 100, it's also 19 in 20v steps, so one stray drop spoils a water clock.

It happens with no gap too. In a grid 60 wide and 14 high, fill the first 8 columns with honey with v = 10. After 200 steps it has slumped to 4 rows, but with one `w` at (8, 13) it's still a tower of 12.

**5. A step takes many seconds with a round lump of honey, and nothing else in the grid.** This is like bug 1, but needs no second fluid, so check a fix against both.
- Input: an n by n grid, with v = 1, that's empty but for one of these:
  - A ball: honey wherever (x - n/2)² + (y - n/2)² ≤ n²/4.
  - A load: honey wherever y ≥ n/2, and on it sawdust (300, slope 2 in 3) wherever x < n/2 and y ≥ n/4.
  - A wide U-tube: wall in column n/2 wherever y < 3n/4, and honey in the other cells where x < n/2 or y ≥ 5n/8.
- Right answer: work in proportion to the grid. None of these is one of the two slow scenes that README.md names, or is packed with mixed fluids. The ball is one body, and made under 2,000 transfers in the steps that I counted.
- What it did: each doubling of n multiplies the time by 7 to 20. The ball's first 4 steps at 1024 took 74 s. These are mean times of a step over the first 30, or as many as began in 70 s, from `stet build`, all on one machine:

| Scene | 256 | 512 | 1024 | 1024 with no viscosity |
|-|-|-|-|-|
| The ball | 180 ms | 1,300 ms | 18,000 ms | 67 ms |
| The load | 28 ms | 470 ms | 10,000 ms | 56 ms |
| The U-tube | 43 ms | 310 ms | 2,000 ms | 47 ms |
| bench's thick dam, to compare | 5 ms | 20 ms | 81 ms | 27 ms |

A ball half as wide, lying on the floor, takes 1,500 ms at 1024. With v = 10, the ball's slowest step at 512 is about as slow as with v = 1.

### What else I tried
I called the library from a program that isn't committed, and found nothing wrong in these:
- 1,920 straight pipes of honey: level, rising and falling, 1 to 9 wide and 1 to 25 long, empty or full at first, into air, steam or water. Each carried from half to all of its limit.
- 3,000 tanks of honey that drain while taps add honey, water, sand or steam, a valve opens and shuts, or a drain removes what comes out. None beat its hole's limit.
- 492 lumps and layers of grains, gas or liquid that rise or sink through another liquid, with pairs of viscosities such as 9 and 10. Each kept the thicker one's pace, within half and twice.
- 6,000 random worlds of eight sealed chambers each, half of them with no viscosity. All came to rest, and no chamber moved again once its area was said to rest.
- Piles poured at nine slopes into air, water and honey, floating heaps, a siphon, a bubble in a pipe, a gas in an upturned U-tube, and water's rate of leveling under oil, grains or gas.
- The time of a step in 22 scenes with no viscosity, up to 512 by 512, and in grids of 20,000 by 1 or 3, either way up.
