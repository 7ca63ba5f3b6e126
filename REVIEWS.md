# Reviews

## 2027-01-08, at 49afcfb
I found three bugs, all with thick liquids. None loses a unit or crosses a wall.

Rows are given from the top. `h` is honey of density 1400 and viscosity v, `w` is water (1000), `g` is steam (1), and `s` is sand (1600, slope 2 in 3).

### Bugs
**1. A step takes many seconds where a thick liquid stands beside another fluid.**
- Input: an n by n grid whose left half is honey with v = 1, and whose right half is water, as when a divider is pulled out of a tank.
- Right answer: work in proportion to the grid. README.md names only two kinds of scene that cost more for each cell as they grow, and this is neither. There are just two bodies, and a few hundred transfers a step.
- What it did: each doubling of n multiplies the time by seven to nine, so the first 11 steps at 1024 took 142 s. These are times of one step, from `stet build`, all on one machine:

| n | This scene | The same with no viscosity | bench's thick dam |
|-|-|-|-|
| 256 | 210 ms | 4 ms | 7 ms |
| 512 | 1,800 ms | 16 ms | |
| 1024 | 13,000 ms | 60 ms | 89 ms |

With v = 10, every tenth step takes that long. Empty rows above the liquids don't help. It's as slow with steam in place of the water, and twice as slow with a second thick liquid.

**2. A falling lump of thick liquid stops in midair.**
- Input: 4 rows of `ggghhhggg` over 18 rows of `ggggggggg`, with v = 100.
- Right answer: it leaves the top four rows in 4 steps, as it does with `.` in place of `g`. NOTES.md says that "a body is in free fall once nothing but air or gas is under or beside it", and that it then drops one cell a step.
- What it did: the bottom row fell, and the other 9 units hung with only steam around them. The last of them left the top four rows in step 205, or 2,005 with v = 1,000.
- It happens in empty space too, if the lump touches one loose unit. Take 4 rows of `...hhh...`, then `....g....`, then 17 empty rows. After 8 steps, 7 units still hang in the top four rows, and the last leaves in step 104. With a falling grain `s` or drop `w` in place of the `g`, the lump falls one cell, and then 9 units hang, touching nothing, until step 101.
- The counts were the same for each of 20 seeds.

**3. Pipes that are fed by one tank carry far less than half of their limit, if each holds a little water.**
- Input: a grid 180 wide and 132 high, with v = 5. Its first 60 rows are 100 `h` and then `#.` 40 times. The next 2 are 100 `h` and then `#w` 40 times. The last 70 are all honey. So 40 straight, open pipes each have two units of water on their honey, and a head of about 60 cells.
- Right answer: 10 to 20 units of honey enter each pipe in 100 steps. NOTES.md says that "a straight channel carries at least half of its limit", and "two gaps carry the sum". Its one exception is for thousands of drops, and here there are 40.
- What it did: 4 or 5 entered each pipe, for each of 10 seeds. With 20 pipes it's 7 or 8, and with 8 pipes it's 19. Without the water, all 40 pipes carry 20.

### For the owner to decide
README.md or NOTES.md allows each of these, but they could hurt a user. I saw each one.
- **`force_wall` moves water into another vessel.** In `ggggggg/#w#g#.#/#######`, building at (1, 1) sends the water up through the steam and into the other beaker, at (5, 1). In `ww#../ww#../wws..`, building at (1, 2) puts water on the dry side of the sand that holds it back.
- **A valve can't be shut in a sealed, full pipe.** `#####./#www#./#####.` refuses (2, 1). This is the first open question in NOTES.md.
- **A dam across a deep lake is slow to draw.** In a grid that's half full of water, one column of `force_wall` from the floor to the surface takes 0.14 s at 256 by 256, and 9 s at 1024 by 1024.
- **One floating grain stops a pipe.** With sawdust `d` (300), `w###./w###./w###./w###./wwdww` is at rest as it stands. An earlier ticket accepted this, and the slow towers too: 512 of them take 3 s a step at rest, at 1024 by 1024.

### What else I tried
I called the library from programs that aren't committed, and found nothing wrong in these:
- About 90,000 random worlds of up to 90 by 90, with blocks of material, straight and diagonal walls, tied densities and mixed viscosities. Each came to rest and stayed so, at first and after each of two rounds of random edits, `force_wall` among them.
- 4,280 tanks and funnels of honey, under various loads, that drain into air, steam or water. None beat its hole's limit, counting falls.
- Each pool's `amount` and `surface`, at each step of 35,000 random runs.
- A gap's rate with up to 160 drops or grains in the honey, or a layer on it, and water's rate with a drop of pitch in it.
- A diving bell, levels under a gas, brushes of honey, an empty picture, CR LF, and `force_wall` at the ends of Int.
