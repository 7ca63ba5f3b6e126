// Building a wall in a cell that holds a unit.
import random
import ./helpers { point, rows, scene, settle, thick }

// The honey is as thick as a liquid can be.
const table = thick(1000)

test "a dam across a lake loses no water" {
  var world = scene("...../wwwww/wwwww/wwwww", table)
  expect world.force_wall(point(2, 3)) == :built(point(2, 0))
  expect world.force_wall(point(2, 2)) == :built(point(1, 0))
  expect world.force_wall(point(2, 1)) == :built(point(3, 0))
  expect rows(world) == ".www./ww#ww/ww#ww/ww#ww"
}

test "a valve shuts on a full pipe, and opens again" (seed: u64) {
  var world = scene("ww###../ww###../ww###../wwwww..", table), rng = random.new(seed)
  expect world.force_wall(point(3, 3)) == :built(point(5, 3))
  expect rows(world) == "ww###../ww###../ww###../www#ww."
  expect world.step(rng.next()).transfers == []

  expect world.remove_wall(point(3, 3))
  _ = settle(edit world, edit rng)
  expect rows(world) == "..###../..###../ww###ww/wwwwwww"
}

test "a resting grain that's moved onto the wall slides off it" (seed: u64) {
  var world = scene(".../.../.s.", table), rng = random.new(seed)
  _ = settle(edit world, edit rng)
  expect world.force_wall(point(1, 2)) == :built(point(1, 1))
  _ = settle(edit world, edit rng)
  expect rows(world) is ".../.../s#." | ".../.../.#s"
}

test "a diagonal neighbor is two away, and a tie goes to the highest and then the leftmost" {
  var beside = scene("sss/.s./s.s", table), far = scene("sss./ssss/ss.s", table)
  expect beside.force_wall(point(1, 1)) == :built(point(0, 1))
  expect far.force_wall(point(0, 0)) == :built(point(3, 0))
}

test "honey and steam make way at once" {
  var honey = scene(".../hhh/hhh", table), steam = scene("ggg/ggg/...", table)

  // Honey's beat is on the first step, so this tries it both on and off the beat.
  for _ in 0..each(0, 3) { _ = honey.step(0) }
  expect honey.force_wall(point(1, 2)) == :built(point(1, 0)) and rows(honey) == ".h./hhh/h#h"
  expect steam.force_wall(point(1, 0)) == :built(point(1, 2)) and rows(steam) == "g#g/ggg/.g."
}

test "an empty cell just gets its wall, and a wall or the outside is refused" {
  var world = scene(".w", table)
  expect world.force_wall(point(0, 0)) == :built(none) and rows(world) == "#w"

  (low, high) = (Int.min_value(), Int.max_value())
  expect world.force_wall(point(each(0, -1, 2, low, high), each(0, -1, 1, low, high))) == :refused
  expect rows(world) == "#w"
}

test "a full grid has no room" {
  var world = scene("www/www/www", table)
  expect world.force_wall(point(1, 1)) == :refused and rows(world) == "www/www/www"
}

test "add_wall still moves nothing aside" {
  var world = scene(".../www", table)
  expect not world.add_wall(point(1, 1)) and rows(world) == ".../www"
}

test "a sealed vessel has no room, even if its walls only meet at their corners" {
  picture = each("..#../.#w#./..#..", ".###./.#w#./.#w#./.###.")
  var world = scene(picture, table)
  expect world.force_wall(point(2, 1)) == :refused and rows(world) == picture
}

test "a valve doesn't leak through the side of its pipe, even if the pipe is open to that air" {
  var world = scene("......./######./wwwwww./######./.......", table)
  expect world.force_wall(point(1, 2)) == :built(point(6, 2))
}

test "the way round a wall counts toward the distance" {
  var only_round = scene(".#wwww/www###", table), straight_too = scene(".#www./www###", table)
  expect only_round.force_wall(point(2, 0)) == :built(point(0, 0))
  expect straight_too.force_wall(point(2, 0)) == :built(point(5, 0))
}

test "a unit passes other materials, and leaves them where they are" {
  var world = scene("./g/s/h/w", table)
  expect world.force_wall(point(0, 4)) == :built(point(0, 0)) and rows(world) == "w/g/s/h/#"
}

test "a new wall can send a unit into another vessel, through steam or sand" {
  var beakers = scene("ggggggg/#w#g#.#/#######", table), bank = scene("ww#../ww#../wws..", table)
  expect beakers.force_wall(point(1, 1)) == :built(point(5, 1))
  expect rows(beakers) == "ggggggg/###g#w#/#######"
  expect bank.force_wall(point(1, 2)) == :built(point(3, 2))
  expect rows(bank) == "ww#../ww#../w#sw."
}
