import tasks
import ./builder
import ./day { Day }
import ./orbits { degree, moments_per_beat }
import ./outlook { left_until }
import ./testing/worlds { fresh, harbor, swift, tern, totals }

// The totals of the forecast that's due, and of the day that it's compared with.
fn compared(changes: Changes) -> List<(Int, Int?, Int)> {
  start = changes.outlook.start
  unchanged = changes.outlook.unchanged else panic("there's nothing to compare with")
  [totals(Day(start)), totals(Day(left_until(unchanged, start.network.now)))]
}

test "a change is part of the last if it begins less than two seconds after that ended" {
  var world = fresh(:loom)
  var changes = Changes(world)
  changes.make(edit world, (edit it) => _ = builder.add(edit it, :relay, 12_200, 0))
  expect compared(changes) == [(799, 36, 150), (771, 38, 179)]

  gap = each(1s, 1999ms, 2s, 3s)
  _ = tasks.sleep(gap)
  changes.make(edit world, (edit it) => _ = builder.add(edit it, :station, 6000, 0))
  expect compared(changes)
    == [(919, 22, 42), if gap < 2s { (771, 38, 179) } else { (799, 36, 150) }]

  changes.undo(edit world)
  expect changes.is_empty() == (gap < 2s)
}

test "the unchanged world is judged on the same beats" {
  var world = left_until(fresh(:loom), 100)
  var changes = Changes(world)
  changes.make(edit world, (edit it) => builder.nudge(edit it, harbor, 0, 5 * degree))
  world.pass(3400)
  changes.make(edit world, (edit it) => builder.nudge(edit it, harbor, 0, 5 * degree))
  expect compared(changes) == [(773, 37, 170), (768, 37, 172)]
  expect changes.outlook.last_beat() == 478
}

test "a change just after starting again isn't part of one before it" {
  var world = fresh(:loom)
  var changes = Changes(world)
  changes.make(edit world, (edit it) => builder.retire(edit it, harbor))
  world = fresh(:bare)
  changes.forget(world)
  changes.make(edit world, (edit it) => builder.retire(edit it, harbor))
  expect changes.outlook.unchanged == fresh(:bare)
}

test "the history hears of a name that's used again, even while the world is held" {
  var world = fresh(:loom)
  var changes = Changes(world)
  changes.make(edit world, (edit it) => builder.retire(edit it, tern))
  _ = tasks.sleep(3s)
  changes.make(edit world, (edit it) => builder.reverse_ring(edit it, swift))
  _ = tasks.sleep(3s)
  world.pass(60 * moments_per_beat)

  if each(false, true) { changes.hold(edit world, [harbor]) }
  changes.make(edit world, (edit it) => _ = builder.add(edit it, :relay, 12_200, 270 * degree))
  changes.let_go(edit world)
  while not world.network.tiles.any(tile => tile.holder(world.network.now) == tern) {
    world.pass(moments_per_beat)
  }

  // The first Tern was still retiring when its ring was reversed.
  for _ in 0..2 { changes.undo(edit world) }
  expect world.network.sky.orbit(tern)?.radius == 12_200
}
