import tasks
import ./builder
import ./orbits { degree }
import ./testing/worlds { fresh, harbor, totals }

// Makes a change that takes no time.
fn change(edit outlook: Outlook, edit world: World, step: fn(edit World)) {
  outlook.begin_change(world, Clock.monotonic())
  step(edit world)
  outlook.end_change(world, Clock.monotonic())
}

// The figures of the forecast that's due, and of the day that it's compared with.
fn compared(outlook: Outlook) -> List<(Int, Int?, Int)> {
  unchanged = outlook.unchanged else panic("there's nothing to compare with")
  [totals(Day(outlook.start)), totals(Day(left_until(unchanged, outlook.start.network.now)))]
}

test "a change is part of the last if it begins less than two seconds after that ended" {
  var world = fresh(:loom)
  var outlook = Outlook(world)
  change(edit outlook, edit world, (edit it) => _ = builder.add(edit it, :relay, 12_200, 0))
  expect compared(outlook) == [(799, 36, 150), (771, 38, 179)]

  gap = each(1s, 1999ms, 2s, 3s)
  _ = tasks.sleep(gap)
  change(edit outlook, edit world, (edit it) => _ = builder.add(edit it, :station, 6000, 0))
  expect compared(outlook)
    == [(919, 22, 42), if gap < 2s { (771, 38, 179) } else { (799, 36, 150) }]
}

test "the unchanged world is judged on the same beats" {
  var world = left_until(fresh(:loom), 100)
  var outlook = Outlook(world)
  change(edit outlook, edit world, (edit it) => builder.nudge(edit it, harbor, 0, 5 * degree))
  world.pass(3400)
  change(edit outlook, edit world, (edit it) => builder.nudge(edit it, harbor, 0, 5 * degree))
  expect compared(outlook) == [(773, 37, 170), (768, 37, 172)] and outlook.last_beat() == 478
}

test "a change just after starting again isn't part of one before it" {
  var world = fresh(:loom)
  var outlook = Outlook(world)
  change(edit outlook, edit world, (edit it) => builder.retire(edit it, harbor))
  world = fresh(:bare)
  outlook.renew(world)
  change(edit outlook, edit world, (edit it) => builder.retire(edit it, harbor))
  expect outlook.unchanged == fresh(:bare)
}

test "a forecast that was overtaken is thrown away" {
  var world = fresh(:bare)
  var outlook = Outlook(world)
  (number, forecast) = (copy outlook.number, Forecast { day: Day(world), unchanged: none })
  outlook.accept(number, forecast)
  expect outlook.forecast == forecast

  change(edit outlook, edit world, (edit it) => builder.retire(edit it, harbor))
  outlook.accept(number, forecast)
  expect outlook.forecast is none
}

test "a day ends as its last beat begins, whatever the frames' lengths, and changes nothing" {
  var world = fresh(:loom)
  var outlook = Outlook(world), twin = copy world
  frame = each(42, 1875, 800_000)
  while world.network.now < 800 {
    outlook.pass(edit world, frame)
    twin.pass(frame)
    days = (world.network.now - 40) / 375
    expect outlook.number == days and outlook.start.moment() == (40 + days * 375) * 1000
  }

  expect world == twin
}

test "a day doesn't end during a drag, and the forecast at a day's end has no differences" {
  var world = fresh(:bare)
  var outlook = Outlook(world)
  outlook.begin_change(world, Clock.monotonic())
  outlook.pass(edit world, 400_500)
  outlook.end_change(world, Clock.monotonic())
  outlook.pass(edit world, 374_499)
  expect outlook.unchanged == fresh(:bare) and outlook.last_beat() == 815
  outlook.pass(edit world, 1)
  expect outlook.unchanged is none and outlook.last_beat() == 1190
}

test "the unchanged world catches up during a long change, unless it's been replaced" {
  var world = fresh(:bare)
  var outlook = Outlook(world)
  outlook.begin_change(world, Clock.monotonic())
  expect not outlook.is_lagging(414) and outlook.is_lagging(415)
  outlook.catch_up(fresh(:loom), left_until(fresh(:loom), 415))
  expect outlook.unchanged == world
  outlook.catch_up(world, left_until(world, 415))
  expect outlook.unchanged == left_until(world, 415) and not outlook.is_lagging(789)

  // Once the change has ended, it mustn't run past the beat that the forecast starts from.
  outlook.end_change(left_until(world, 789), Clock.monotonic())
  expect not outlook.is_lagging(1000)
}
