import ./builder
import ./testing/worlds { fresh, harbor }

test "a forecast that was overtaken is thrown away" {
  var world = fresh(:bare)
  var outlook = Outlook(world)
  (number, forecast) = (copy outlook.number, Forecast { day: Day(world), unchanged: none })
  outlook.accept(number, forecast)
  expect outlook.forecast == forecast

  outlook.begin_change(world, false)
  builder.retire(edit world, harbor)
  outlook.end_change(world)
  outlook.accept(number, forecast)
  expect outlook.forecast is none
}

test "a day ends as its last beat begins, whatever the frames' lengths, and changes nothing" {
  var world = fresh(:loom)
  var outlook = Outlook(world), twin = copy world
  frame = each(42, 1875, 800_000)
  while world.network.now < 800 {
    outlook.pass(edit world, frame)
    twin.pass(frame)
    days = (world.network.now - 40) / 375
    expect outlook.number == days and outlook.start.moment() == (40 + days * 375) * 1000
  }

  expect world == twin
}

test "a day doesn't end during a drag, and the forecast at a day's end has no differences" {
  var world = fresh(:bare)
  var outlook = Outlook(world)
  outlook.begin_change(world, false)
  outlook.pass(edit world, 400_500)
  outlook.end_change(world)
  outlook.pass(edit world, 374_499)
  expect outlook.unchanged == fresh(:bare) and outlook.last_beat() == 815
  outlook.pass(edit world, 1)
  expect outlook.unchanged is none and outlook.last_beat() == 1190
}

test "the unchanged world catches up during a long change, unless it's been replaced" {
  var world = fresh(:bare)
  var outlook = Outlook(world)
  outlook.begin_change(world, false)
  expect not outlook.is_lagging(414) and outlook.is_lagging(415)
  outlook.catch_up(fresh(:loom), left_until(fresh(:loom), 415))
  expect outlook.unchanged == world
  outlook.catch_up(world, left_until(world, 415))
  expect outlook.unchanged == left_until(world, 415) and not outlook.is_lagging(789)

  // Once the change has ended, it mustn't run past the beat that the forecast starts from.
  outlook.end_change(left_until(world, 789))
  expect not outlook.is_lagging(1000)
}
