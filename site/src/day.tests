import random
import ./builder
import ./constellations { Constellation }
import ./orbits { Orbit, degree }
import ./testing/worlds { fresh, harbor, iris, kite, meadow, swift, tern, totals, vesper }

fn named(day: Day) -> (Text?, Text?) {
  (day.fullest().map(fleet.name), day.idlest().map(fleet.name))
}

test "Loom's first day" {
  day = Day(fresh(:loom))
  expect totals(day) == (771, 38, 179)
  expect day.bars == [50, 46, 48, 50, 46, 58, 63, 67, 53, 53, 47, 48, 51, 47, 44]
  expect named(day) == ("Swift", "Kite")
  expect day.work[swift].full_beats == 74 and day.work[tern].full_beats == 74
  expect day.work[swift].handed_on == 185 and day.work[kite].handed_on == 136
  expect day.work[vesper] is Work { handed_on: 201, full_beats: 53, missed: 36, .. }
  expect day.work[harbor].received == 771
}

test "Loom's second day" {
  var world = fresh(:loom)
  world.pass(375 * moments_per_beat)
  day = Day(world)
  expect totals(day) == (780, 37, 165) and named(day) == ("Merlin", "Heron")
}

test "the other constellations' first days" {
  expect totals(Day(fresh(:necklace))) == (932, 20, 10)
  expect totals(Day(fresh(:ferries))) == (254, 82, 385)
  bare = Day(fresh(:bare))
  expect totals(bare) == (80, 187, 230) and named(bare) == ("Vesper", "Iris")
  expect bare.work[iris].handed_on == 40 and bare.work[vesper].handed_on == 40
}

test "a satellite that's retiring isn't named" {
  var world = fresh(:loom)
  builder.retire(edit world, tern)
  day = Day(world)
  expect totals(day) == (696, 40, 252) and named(day) == ("Wren", "Merlin")
}

test "with no station there's no average trip" {
  var world = fresh(:loom)
  builder.retire(edit world, harbor)
  expect totals(Day(world)) == (0, none, 909)
}

test "there's no fullest if none is ever full, and neither if none counts" {
  var sky = Sky()
  expect named(Day(World(sky))) == (none, none)
  sky.place(harbor, Orbit.grounded(0, 0))
  sky.place(tern, Orbit.circling(9000, 0, 0, true))
  expect named(Day(World(sky))) == (none, "Tern")

  // With nowhere to land, Iris and Vesper keep their tiles, and so never leave.
  var world = fresh(:bare)
  for node in [harbor, iris, vesper] { builder.retire(edit world, node) }
  day = Day(world)
  expect day.work[iris].full_beats == 375 and named(day) == (none, none) and day.missed() == 0
}

test "a trip that's halfway between two tenths goes up" {
  day = Day { sky: Sky(), eve: 0, bars: [8, 0, 0, 0, 0, 0, 0, 0, 0, 0, 0, 0, 0, 0, 0] }
  expect [16, 17, 18].map(trip_beats => Day { ..day, trip_beats }.trip_tenths()) == [8, 9, 9]
}

// ## Coming true

// The tiles that have landed as beat 415 begins.
fn landed_by_415(take world: World) -> Int {
  world.pass(415 * moments_per_beat - world.moment())
  world.network.landed
}

test "the tally goes up from 65 by just the tiles that were forecast" {
  var enlarged = fresh(:loom), reduced = fresh(:loom)
  expect enlarged.network.landed == 65 and landed_by_415(enlarged) == 836

  _ = builder.add(edit enlarged, :relay, 12_200, 0)
  _ = builder.add(edit enlarged, :station, 6000, 0)
  expect Day(enlarged).landed() == 919 and landed_by_415(enlarged) == 984

  builder.retire(edit reduced, tern)
  expect Day(reduced).landed() == 696 and landed_by_415(reduced) == 761
  reduced.pass(11 * moments_per_beat - 1)
  expect reduced.network.sky.has(tern)
  reduced.pass(1)
  expect not reduced.network.sky.has(tern)
}

// Plays a world for a day in frames of uneven lengths, and writes down what happened from the
// album. It knows README.md's figures for itself.
fn lived(take world: World, edit dice: random.Rng) -> Day {
  var day = Day { sky: world.network.sky, eve: world.network.now }
  for beat in day.eve + 1..=day.eve + 375 {
    while world.network.now < beat { world.pass(1 + dice.below(1000)) }
    for journey in world.album.journeys {
      if journey.hops.last() is some(hop) and hop.beat + 1 == beat {
        day.work[hop.from].handed_on += 1
        day.work[hop.to].received += 1
      }

      if journey.landed == beat {
        day.bars[(beat - day.eve - 1) / 25] += 1
        day.trip_beats += beat - journey.taken
      }
    }

    for (node, orbit) in world.network.sky.placed() {
      is_camera = fleet.role(node) == :camera
      aboard = world.network.tiles.count(tile => tile.occupies(node, beat))
      if node < harbor and aboard == if is_camera { 8 } else { 4 } {
        day.work[node].full_beats += 1
      }

      is_at_dusk = 232 * degree <= orbit.angle_at(beat * 1000) <= 308 * degree
      if is_camera and is_at_dusk and not world.network.sky.is_retiring(node) {
        shots =
          world.album.journeys.count(journey => (journey.camera, journey.taken) == (node, beat))
        day.work[node].missed += 2 - shots
      }
    }
  }

  day
}

// A constellation at any point in a beat, just after a few things were added, moved or retired.
fn some_world(edit dice: random.Rng) -> World {
  var world = World(Constellation.all[dice.below(4)].sky())
  for _ in 0..4 {
    world.pass(dice.below(60_000))
    node = [iris, vesper, swift, tern, harbor, meadow][dice.below(6)]
    if dice.below(3) == 0 {
      builder.retire(edit world, node)
    } else {
      builder.put(edit world, node, 7200 + dice.below(7801), dice.below(orbits.turn))
    }
  }

  world
}

test "every figure comes true, in any sky and whatever the frames' lengths" {
  set_time_limit(2m)
  var dice = random.new(each(0..40))
  world = some_world(edit dice)
  expect Day(world) == lived(world, edit dice)
}
