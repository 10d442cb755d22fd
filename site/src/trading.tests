// Skies in which a tile has to trade the route that it was first booked on for a faster one.
import random
import ./booking { checked, delayed_tiles, pass_beats }
import ./builder
import ./constellations { Constellation }
import ./fleet { Node }
import ./orbits { Orbit, OrbitRadius, degree, moments_per_beat }
import ./sky { Sky }
import ./testing/worlds { circling, harbor, iris, petrel, run_for, swift, tern, vesper }
import ./world { World }

// A satellite has a height, an angle in degrees, and whether it goes clockwise.
type Satellite = (Node, OrbitRadius, Int, Bool)

fn sky_of(satellites: [Satellite], harbor_degrees: Int) -> Sky {
  var sky = Sky()
  for (node, radius, degrees, is_clockwise) in satellites {
    sky.place(node, circling(radius, degrees, is_clockwise: is_clockwise))
  }

  sky.place(harbor, Orbit.grounded(harbor_degrees * degree, 0))
  sky
}

// The beat in which a tile is booked to land. Tiles are numbered from 1, as in the caption.
fn due(world: World, number: Int) -> Int {
  tile = world.network.tiles.first_where(other => other.id + 1 == number and other.has_route())
  tile?.ends() else panic("tile {number} has no route")
}

// Moves a node round the planet, and compares the bookings with the slow model's.
fn nudge(edit world: World, node: Node, degrees: Int) {
  checked(edit world, (edit it) => builder.nudge(edit it, node, 0, degrees * degree))
}

fn two_relays() -> Sky {
  sky_of(
    [
      (iris, 8000, 120, true),
      (vesper, 14_000, 110, true),
      (swift, 14_000, 260, false),
      (tern, 9000, 340, true),
    ],
    160,
  )
}

fn three_relays() -> Sky {
  sky_of(
    [
      (iris, 11_000, 20, true),
      (vesper, 10_000, 210, true),
      (swift, 14_000, 110, false),
      (tern, 14_000, 60, false),
      (petrel, 9000, 200, false),
    ],
    40,
  )
}

test "a tile doesn't go the long way when a station is moved by one step" {
  var world = run_for(two_relays(), 110)
  expect due(world, 55) == 190
  nudge(edit world, harbor, 5)
  expect due(world, 55) <= 194

  // None of the others is later than it was first booked.
  numbers = [44, 45, 46, 47, 48, 49, 50, 51, 52, 53, 54, 63, 64, 65, 66, 67, 68, 69]
  beats = [113, 114, 137, 138, 139, 140, 158, 159, 160, 188, 189, 111, 112, 190, 191, 191, 192, 193]
  for k, number in numbers { expect due(world, number) <= beats[k] }
}

test "when several tiles could land sooner, the oldest chooses first" {
  var world = run_for(three_relays(), 120)
  nudge(edit world, harbor, 5)
  expect world.network.tiles.size == 20 and due(world, 21) <= 154
  expect delayed_tiles(world.network).is_empty()
}

test "a tile trades its route to gain a single beat" {
  var world = run_for(Constellation.loom.sky(), 143)
  nudge(edit world, harbor, -5)
  expect due(world, 268) <= 148
}

test "left alone, the first sunsets take as long as their first bookings said" {
  set_time_limit(2m)
  (constellation, beats) = each(
    (Constellation.loom, 204),
    (Constellation.necklace, 159),
    (Constellation.ferries, 621),
    (Constellation.bare, 1800),
  )
  var world = World(constellation.sky())
  while world.album.finished is none {
    booked = world.network.tiles.filter(tile => tile.has_route())
    world.pass(moments_per_beat)
    expect booked.all(tile => tile.ends() == world.network.now or world.network.tiles.has(tile))
  }

  // These count from beat 1. Bare's own time is 6 less, since its first tile is taken in beat 7.
  expect world.album.finished == 1 + beats
}

// A few satellites, whose tiles wait aboard for a long time and compete for the relays.
fn sparse_sky(edit dice: random.Rng) -> Sky {
  var satellites = List<Satellite>()
  for node in [iris, vesper, swift, tern, petrel] {
    satellites.push((node, 8000 + dice.below(7001), dice.below(360), dice.below(2) == 0))
  }

  sky_of(satellites, dice.below(360))
}

test "whatever is nudged in a sparse sky, no tile is left with a faster route free" {
  set_time_limit(3m)
  var dice = random.new(each(0..200))
  var world = run_for(sparse_sky(edit dice), 40 + dice.below(100))
  for _ in 0..12 {
    expect delayed_tiles(world.network).is_empty()
    nudge(edit world, [harbor, swift, iris][dice.below(3)], 5)
    expect delayed_tiles(world.network).is_empty()
    pass_beats(edit world, 1 + dice.below(20))
  }
}
