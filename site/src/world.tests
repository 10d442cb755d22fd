import random
import ./constellations { Constellation }
import ./orbits { Orbit, degree }
import ./testing/worlds { circling, harbor, run_for }

test "every constellation gets tiles down" {
  for constellation in Constellation.all {
    expect run_for(constellation.sky(), 200).album.landed_count() > 0
  }
}

test "the loom is never still, and finishes a panorama within a minute and a half" {
  var world = run_for(Constellation.loom.sky(), 1)
  for _ in 0..225 {
    world.pass(moments_per_beat)
    expect not world.hops().is_empty()
  }

  expect world.album.sunset == 1 or world.album.finished is not none
}

test "some tiles hop many times, and some wait aboard" {
  world = run_for(Constellation.loom.sky(), 100)
  expect world.album.journeys.any(journey => journey.hops.size >= 5)
  expect world.album.journeys.any(
    journey => (journey.landed else 0) - journey.taken > journey.hops.size + 5
  )
}

test "a tile is taken by a camera at dusk, and is handed along an unbroken chain to a station" {
  world = run_for(Constellation.ferries.sky(), 300)
  for journey in world.album.journeys {
    orbit = world.network.sky.orbit(journey.camera) else panic("the camera has gone")
    expect fleet.role(journey.camera) == :camera
    expect 232 * degree <= orbit.angle_at(journey.taken * moments_per_beat) <= 308 * degree

    var holder = journey.camera
    for hop in journey.hops {
      expect hop.from == holder
      holder = hop.to
    }

    expect fleet.is_station(holder) == (journey.landed is not none)
  }
}

test "a tile lands in the very beat that it was booked for" {
  var world = run_for(Constellation.loom.sky(), 30)
  promised = world.network.tiles.map(tile => (tile.id, tile.ends()))
  expect promised.size > 10
  world.pass(100 * moments_per_beat)
  for (tile, beat) in promised { expect world.album.journey(tile)?.landed == beat }
}

test "the frame rate makes no difference" {
  var smooth = World(Constellation.loom.sky())
  for _ in 0..500 { smooth.pass(40) }
  expect smooth == run_for(Constellation.loom.sky(), 20)
}

// ## Booking

fn move(edit world: World, node: Node, orbit: Orbit) {
  var sky = copy world.network.sky
  sky.place(node, orbit)
  world.change_sky(sky)
}

test "a tile is booked through a relay that's full of younger tiles, once those are booked" {
  var sky = Sky()
  sky.place(0, circling(15_000, 300))
  sky.place(1, circling(15_000, 230))
  sky.place(8, circling(7500, 180))
  sky.place(harbor, Orbit.grounded(270 * degree, 0))
  var world = run_for(sky, 10)
  before = world.network.tiles.filter(tile => tile.has_route()).map(tile => tile.id)

  // A nudge is too small to close any route, though it cancels every booking.
  move(edit world, harbor, Orbit.grounded(270 * degree + 1, 0))
  expect world.network.tiles.filter(tile => tile.has_route()).map(tile => tile.id) == before
}

// The whole fleet is bunched in the highest orbit, where it takes most of a minute to reach the
// station. So every search is long, and has every satellite to try.
fn crowded() -> World {
  var sky = Sky()
  for node in 0..harbor { sky.place(node, circling(15_000, 240 + node * 2)) }
  sky.place(harbor, Orbit.grounded(90 * degree, 0))
  run_for(sky, 8)
}

// The time limit is what this tests.
test "a drag in the most crowded sky doesn't take seconds for each frame" {
  set_time_limit(30s)
  var world = crowded()
  world.hold([harbor])
  for frame in 0..10 {
    move(edit world, harbor, Orbit.grounded((89 - frame) * degree, 0))
    expect world.network.tiles.count(tile => tile.has_route()) >= 64
  }
}

test "a drag of any satellite is quick, wherever the fleet is bunched" {
  set_time_limit(30s)
  var dice = random.new(1)
  for _ in 0..12 {
    var sky = Sky()
    (depth, width) = (1 + dice.below(4000), 1 + dice.below(70))
    for node in 0..harbor {
      sky.place(node, circling(15_000 - dice.below(depth), 235 + dice.below(width)))
    }

    sky.place(harbor, Orbit.grounded(dice.below(180) * degree, 0))
    var world = run_for(sky, 8)
    for _ in 0..3 {
      node: Node = dice.below(harbor)
      world.hold([node])
      move(edit world, node, circling(15_000, 235 + dice.below(70)))
    }

    expect world.network.tiles.size >= 64
  }
}

// This too is tested by its time limit. Searching again for every tile would take a minute.
test "a beat in the most crowded sky is quick, if it gives back no room" {
  set_time_limit(20s)
  start = crowded()
  for _ in 0..10 {
    var world = copy start
    world.pass(30 * moments_per_beat)
    expect world.network.tiles.count(tile => tile.has_route()) == 100
  }
}
