import ./constellations { Constellation }

fn run_for(constellation: Constellation, beats: Size) -> World {
  var world = World(constellation.sky())
  world.pass(beats * moments_per_beat)
  world
}

test "every constellation gets tiles down" {
  for constellation in Constellation.all {
    expect run_for(constellation, 200).album.landed_count() > 0
  }
}

test "the loom is never still, and finishes a panorama within a minute and a half" {
  var world = run_for(:loom, 1)
  for _ in 0..225 {
    world.pass(moments_per_beat)
    expect not world.hops().is_empty()
  }

  expect world.album.sunset == 1 or world.album.finished is not none
}

test "some tiles hop many times, and some wait aboard" {
  world = run_for(:loom, 100)
  expect world.album.journeys.any(journey => journey.hops.size >= 5)
  expect world.album.journeys.any(
    journey => (journey.landed else 0) - journey.taken > journey.hops.size + 5
  )
}

test "a tile is taken by a camera at dusk, and is handed along an unbroken chain to a station" {
  world = run_for(:ferries, 300)
  for journey in world.album.journeys {
    orbit = world.network.sky.orbit(journey.camera) else panic("the camera has gone")
    expect fleet.role(journey.camera) == :camera
    expect 232 * degree <= orbit.angle_at(journey.taken * moments_per_beat) <= 308 * degree

    var holder = journey.camera
    for hop in journey.hops {
      expect hop.from == holder
      holder = hop.to
    }

    expect fleet.is_station(holder) == (journey.landed is not none)
  }
}

test "a tile lands in the very beat that it was booked for" {
  var world = run_for(:loom, 30)
  promised = world.network.tiles.map(tile => (tile.id, tile.ends()))
  expect promised.size > 10
  world.pass(100 * moments_per_beat)
  for (tile, beat) in promised { expect world.album.journey(tile)?.landed == beat }
}

test "the frame rate makes no difference" {
  var smooth = World(Constellation.loom.sky())
  for _ in 0..500 { smooth.pass(40) }
  expect smooth == run_for(:loom, 20)
}
