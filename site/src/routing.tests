import ./orbits { Orbit, degree }
import ./sky { Sky }
import ./testing/worlds { circling, harbor, iris, swift }
import ./tiles { Tile }

// A camera starts on the far side of the planet from a station.
fn far_camera() -> Sky {
  var sky = Sky()
  sky.place(iris, circling(14_000, 180))
  sky.place(harbor, Orbit.grounded(0, 0))
  sky
}

// The same with Swift as a ferry, which passes under the camera and then goes round to the station.
fn with_ferry() -> Sky {
  var sky = far_camera()
  sky.place(swift, circling(7500, 180))
  sky
}

fn booked(sky: Sky, count: Int) -> Network {
  var network = Network(sky)
  for index in 0..count {
    expect network.capture(iris)
    expect network.book(index)
  }

  network
}

fn hop_beats(tile: Tile) -> List<Int> {
  List.filled_by(tile.ends(), beat => beat).filter(beat => tile.is_hopping(beat))
}

test "with no relay, a tile waits until its camera is over the station" {
  // The camera gains 1.116 degrees a beat, and is in range within 43.6 degrees.
  expect hop_beats(booked(far_camera(), 1).tiles[0]) == [123]
}

test "a route can take a minute, and no longer" {
  // From here, the camera comes in range as beat 151 begins.
  var sky = far_camera()
  sky.place(iris, circling(14_000, 148))
  var network = Network(sky)
  expect network.capture(iris) and not network.book(0)
  _ = network.advance()
  expect network.book(0) and hop_beats(network.tiles[0]) == [151]
}

test "a tile takes a ride on a relay if that gets it down sooner" {
  // The relay gains 4.334 degrees a beat, and is in sight within 30.9 degrees.
  tile = booked(with_ferry(), 1).tiles[0]
  expect hop_beats(tile) == [1, 35]
  expect tile.holder(20) == swift and tile.holder(36) == harbor
}

test "tiles take turns on a link, and those that don't fit aboard wait for the next ride" {
  tiles = booked(with_ferry(), 5).tiles
  expect tiles[..4].map(hop_beats) == [[1, 35], [2, 36], [3, 37], [4, 38]]
  expect tiles[4].ends() > 100
}

test "there's no route if there's no station" {
  var sky = with_ferry()
  sky.remove(harbor)
  expect earliest_route(Network(sky), Tile.parked(0, iris, 0)) is none
}

test "a retiring relay is sent nothing" {
  var sky = with_ferry()
  sky.retire(swift)
  expect not booked(sky, 1).tiles[0].stops.has(swift)
}

test "a beam that's cut leaves its tile with the sender, and one that isn't goes on" {
  for (degrees, holder) in [(185, swift), (0, iris)] {
    var network = booked(with_ferry(), 1), sky = with_ferry()
    _ = network.advance()
    expect network.tiles[0].is_hopping(network.now)
    sky.place(swift, circling(7500, degrees))
    expect network.rearrange(sky)
    _ = network.advance()
    expect network.tiles.map(tile => tile.holder(network.now)) == [holder]
  }
}

test "a tile trades its route once a faster one is free, and then keeps that" {
  // The ferry has four tiles of its own, which fill it for good until they're booked.
  var network = Network(with_ferry())
  expect network.capture(iris)
  for _ in 0..4 { expect network.capture(swift) }
  expect network.book(0) and hop_beats(network.tiles[0]) == [123]
  expect not network.book(0)

  for index in 1..5 { expect network.book(index) }
  others = network.tiles[1..].list()
  expect network.book(0) and network.tiles[0].ends() < 124
  expect network.tiles[1..] == others and not network.book(0)
}

// ## A slow model

const model_depth = 5

// Whether the other tiles leave room for a step. This counts for itself, and not by the network.
fn fits(sky: Sky, others: [Tile], from: Node, to: Node, beat: Beat) -> Bool {
  ends = others.map(tile => [tile.holder(beat), tile.holder(beat + 1)])
  for node in [from, to] {
    aboard = ends.count(pair => pair.has(node))
    if node != harbor and aboard + 1 > fleet.memory(node) { return false }
  }

  from == to
    or (sky.is_open(from, to, beat) and not ends.any(pair => pair.has(from) and pair.has(to)))
}

// Tries every way of spending the next few beats, and returns the earliest arrival.
fn arrival_by_trying(sky: Sky, others: [Tile], at: Node, beat: Beat) -> Int? {
  if at == harbor { return beat }
  if beat > model_depth { return none }
  sky.placed()
    .filter(((to, _)) => fits(sky, others, at, to, beat))
    .filter_map(((to, _)) => arrival_by_trying(sky, others, to, beat + 1))
    .min()
}

type Degrees = Int where 0 <= it <= 110

test "each tile arrives as early as trying every route would get it there" (
  relays: [(orbits.OrbitRadius, Degrees, Bool); 3],
  start: Degrees,
) {
  var sky = Sky()
  sky.place(harbor, Orbit.grounded(0, 0))
  sky.place(iris, circling(9000, start, false))
  for k, (radius, degrees, is_clockwise) in relays {
    sky.place(swift + k, circling(radius, degrees, is_clockwise))
  }

  var network = Network(sky)
  for index in 0..8 {
    expected = arrival_by_trying(sky, network.tiles, iris, 1)
    expect network.capture(iris)
    arrival = if network.book(index) { network.tiles[index].ends() } else { 999 }
    expect if expected is some(beat) { arrival == beat } else { arrival > model_depth + 1 }
  }
}
