import ./orbits { Orbit }
import ./testing/worlds { iris, vesper }

fn lone_camera() -> Network {
  var sky = Sky()
  sky.place(iris, Orbit.circling(9000, 0, 0, true))
  Network(sky)
}

test "a camera takes pictures until its memory is full, and keeps them" {
  var network = lone_camera()
  for _ in 0..8 { expect network.capture(iris) }
  expect not network.capture(iris)
  for _ in 0..500 { expect network.advance().is_empty() }
  expect network.tiles.map(tile => tile.id) == [0, 1, 2, 3, 4, 5, 6, 7]
  expect not network.capture(iris)
}

test "a camera that hasn't been launched takes nothing" {
  var network = lone_camera()
  expect not network.capture(vesper)
}

test "a satellite can't be removed while it has a tile" {
  var empty = lone_camera(), laden = lone_camera()
  expect laden.capture(iris)
  expect not laden.rearrange(Sky())
  expect empty.rearrange(Sky())
}
