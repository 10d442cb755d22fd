import ./orbits { Angle, OrbitRadius, degree }

fn pair(first: Orbit, second: Orbit) -> Sky {
  var sky = Sky()
  sky.place(0, first)
  sky.place(8, second)
  sky
}

test "a link is open both ways or neither" (radius: OrbitRadius, angle: Angle, beat: Beat) {
  sky = pair(Orbit.circling(9000, 0, 0, true), Orbit.circling(radius, angle, 0, false))
  expect sky.is_open(0, 8, beat) == sky.is_open(8, 0, beat)
}

test "a link needs both sight and range" {
  high = Orbit.circling(15_000, 0, 0, true)
  expect pair(high, Orbit.circling(15_000, 30 * degree, 0, true)).is_open(0, 8, 0)
  expect not pair(high, Orbit.circling(15_000, 60 * degree, 0, true)).is_open(0, 8, 0)

  low = Orbit.circling(7200, 0, 0, true)
  expect pair(low, Orbit.circling(7200, 55 * degree, 0, true)).is_open(0, 8, 0)
  expect not pair(low, Orbit.circling(7200, 70 * degree, 0, true)).is_open(0, 8, 0)
}

test "a node that's removed has no links, and can be used again" {
  var sky = pair(Orbit.circling(9000, 0, 0, true), Orbit.circling(9000, degree, 0, true))
  expect sky.spare(:relay) == 9
  sky.remove(8)
  expect not sky.is_open(0, 8, 0)
  expect sky.spare(:relay) == 8
}
