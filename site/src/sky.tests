import vectors { Vec2, vec2 }
import ./orbits { Angle, OrbitRadius, degree }

fn pair(first: Orbit, second: Orbit) -> Sky {
  var sky = Sky()
  sky.place(0, first)
  sky.place(8, second)
  sky
}

test "a link is open both ways or neither" (radius: OrbitRadius, angle: Angle, beat: Beat) {
  sky = pair(Orbit.circling(9000, 0, 0, true), Orbit.circling(radius, angle, 0, false))
  expect sky.is_open(0, 8, beat) == sky.is_open(8, 0, beat)
}

test "a link needs both sight and range" {
  high = Orbit.circling(15_000, 0, 0, true)
  expect pair(high, Orbit.circling(15_000, 30 * degree, 0, true)).is_open(0, 8, 0)
  expect not pair(high, Orbit.circling(15_000, 60 * degree, 0, true)).is_open(0, 8, 0)

  low = Orbit.circling(7200, 0, 0, true)
  expect pair(low, Orbit.circling(7200, 55 * degree, 0, true)).is_open(0, 8, 0)
  expect not pair(low, Orbit.circling(7200, 70 * degree, 0, true)).is_open(0, 8, 0)
}

test "a node that's removed has no links, and can be used again" {
  var sky = pair(Orbit.circling(9000, 0, 0, true), Orbit.circling(9000, degree, 0, true))
  expect sky.spare(:relay) == 9
  sky.remove(8)
  expect not sky.is_open(0, 8, 0)
  expect sky.spare(:relay) == 8
}

// ## Plain geometry

fn position(orbit: Orbit, moment: orbits.Instant) -> Vec2<F64> {
  angle = (F64(orbit.angle_at(moment)) / 1e6).to_radians()
  vec2(angle.cos(), angle.sin()) * F64(orbit.radius)
}

// The least that a link has to spare in a beat, by README.md's rule. It's in degrees of sight or in
// hundreds of kilometers of range, and is negative if the link should be closed.
fn margin(a: Orbit, b: Orbit, beat: Beat) -> F64 {
  var least = 1000.0
  for part in 0..=1000 by 250 {
    (here, there) = (position(a, beat * 1000 + part), position(b, beat * 1000 + part))
    sight = (6000.0 / F64(a.radius)).acos()
      + (6000.0 / F64(b.radius)).acos()
      - here.cross(there).abs().atan2(here.dot(there))
    least = min(least, min(sight.to_degrees() - 6.0, (10_500.0 - (here - there).length()) / 100.0))
  }

  least
}

test "through a whole lap, a link is open in just the beats that geometry allows" (
  first: OrbitRadius,
  second: OrbitRadius,
  angle: Angle,
  is_clockwise: Bool,
) {
  satellite = Orbit.circling(first, angle, 0, is_clockwise)
  for other in [Orbit.circling(second, 0, 0, true), Orbit.grounded(0, 0)] {
    sky = pair(satellite, other)
    for beat in 0..200 {
      // A horizon is rounded down, so a link with next to nothing to spare may be closed.
      spare = margin(satellite, other, beat)
      if sky.is_open(0, 8, beat) { expect spare > -1e-6 } else { expect spare < 0.001 }
    }
  }
}
