import vectors { Vec2, vec2 }

fn position(orbit: Orbit, moment: Instant) -> Vec2<F64> {
  angle = radians(orbit.angle_at(moment))
  vec2(angle.cos(), angle.sin()) * F64(orbit.radius)
}

// How near the straight line between two things comes to the planet's center. This knows nothing
// of horizons, so it checks the geometry that the proofs take for granted.
fn closest_approach(a: Orbit, b: Orbit, moment: Instant) -> F64 {
  (from, span) = (position(a, moment), position(b, moment) - position(a, moment))
  along = (-from.dot(span) / max(span.length_squared(), 1e-9)).clamp(0.0, 1.0)
  (from + span * along).length()
}

test "a line of sight misses the planet" (low: OrbitRadius, high: OrbitRadius, angle: Angle) {
  satellite = Orbit.circling(high, angle, 0, false)
  for other in [Orbit.circling(low, 0, 0, true), Orbit.grounded(0, 0)] {
    for beat in 0..120 {
      if not stay_in_sight(satellite, other, beat) { continue }
      for part in 0..=moments_per_beat by 250 {
        moment = beat * moments_per_beat + part
        expect closest_approach(satellite, other, moment) > F64(planet_radius) - 0.001
      }
    }
  }
}

test "two satellites lose sight of each other just before the planet comes between them" {
  // From twice the planet's radius, each sees 60 degrees round it.
  here = Orbit.circling(12_000, 0, 0, true)
  expect stay_in_sight(here, Orbit.circling(12_000, 113 * degree, 0, true), 0)
  expect not stay_in_sight(here, Orbit.circling(12_000, 115 * degree, 0, true), 0)
  expect stay_in_sight(here, Orbit.circling(12_000, 247 * degree, 0, true), 0)
}

test "a beat doesn't count if the planet gets in the way before it ends" {
  here = Orbit.circling(12_000, 0, moments_per_beat, false)
  parting = Orbit.circling(12_000, 113 * degree, moments_per_beat, true)
  expect stay_in_sight(here, parting, 0)
  expect not stay_in_sight(here, parting, 1)
}

test "ground stations never see each other" (a: Angle, b: Angle, beat: Beat) {
  expect not stay_in_sight(Orbit.grounded(a, 0), Orbit.grounded(b, 0), beat)
}

test "an orbit passes the place where it was put" (
  radius: OrbitRadius,
  angle: Angle,
  moment: Instant,
) {
  expect Orbit.circling(radius, angle, moment, false).angle_at(moment) == angle
  expect Orbit.grounded(angle, moment).angle_at(moment) == angle
}

test "an orbit that's twice as wide takes nearly three times as long" {
  (low, high) = (Orbit.circling(7500, 0, 0, true), Orbit.circling(15_000, 0, 0, true))
  expect (F64(low.speed) / F64(high.speed)).to_fixed(2) == "2.83"
}

test "range is measured in a straight line" {
  (a, b) = (Orbit.circling(9000, 0, 0, true), Orbit.circling(9000, 60 * degree, 0, true))
  expect stay_in_range(a, b, 0, 9001)
  expect not stay_in_range(a, b, 0, 8999)
}
