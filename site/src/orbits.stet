// Circular orbits, and who can see whom from them. Motion and sight are in whole numbers, so that a
// contact that's predicted now is exactly the one that happens later.
import ./horizons { Radius, Reach }

// ## Time

// The timetable is divided into beats, and it takes one beat to hand a tile over. Things move
// smoothly because each beat is divided into moments.
pub const moments_per_beat = 1000
pub const beat_milliseconds = 400

// The limit is years of watching, and is only here to show that the arithmetic can't overflow.
pub const last_beat = 1_000_000_000

pub type Beat = Int where 0 <= it <= last_beat
pub type Instant = Int where 0 <= it <= (last_beat + 1) * moments_per_beat

// ## Angles and distances

// Angles are in millionths of a degree. They run clockwise from the right of the picture.
pub const degree = 1_000_000
pub const half_turn = 180 * degree
pub const turn = 360 * degree

// Distances are in kilometers from the planet's center.
pub const planet_radius = 6000
pub const lowest_orbit = 7200
pub const highest_orbit = 15_000

pub type Angle = Int where 0 <= it < turn
pub type OrbitRadius = Int where lowest_orbit <= it <= highest_orbit

// A beam stays this far inside the two horizons, which keeps it out of the thickest air.
pub const clearance = 6 * degree

// The angle that the ground turns through in a moment.
pub const planet_spin = 960

// The same for a satellite that skims the ground. Higher ones are slower, by Kepler's third law.
const skimming_speed = 7400

type Speed = Int where -skimming_speed <= it <= skimming_speed

pub fn radians(angle: Int) -> F64 { F64(angle).to_radians() / F64(degree) }

pub fn from_radians(amount: F64) -> Angle {
  (amount.to_degrees() * F64(degree)).to_int_clamped().floor_mod(turn)
}

// The shorter way round from one angle to another, which is negative if it's counterclockwise.
pub fn swing(from: Angle, to: Angle) -> Int {
  claim -half_turn <= result < half_turn
  claim (from + result - to) % turn == 0

  (to - from + half_turn).floor_mod(turn) - half_turn
}

// ## Orbits

// A steady circle around the planet. A ground station has one too, since the ground turns.
pub type Orbit {
  pub readonly radius: Radius,
  pub readonly speed: Speed,
  pub readonly horizon: Reach,  // How far round the planet the ground can be seen from here.
  start: Angle,                 // Where it was at moment 0, or would have been.
}
  claim horizons.is_horizon(@radius, @horizon)

// The orbit of a satellite that passes `angle` at `moment`.
pub fn Orbit.circling(
  radius: OrbitRadius,
  angle: Angle,
  moment: Instant,
  is_clockwise: Bool,
) -> Orbit {
  claim result.radius == radius and result.angle_at(moment) == angle

  lowness = F64(planet_radius) / F64(radius)
  pace = (F64(skimming_speed) * lowness.pow(1.5)).to_int_clamped()
  speed = if is_clockwise { pace } else { -pace }
  start = (angle - speed * moment).floor_mod(turn)
  Orbit { radius, speed, horizon: horizons.from_radius(radius), start }
}

// The path of the spot on the ground that passes `angle` at `moment`.
pub fn Orbit.grounded(angle: Angle, moment: Instant) -> Orbit {
  claim result.radius == planet_radius and result.angle_at(moment) == angle

  start = (angle - planet_spin * moment).floor_mod(turn)
  Orbit {
    radius: planet_radius,
    speed: planet_spin,
    horizon: horizons.from_radius(planet_radius),
    start,
  }
}

pub fn Orbit.angle_at(self, moment: Instant) -> Angle { (@start + @speed * moment).floor_mod(turn) }

pub fn Orbit.is_clockwise(self) -> Bool { @speed > 0 }

// ## Sight

// The angle between two things, as it would look from the planet's center.
pub fn separation(a: Orbit, b: Orbit, moment: Instant) -> Int {
  swing(a.angle_at(moment), b.angle_at(moment)).abs()
}

// The line between two things just grazes the planet when they share a horizon, which is when their
// separation is the sum of their two horizons. The six degrees are README.md's, written out so that
// a change to `clearance` is noticed.
pub spec fn is_in_sight(a: Orbit, b: Orbit, moment: Instant) -> Bool {
  separation(a, b, moment) + 6 * degree <= a.horizon + b.horizon
}

// Both are on or above one line that touches the ground, and so the whole of a straight beam
// between them is too. This says nothing of how sight is worked out.
pub spec fn misses_planet(a: Orbit, b: Orbit, moment: Instant) -> Bool {
  any spot: Angle { is_above(a, spot, moment) and is_above(b, spot, moment) }
}

spec fn is_above(orbit: Orbit, spot: Angle, moment: Instant) -> Bool {
  Reach.of(swing(spot, orbit.angle_at(moment)).abs()) is some(away)
    and horizons.sees_ground(orbit.radius, away)
}

// The same for every moment of a beat.
pub spec fn beam_misses_planet(a: Orbit, b: Orbit, beat: Beat) -> Bool {
  every part in 0..=moments_per_beat { misses_planet(a, b, beat * moments_per_beat + part) }
}

proof fn sight_misses_planet(a: Orbit, b: Orbit, moment: Instant) {
  about is_in_sight(a, b, moment), misses_planet(a, b, moment)
  claim if is_in_sight(a, b, moment) { misses_planet(a, b, moment) }

  if not is_in_sight(a, b, moment) { return }

  // The spot is as far toward b as a can see.
  spec from = a.angle_at(moment)
  spec spot = (from + swing(from, b.angle_at(moment)).clamp(-a.horizon, a.horizon)).floor_mod(turn)

  // So it's within a's horizon.
  prove swing(spot, from).abs() <= a.horizon

  // What remains of the angle between them is within b's horizon.
  prove swing(spot, b.angle_at(moment)).abs() <= b.horizon
}

// Their separation changes at a steady rate, so it's widest at one end of the beat or the other.
pub fn widest_separation(a: Orbit, b: Orbit, beat: Beat) -> Int {
  start = beat * moments_per_beat
  max(separation(a, b, start), separation(a, b, start + moments_per_beat))
}

// Whether the planet stays out of the way from the start of the beat to its end.
pub fn stay_in_sight(a: Orbit, b: Orbit, beat: Beat) -> Bool {
  claim result
    == every part in 0..=moments_per_beat { is_in_sight(a, b, beat * moments_per_beat + part) }
  claim if result { beam_misses_planet(a, b, beat) }

  prove every part in 0..=moments_per_beat {
    separation(a, b, beat * moments_per_beat + part) <= widest_separation(a, b, beat)
      or widest_separation(a, b, beat) > 160 * degree
  } by {
    widest_at_an_end(a, b, beat * moments_per_beat, part)
  }

  widest_separation(a, b, beat) + clearance <= a.horizon + b.horizon
}

// The exception is for two things that pass on opposite sides of the planet, far out of sight.
proof fn widest_at_an_end(a: Orbit, b: Orbit, start: Instant, part: Int) {
  require 0 <= part <= moments_per_beat and start <= last_beat * moments_per_beat

  spec widest = max(separation(a, b, start), separation(a, b, start + moments_per_beat))
  claim separation(a, b, start + part) <= widest or widest > 160 * degree

  drifts_steadily(a, b, start, part)
  drifts_steadily(a, b, start, moments_per_beat)
}

proof fn drifts_steadily(a: Orbit, b: Orbit, start: Instant, part: Int) {
  require 0 <= part <= moments_per_beat and start <= last_beat * moments_per_beat

  spec before = swing(a.angle_at(start), b.angle_at(start))
  spec after = swing(a.angle_at(start + part), b.angle_at(start + part))
  claim (after - before - (b.speed - a.speed) * part) % turn == 0
}

// Whether they're no farther apart than `range` for the whole beat.
pub fn stay_in_range(a: Orbit, b: Orbit, beat: Beat, range: Int) -> Bool {
  (near, far) = (F64(a.radius), F64(b.radius))
  cosine = radians(widest_separation(a, b, beat)).cos()
  near * near + far * far - 2.0 * near * far * cosine <= F64(range) * F64(range)
}
