// How far round the planet the ground can be seen from a height. The prover can't follow a float's
// cosine, so this has its own in whole numbers.
import ./orbits { degree, planet_radius }

// No orbit is high enough to see this far.
const widest = 70 * degree

pub type Reach = Int where 0 <= it <= widest
pub type Radius = Int where planet_radius <= it <= orbits.highest_orbit

// A line touches the ground at some spot. Is something that's `radius` from the planet's center,
// and `away` round from that spot, on or above the line?
pub fn sees_ground(radius: Radius, away: Reach) -> Bool {
  radius * cosine(away) >= planet_radius * one
}

// The farthest that it sees, to a millionth of a degree.
pub fn from_radius(radius: Radius) -> Reach {
  claim is_horizon(radius, result)

  var seen = 0, hidden = widest
  while hidden - seen > 1 {
    invariant 0 <= seen < hidden <= widest
    invariant sees_ground(radius, seen) and not sees_ground(radius, hidden)

    middle = (seen + hidden) / 2
    if sees_ground(radius, middle) { seen = middle } else { hidden = middle }
  }

  prove every away: Reach { sees_ground(radius, away) == (away <= seen) } by {
    if away <= seen {
      nearer_is_seen(radius, away, seen)
    } else {
      nearer_is_seen(radius, hidden, away)
    }
  }

  seen
}

pub spec fn is_horizon(radius: Radius, horizon: Int) -> Bool {
  every away: Reach { sees_ground(radius, away) == (away <= horizon) }
}

proof fn nearer_is_seen(radius: Radius, near: Reach, far: Reach) {
  require near <= far
  claim if sees_ground(radius, far) { sees_ground(radius, near) }

  cosine_falls(near, far)
}

// ## The cosine

// Cosines are in billionths, and the table has one for each tenth of a degree.
const one = 1_000_000_000
const step = degree / 10
const entries = widest / step + 2

type Cosines = List<Int>
  where it.size == entries, every i in 1..entries { 0 < it[i] < it[i - 1] <= one }

const cosines: Cosines =
  List.filled_by(entries, i => (orbits.radians(i * step).cos() * F64(one)).to_int_clamped())

// The curve bulges above the line between two entries, so this is never more than the real cosine.
fn cosine(angle: Reach) -> Int {
  (before, after) = (cosines[angle / step], cosines[angle / step + 1])
  before - ((before - after) * (angle % step)).ceil_div(step)
}

proof fn cosine_falls(near: Reach, far: Reach) {
  require near <= far
  claim cosine(far) <= cosine(near)
}
