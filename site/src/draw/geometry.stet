// Where things are in the picture of the sky. Its unit is the planet's radius, and y runs down.
import shading { Camera2d, Vec2, direction, smoothstep, vec2 }
import ../orbits { Instant, Orbit, planet_radius }

// The picture shows at least this far from the planet's center, whatever its shape.
const reach: F32 = 2.68

// `pixel` is the width of one of the picture's pixels.
pub data View { camera: Camera2d, pixel: F32 }

pub fn View.new(width: F32, height: F32) -> View {
  pixel = 2 * reach / max(min(width, height), 1)
  size = vec2(width, height) * pixel
  View { camera: Camera2d { top_left: size * -0.5, size }, pixel }
}

// How much of a pixel a shape covers, if the pixel is this far outside its edge.
pub fn View.cover(self, outside: F32) -> F32 { smoothstep(@pixel * 0.7, @pixel * -0.7, outside) }

pub fn radius_of(orbit: Orbit) -> F32 { F32(orbit.radius) / F32(planet_radius) }

pub fn angle_of(orbit: Orbit, moment: Instant) -> F32 {
  F32(orbits.radians(orbit.angle_at(moment)))
}

pub fn place_of(orbit: Orbit, moment: Instant) -> Vec2 {
  direction(angle_of(orbit, moment)) * radius_of(orbit)
}

// How far a point is outside a rectangle that's centered on the origin.
pub fn outside_box(at: Vec2, half_size: Vec2) -> F32 {
  beyond = at.abs() - half_size
  beyond.max(Vec2.zero()).length() + min(max(beyond.x, beyond.y), 0)
}

// How far a point is from the line between two others.
pub fn from_line(at: Vec2, from: Vec2, to: Vec2) -> F32 {
  span = to - from
  along = shading.saturate((at - from).dot(span) / max(span.length_squared(), 1e-9))
  (at - from - span * along).length()
}
