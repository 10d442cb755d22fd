// The satellites and the ground stations.
import shading { Quad, Rgb, Rgba, Vec2, abs, cos, direction, rgb, smoothstep, vec2 }
import ../fleet { Role }
import ../orbits { Instant, Orbit }
import ./geometry { View, from_line, outside_box }

// `up` points away from the planet. `light` is 1.0 in sunlight, and less in the planet's shadow.
pub data Craft { at: Vec2, up: Vec2, role: Role, light: F32, opacity: F32 }

// A station's dish is this far above the ground.
const mast: F32 = 0.075

pub table color_of(role: Role) -> Rgb {
  :camera  => rgb(1.5, 0.72, 0.16)
  :relay   => rgb(0.8, 0.95, 1.15)
  :station => rgb(0.25, 1.3, 0.8)
}

// The place where a node's beams end. A mast only lifts them farther from the planet.
pub fn antenna(orbit: Orbit, moment: Instant) -> Vec2 {
  direction(geometry.angle_of(orbit, moment)) * max(geometry.radius_of(orbit), 1 + mast)
}

pub fn Craft.new(role: Role, orbit: Orbit, moment: Instant, opacity: F32 = 1) -> Craft {
  at = antenna(orbit, moment)
  shadow = smoothstep(1.05, 0.9, abs(at.y)) * smoothstep(0, 0.2, at.x)
  Craft { at, up: at.normalize_or_zero(), role, light: 1 - shadow * 0.45, opacity }
}

pub fn Craft.quad(self) -> Quad { Quad.square(@at, 0.16) }

pub fn Craft.color_at(self, place: Vec2, view: View) -> Rgba {
  offset = place - @at
  local = vec2(offset.cross(@up), offset.dot(@up))
  color = if @role == :station { station(local, view) } else { satellite(local, @role, view) }
  (color.rgb() * @light).with_alpha(color.a * @opacity)
}

fn satellite(at: Vec2, role: Role, view: View) -> Rgba {
  wing = view.cover(outside_box(vec2(abs(at.x) - 0.088, at.y), vec2(0.04, 0.019)))
  boom = view.cover(outside_box(at, vec2(0.06, 0.004)))
  cells = rgb(0.08, 0.2, 0.62) * (1 + 0.45 * cos(abs(at.x) * 235))
  hull = view.cover(outside_hull(at, role))
  shading.gray(0.4)
    .mix(cells, wing)
    .mix(color_of(role), hull)
    .with_alpha(max(hull, max(wing, boom)))
}

// A relay is a plain box, and a camera is a ball with a lens that flares toward the planet.
fn outside_hull(at: Vec2, role: Role) -> F32 {
  if role != :camera { return outside_box(at, vec2(0.02, 0.02)) - 0.007 }
  min(at.length() - 0.036, outside_box(at + vec2(0, 0.045), vec2(-at.y * 0.42, 0.025)))
}

// A bowl on two legs, with a feed that stands up from its middle.
fn station(at: Vec2, view: View) -> Rgba {
  bowl = max((at - vec2(0, 0.055)).length() - 0.085, at.y - 0.018)
  legs = from_line(vec2(abs(at.x), at.y), vec2(0, -0.02), vec2(0.03, -mast)) - 0.008
  feed =
    min(from_line(at, Vec2.zero(), vec2(0, 0.06)) - 0.004, (at - vec2(0, 0.06)).length() - 0.011)
  color_of(:station).with_alpha(view.cover(min(bowl, min(legs, feed))))
}
