// The way that the followed tile takes across the sky. It rides an arc of an orbit while it waits,
// and crosses a straight line at each hop. What's behind it is solid, and what's booked is dotted.
import shading { Vec2, rgb }
import ../orbits { Instant, Orbit, moments_per_beat }
import ../story { Story }
import ../world { World }
import ./craft { antenna }
import ./lights { Circle, Lights, Line }
import ./loom

pub const color = rgb(0.75, 1.1, 1.3)
const dot_spacing: F32 = 0.055

// An arc is drawn as straight pieces, each of which takes this long to fly.
const moments_per_piece = 500

// A tile may be stranded for hours, so only the end of a wait is drawn.
const longest_arc = 150 * moments_per_beat

pub fn add_to(edit lights: Lights, story: Story, world: World) {
  now = world.moment()
  var since = story.taken * moments_per_beat
  for hop in story.hops {
    middle = hop.beat * moments_per_beat + moments_per_beat / 2
    add_arc(edit lights, hop.from_orbit, max(since, middle - longest_arc), middle, now)
    add_piece(
      edit lights,
      antenna(hop.from_orbit, middle),
      antenna(hop.to_orbit, middle),
      middle <= now,
    )
    since = middle
  }

  if whereabouts(story, world) is some(center) {
    lights.add_circle(Circle { center, radius: 0.12, color: color * 1.5, width: 0.012, glow: 0.06 })
  }
}

fn add_arc(edit lights: Lights, orbit: Orbit, from: Instant, until: Instant, now: Instant) {
  for start in from..until by moments_per_piece {
    end = start + moments_per_piece
    add_piece(edit lights, antenna(orbit, start), antenna(orbit, end), end <= now)
  }
}

fn add_piece(edit lights: Lights, from: Vec2, to: Vec2, is_past: Bool) {
  if is_past {
    lights.add_line(Line { from, to, color: color * 0.55, width: 0.01 })
    return
  }

  dots = ((to - from).length() / dot_spacing).round().to_int_clamped(1, 99)
  for dot in 0..dots {
    lights.add_circle(Circle {
      center: from.mix(to, F32(dot) / F32(dots)),
      radius: 0,
      color,
      width: 0.02,
    })
  }
}

// Where the tile is, unless it has landed.
fn whereabouts(story: Story, world: World) -> Vec2? {
  now = world.network.now
  if story.hops.first_where(hop => hop.beat == now) is some(hop) { return loom.shuttle(hop, world) }
  tile = try world.network.tiles.first_where(other => other.id == story.tile)
  antenna(try world.network.sky.orbit(tile.holder(now)), world.moment())
}
