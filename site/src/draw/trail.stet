// The way that the followed tile takes across the sky. It rides an arc of an orbit while it waits,
// and crosses a straight line at each hop. What's behind it is solid, and what's booked is dotted.
import shading { Vec2, rgb }
import ../journeys { Hop, Ride }
import ../story { Story }
import ../world { World }
import ./craft { antenna }
import ./lights { Circle, Lights, Line }
import ./loom

pub const color = rgb(0.75, 1.1, 1.3)
const dot_spacing: F32 = 0.055

// An arc is drawn as straight pieces, each of which takes this long to fly.
const moments_per_piece = 500

type Stroke = solid | dotted

pub fn add_to(edit lights: Lights, story: Story, world: World) {
  for ride in story.journey.rides() { add_arc(edit lights, ride, :solid) }
  for hop in story.journey.hops { add_hop(edit lights, hop, :solid) }

  // A hop that's under way may still be cut, so it's dotted until it's over.
  var since = world.moment()
  for hop in story.booked {
    add_arc(edit lights, Ride { orbit: hop.from_orbit, from: since, until: hop.moment }, :dotted)
    add_hop(edit lights, hop, :dotted)
    since = hop.moment
  }

  if whereabouts(story, world) is some(center) {
    lights.add_circle(Circle { center, radius: 0.12, color: color * 1.5, width: 0.012, glow: 0.06 })
  }
}

fn add_hop(edit lights: Lights, hop: Hop, stroke: Stroke) {
  (from, to) = (antenna(hop.from_orbit, hop.moment), antenna(hop.to_orbit, hop.moment))
  add_piece(edit lights, from, to, stroke)
}

// The pieces end at the same moments whenever the ride begins, so that the dots stand still.
fn add_arc(edit lights: Lights, ride: Ride, stroke: Stroke) {
  var start = ride.from
  while start < ride.until {
    end = min((start / moments_per_piece + 1) * moments_per_piece, ride.until)
    add_piece(edit lights, antenna(ride.orbit, start), antenna(ride.orbit, end), stroke)
    start = end
  }
}

fn add_piece(edit lights: Lights, from: Vec2, to: Vec2, stroke: Stroke) {
  if stroke == :solid {
    lights.add_line(Line { from, to, color: color * 0.55, width: 0.01 })
    return
  }

  dots = ((to - from).length() / dot_spacing).round().to_int_clamped(1, 99)
  for dot in 0..dots {
    lights.add_circle(Circle {
      center: from.mix(to, F32(dot) / F32(dots)),
      radius: 0,
      color,
      width: 0.02,
    })
  }
}

// Where the tile is, unless it has landed.
fn whereabouts(story: Story, world: World) -> Vec2? {
  now = world.network.now
  if story.booked.first() is some(hop) and hop.beat == now { return loom.shuttle(hop, world) }
  tile = try world.network.tiles.first_where(other => other.id == story.journey.tile)
  antenna(try world.network.sky.orbit(tile.holder(now)), world.moment())
}
