// The beams. Open links are the warp, and each tile that crosses one leaves a thread of its color.
import shading { Rgb, Vec2, exp, rgb, smoothstep }
import ../album
import ../fleet
import ../journeys { Hop }
import ../orbits { Instant, moments_per_beat }
import ../world { Cut, World, afterglow_beats }
import ./craft { antenna }
import ./lights { Circle, Lights, Line }
import ./sunset

// A beam moves as it shines, and leaves a thread behind this often.
const moments_per_thread = 500

pub fn add_to(edit lights: Lights, world: World) {
  add_open_links(edit lights, world)
  for hop in world.recent_hops { add_threads(edit lights, hop, world.moment()) }
  for hop in world.hops() {
    add_threads(edit lights, hop, world.moment())
    add_beam(edit lights, hop, world)
  }

  add_flashes(edit lights, world)
  for cut in world.recent_cuts { add_cut(edit lights, cut, world.moment()) }
}

pub fn color_of(tile: Size) -> Rgb { sunset.tile_color(album.cell_of(tile)) }

// A link fades in during its first beat, and out during its last.
fn add_open_links(edit lights: Lights, world: World) {
  (sky, now, moment) = (world.network.sky, world.network.now, world.moment())
  progress = world.beats_since(now)
  placed = sky.placed()
  for index, (a, a_orbit) in placed {
    for (b, b_orbit) in placed[..index] {
      if not sky.is_open(a, b, now) { continue }
      opening = if now > 0 and sky.is_open(a, b, now - 1) { 1 } else { progress }
      closing = if sky.is_open(a, b, now + 1) { 1 } else { 1 - progress }
      tint = if fleet.is_station(a) { rgb(0.03, 0.2, 0.13) } else { rgb(0.035, 0.08, 0.16) }
      (from, to) = (antenna(a_orbit, moment), antenna(b_orbit, moment))
      lights.add_line(Line { from, to, color: tint * min(opening, closing) })
    }
  }
}

fn add_threads(edit lights: Lights, hop: Hop, now: Instant) {
  color = color_of(hop.tile)
  for part in moments_per_thread..=moments_per_beat by moments_per_thread {
    moment = hop.beat * moments_per_beat + part
    if moment > now { return }
    freshness = 1 - F32(now - moment) / F32((afterglow_beats - 1) * moments_per_beat)
    (from, to) = (antenna(hop.from_orbit, moment), antenna(hop.to_orbit, moment))
    lights.add_line(Line {
      from,
      to,
      color: color * (max(freshness, 0).powi(3) * 0.5),
      width: 0.005,
    })
  }
}

// Where a tile is on its way across. Each sets out at its own time in the beat, so that they don't
// all march together.
pub fn shuttle(hop: Hop, world: World) -> Vec2 {
  delay = shading.random(hop.tile + hop.beat) * 0.2
  along = smoothstep(delay - 0.1, delay + 0.85, world.beats_since(hop.beat))
  antenna(hop.from_orbit, world.moment()).mix(antenna(hop.to_orbit, world.moment()), along)
}

fn add_beam(edit lights: Lights, hop: Hop, world: World) {
  (from, to) = (antenna(hop.from_orbit, world.moment()), antenna(hop.to_orbit, world.moment()))
  (color, head) = (color_of(hop.tile), shuttle(hop, world))
  strength = 0.45 + 0.55 * smoothstep(1, 0.6, world.beats_since(hop.beat))
  lights.add_line(Line { from, to, color: color * (strength * 0.6), width: 0.009, glow: 0.06 })
  lights.add_line(Line {
    from,
    to: head,
    color: (color + 0.12) * (strength * 1.6),
    width: 0.013,
    glow: 0.07,
  })

  lights.add_circle(Circle { center: head, radius: 0, color: color * 5, glow: 0.16 })
}

// A camera flashes as it takes a tile, and a ring spreads from a station as one lands.
fn add_flashes(edit lights: Lights, world: World) {
  moment = world.moment()
  for tile in world.network.tiles {
    journey = world.album.journey(tile.id) else continue
    if journey.taken != world.network.now { continue }
    orbit = world.network.sky.orbit(journey.camera) else continue
    flash = exp(world.beats_since(journey.taken) * -3.5)
    lights.add_circle(Circle {
      center: antenna(orbit, moment),
      radius: 0,
      color: rgb(4, 2.4, 1) * flash,
      glow: 0.34,
    })
  }

  for hop in world.recent_hops {
    age = world.beats_since(hop.beat + 1) / 2.5
    if not fleet.is_station(hop.to) or age >= 1 { continue }
    color = color_of(hop.tile) * ((1 - age).powi(2) * 1.2)
    lights.add_circle(Circle {
      center: antenna(hop.to_orbit, moment),
      radius: 0.06 + age * 0.2,
      color,
      width: 0.008,
      glow: 0.03,
    })
  }
}

// A beam that's cut breaks into dashes, which shrink away where it was.
fn add_cut(edit lights: Lights, cut: Cut, now: Instant) {
  left = 1 - F32(now - cut.moment) / F32(2 * moments_per_beat)
  if left <= 0 { return }
  (from, to) = (antenna(cut.hop.from_orbit, cut.moment), antenna(cut.hop.to_orbit, cut.moment))
  for dash in 0..8 {
    start = F32(dash) / 8
    color = rgb(1.2, 1.3, 1.6) * left
    lights.add_line(Line {
      from: from.mix(to, start),
      to: from.mix(to, start + left / 14),
      color,
      width: 0.01,
    })
  }
}
