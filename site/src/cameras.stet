// When the cameras take their pictures.
import ./album { Album }
import ./fleet { Node }
import ./network { Network }
import ./orbits { Instant, Orbit, degree, moments_per_beat }
import ./specs { has_fresh_ids, only_adds }

// The sun is to the left and the planet turns clockwise, so it's always dusk at the top. A camera
// can see the sunset from this far on either side.
pub const dusk = 270 * degree
pub const dusk_reach = 38 * degree

const shots_per_beat = 2

fn sees_sunset(orbit: Orbit, moment: Instant) -> Bool {
  orbits.swing(dusk, orbit.angle_at(moment)).abs() <= dusk_reach
}

// How many pictures a node tries to take as the present beat begins.
pub fn shots_tried(network: Network, node: Node) -> Size {
  orbit = network.sky.orbit(node) else return 0
  if fleet.role(node) != :camera or network.sky.is_retiring(node) { return 0 }
  if sees_sunset(orbit, network.now * moments_per_beat) { shots_per_beat } else { 0 }
}

pub fn take_pictures(edit network: Network, edit album: Album) {
  claim only_adds(old network, network) and has_fresh_ids(old network, network)

  now = network.now
  for (node, _) in network.sky.placed() {
    for _ in 0..shots_tried(network, node) {
      tile = network.taken
      if album.wants_tiles() and network.capture(node) { album.note_capture(tile, node, now) }
    }
  }
}
