// What a place in the picture of the sky means to the pointer.
import shading { Vec2 }
import ./builder { Ring }
import ./draw/craft
import ./fleet { Node }
import ./orbits { Angle }
import ./sky { Sky }
import ./world { World }

// How near the pointer has to be to a node, in planet radii.
const grab_distance: F32 = 0.19

// The same for the ground and the highest orbit, in kilometers.
const margin = 700

pub type Target = node(Node) | ring(Ring) | ground | space | nothing

pub fn Target.can_be_dragged(self) -> Bool { self is :node(_) | :ring(_) }

// What there is to drag. What was pressed may have been retired since.
pub fn Target.nodes_in(self, sky: Sky) -> List<Node> {
  match self {
    :node(node) => if sky.has(node) { [node] } else { [] }
    :ring(ring) => ring.nodes.filter(node => sky.has(node))
    :ground | :space | :nothing => []
  }
}

pub fn radius_at(at: Vec2) -> Int { (at.length() * F32(orbits.planet_radius)).to_int_clamped() }

pub fn angle_at(at: Vec2) -> Angle { orbits.from_radians(F64(at.y.atan2(at.x))) }

pub fn target_at(world: World, at: Vec2) -> Target {
  nearest = world.network.sky.placed()
    .map(((node, orbit)) => (node, (craft.antenna(orbit, world.moment()) - at).length()))
    .min_by(((_, distance)) => distance)
  if nearest is some((node, distance)) and distance < grab_distance { return :node(node) }

  radius = radius_at(at)
  if radius < orbits.planet_radius + margin { return :ground }
  if builder.ring_near(world.network.sky, radius) is some(ring) { return :ring(ring) }
  if radius < orbits.highest_orbit + margin { :space } else { :nothing }
}
