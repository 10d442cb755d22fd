// Anything that a person can do to a sky, for the tests that generate runs of changes.
import ../builder
import ../fleet { Node, Role }
import ../orbits { Angle, OrbitRadius, degree }
import ../sky { Sky }
import ../world { World }

pub type Act = add(Role, OrbitRadius, Angle) | move(OrbitRadius, Angle) | nudge | reverse | retire

// Only adding can do without a node to act on. Returns the node that it added.
pub fn Act.perform(self, edit world: World, node: Node?) -> Node? {
  match self {
    :add(role, radius, angle) => return builder.add(edit world, role, radius, angle)
    :move(radius, angle) => builder.put(edit world, try node, radius, angle)
    :nudge => builder.nudge(edit world, try node, 0, 5 * degree)
    :reverse => builder.reverse_ring(edit world, try node)
    :retire => builder.retire(edit world, try node)
  }

  none
}

// Chooses a satellite or a station by its place among those that are there.
pub fn node_at(sky: Sky, place: u8) -> Node? {
  placed = sky.placed()
  if placed.is_empty() { none } else { placed[place % placed.size].0 }
}
