// The changes that a person can make to the sky.
import ./fleet { Node, Role }
import ./orbits { Angle, Orbit, OrbitRadius }
import ./sky { Sky }
import ./world { World }

// A satellite that's put this many kilometers from an orbit, or fewer, joins it.
const snap_distance = 320

// An orbit, and the satellites that share it. Two at one height go opposite ways.
pub data Ring { radius: OrbitRadius, is_clockwise: Bool, nodes: List<Node> }

spec fn Ring.fits(self, sky: Sky) -> Bool {
  every node in @nodes {
    sky.orbit(node)?.radius == @radius and sky.orbit(node)?.is_clockwise() == @is_clockwise
  }
}

pub fn rings(sky: Sky) -> List<Ring> {
  claim every ring in result { ring.fits(sky) }
  claim every node: Node {
    if sky.has(node) and not fleet.is_station(node) {
      any ring in result { ring.nodes.has(node) }
    }
  }

  var found = Map<(Int, Bool), Ring>()
  placed = sky.placed()
  for index, (node, orbit) in placed {
    invariant every (done, its) in placed[..index] {
      fleet.is_station(done) or found.get((its.radius, its.is_clockwise()))?.nodes.has(done) == true
    }

    invariant every course, ring in found {
      course == (ring.radius, ring.is_clockwise) and ring.fits(sky)
    }

    if fleet.is_station(node) { continue }
    ring = Ring { radius: orbit.radius, is_clockwise: orbit.is_clockwise(), nodes: [] }
    found.get_or_insert((orbit.radius, orbit.is_clockwise()), ring).nodes.push(node)
  }

  found.values()
}

pub fn ring_of(sky: Sky, node: Node) -> Ring? {
  claim if result is some(ring) { ring.nodes.has(node) and ring.fits(sky) }

  rings(sky).first_where(ring => ring.nodes.has(node))
}

// The nearest ring that has a satellite in it other than `moving`, whose own ring wins a tie.
fn nearest_ring(sky: Sky, radius: Int, moving: Node? = none) -> Ring? {
  rings(sky)
    .filter(ring => ring.nodes.any(node => node != moving))
    .min_by(ring => ((ring.radius - radius).abs(), ring.nodes.all(node => node != moving)))
}

pub fn ring_near(sky: Sky, radius: Int, moving: Node? = none) -> Ring? {
  ring = try nearest_ring(sky, radius, moving)
  if (ring.radius - radius).abs() <= snap_distance { ring } else { none }
}

fn allowed(radius: Int) -> OrbitRadius { radius.clamp(orbits.lowest_orbit, orbits.highest_orbit) }

// A drag puts its node somewhere in passing on each frame, and for good when it's let go.
pub type Placing = in_passing | for_good

// The orbit that a node gets if it's put here. On a ring it goes the ring's way. Elsewhere a
// satellite keeps its own way, and a new one turns against its neighbors, to meet more of them.
// One that's only passing over a ring keeps its own way there too.
pub fn orbit_for(
  world: World,
  node: Node,
  radius: Int,
  angle: Angle,
  placing: Placing = :for_good,
) -> Orbit {
  (sky, moment) = (world.network.sky, world.moment())
  if fleet.is_station(node) { return Orbit.grounded(angle, moment) }
  own_way = sky.orbit(node)?.is_clockwise() else (nearest_ring(sky, radius)?.is_clockwise != true)
  if ring_near(sky, allowed(radius), moving: node) is some(ring) {
    way = if placing == :in_passing { own_way } else { ring.is_clockwise }
    return Orbit.circling(ring.radius, angle, moment, way)
  }

  Orbit.circling(allowed(radius), angle, moment, own_way)
}

// Adds a node, or moves one that's already there.
pub fn put(edit world: World, node: Node, radius: Int, angle: Angle, placing: Placing = :for_good) {
  place(edit world, node, orbit_for(world, node, radius, angle, placing: placing))
}

fn place(edit world: World, node: Node, orbit: Orbit) {
  var sky = copy world.network.sky
  sky.place(node, orbit)
  world.change_sky(sky)
}

// Moves a node by a step up or down, or round the planet. It only joins a ring that the step takes
// it toward.
pub fn nudge(edit world: World, node: Node, climb: Int, swing: Int) {
  orbit = world.network.sky.orbit(node) else return
  angle = (orbit.angle_at(world.moment()) + swing).floor_mod(orbits.turn)
  radius = orbit.radius + climb
  var moved = orbit_for(world, node, radius, angle)
  is_onward = (moved.radius - orbit.radius) * climb > 0
  if not is_onward and not fleet.is_station(node) {
    moved = Orbit.circling(allowed(radius), angle, world.moment(), orbit.is_clockwise())
  }

  place(edit world, node, moved)
}

// Returns none if every node of this role is already in use.
pub fn add(edit world: World, role: Role, radius: Int, angle: Angle) -> Node? {
  node = try world.network.sky.spare(role)
  put(edit world, node, radius, angle)
  node
}

// Gives satellites a new height. Each keeps its place round the planet, and the way that it goes.
pub fn resize(edit world: World, nodes: [Node], radius: Int) {
  reshape(edit world, nodes, radius, orbit => orbit.is_clockwise())
}

pub fn reverse_ring(edit world: World, node: Node) {
  ring = ring_of(world.network.sky, node) else return
  reshape(edit world, ring.nodes, ring.radius, orbit => not orbit.is_clockwise())
}

fn reshape(edit world: World, nodes: [Node], radius: Int, goes_clockwise: fn(Orbit) -> Bool) {
  var sky = copy world.network.sky
  moment = world.moment()
  for node in nodes {
    orbit = sky.orbit(node) else continue
    angle = orbit.angle_at(moment)
    sky.place(node, Orbit.circling(allowed(radius), angle, moment, goes_clockwise(orbit)))
  }

  world.change_sky(sky)
}

// A station goes at once, and a satellite goes when it has handed on its last tile.
pub fn retire(edit world: World, node: Node) {
  var sky = copy world.network.sky
  sky.retire(node)
  world.change_sky(sky)
}
