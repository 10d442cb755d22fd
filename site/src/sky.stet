// Where everything is, and so which links are open in any beat to come.
import ./fleet { Node, Role, node_count }
import ./orbits { Beat, Orbit }

// No radio reaches farther than this many kilometers.
pub const radio_range = 10_500

// A satellite that's retiring is sent no more tiles, and only hands on those that it has.
pub data Body { orbit: Orbit, is_retiring: Bool = false }

pub type Sky { bodies: List<Body?> } where bodies.size == node_count

pub fn Sky.new() -> Sky { Sky { bodies: List.filled(node_count, none) } }

pub spec fn Sky.body(self, node: Node) -> Body? { @bodies[node] }

pub fn Sky.has(self, node: Node) -> Bool { @bodies[node] is not none }

pub fn Sky.orbit(self, node: Node) -> Orbit? { @bodies[node]?.orbit }

pub fn Sky.is_retiring(self, node: Node) -> Bool { @bodies[node]?.is_retiring == true }

// Every node that's there, with its orbit.
pub fn Sky.placed(self) -> List<(Node, Orbit)> {
  claim every (node, orbit) in result { @orbit(node) == orbit }
  claim every node: Node {
    if @has(node) {
      any (listed, _) in result { listed == node }
    }
  }

  var found = List<(Node, Orbit)>()
  for node in 0..node_count {
    if @orbit(node) is some(orbit) { found.push((node, orbit)) }
  }

  found
}

pub fn Sky.has_station(self) -> Bool {
  claim result == any node: Node { fleet.is_station(node) and @has(node) }

  fleet.with_role(:station).any(node => @has(node))
}

// The first node of this role that isn't in use.
pub fn Sky.spare(self, role: Role) -> Node? {
  fleet.with_role(role).first_where(node => not @has(node))
}

// Adds the node, or moves it if it's already there.
pub fn Sky.place(edit self, node: Node, orbit: Orbit) {
  claim @orbit(node) == orbit and @is_retiring(node) == old @is_retiring(node)
  claim differs_only_at(old self, self, node)

  @bodies[node] = Body { orbit, is_retiring: @is_retiring(node) }
}

pub fn Sky.retire(edit self, node: Node) {
  claim @orbit(node) == old @orbit(node) and @is_retiring(node) == @has(node)
  claim differs_only_at(old self, self, node)

  if edit @bodies[node] is some(body) { body.is_retiring = true }
}

pub fn Sky.remove(edit self, node: Node) {
  claim not @has(node) and not @is_retiring(node)
  claim differs_only_at(old self, self, node)

  @bodies[node] = none
}

spec fn differs_only_at(before: Sky, after: Sky, node: Node) -> Bool {
  every other: Node { other == node or after.body(other) == before.body(other) }
}

// Whether a beam can join two nodes for the whole of a beat.
pub fn Sky.is_open(self, a: Node, b: Node, beat: Beat) -> Bool {
  claim result == (a != b and @stay_in_sight(a, b, beat) and @stay_in_range(a, b, beat))
  claim if result { @beam_misses_planet(a, b, beat) }

  first = @orbit(a) else return false
  second = @orbit(b) else return false
  a != b
    and orbits.stay_in_sight(first, second, beat)
    and orbits.stay_in_range(first, second, beat, radio_range)
}

// Both nodes are there, and the planet isn't between them at any moment of the beat.
pub spec fn Sky.beam_misses_planet(self, a: Node, b: Node, beat: Beat) -> Bool {
  first = @orbit(a) else return false
  second = @orbit(b) else return false
  orbits.beam_misses_planet(first, second, beat)
}

spec fn Sky.stay_in_sight(self, a: Node, b: Node, beat: Beat) -> Bool {
  first = @orbit(a) else return false
  second = @orbit(b) else return false
  every part in 0..=orbits.moments_per_beat {
    orbits.is_in_sight(first, second, beat * orbits.moments_per_beat + part)
  }
}

// The range is README.md's, written out so that a change to `radio_range` is noticed.
spec fn Sky.stay_in_range(self, a: Node, b: Node, beat: Beat) -> Bool {
  first = @orbit(a) else return false
  second = @orbit(b) else return false
  orbits.stay_in_range(first, second, beat, 10_500)
}
