// The world that's on the page.
import ./builder { Ring }
import ./constellations { Constellation }
import ./fleet { Node, Role }
import ./orbits { Angle, moments_per_beat }
import ./world { World, beat_seconds }

// A world has run for this long before it's seen, so that the first picture is a busy one.
const head_start_beats = 40

pub var world = started(:loom)
var chosen: Node? = none

// A node stops being selected when it leaves the sky.
pub live selected = if @chosen is some(node) and @world.network.sky.has(node) { some(node) } else { none }

pub fn started(constellation: Constellation) -> World {
  var fresh = World(constellation.sky())
  fresh.pass(head_start_beats * moments_per_beat)
  fresh
}

pub fn pass(seconds: F64) {
  @world.pass((seconds / beat_seconds * F64(moments_per_beat)).round().to_int_clamped())
}

// ## Building

pub fn select(node: Node?) { @chosen = node }

// Returns false if the fleet has no more of this role.
pub fn add(role: Role, radius: Int, angle: Angle) -> Bool {
  @chosen = builder.add(edit @world, role, radius, angle) else return false
  true
}

// A satellite that's retiring may go while it's being dragged, and mustn't be brought back.
pub fn move(node: Node, radius: Int, angle: Angle) {
  if @world.network.sky.has(node) { builder.put(edit @world, node, radius, angle) }
}

pub fn resize(ring: Ring, radius: Int) {
  builder.reshape(edit @world, ring.nodes, radius, ring.is_clockwise)
}
