// The satellite or station that's selected, and what can be done to it.
import ./builder
import ./fleet { Node }
import ./session

var chosen = last_placed()

// A node stops being selected when it leaves the sky, and is selected again if it comes back.
pub live selected = if @chosen is some(node) and session.world.network.sky.has(node) {
  some(node)
} else {
  none
}

// In each constellation, this is its station.
fn last_placed() -> Node? { session.world.network.sky.placed().last()?.0 }

pub fn reset() { @chosen = last_placed() }

pub fn select(node: Node?) { @chosen = node }

pub fn select_next() {
  nodes = session.world.network.sky.placed().map(((node, _)) => node)
  current = @selected else -1
  @chosen = nodes.first_where(node => node > current) else nodes.first()
}

pub fn nudge(height: Int, angle: Int) {
  node = @selected else return
  session.change((edit it) => builder.nudge(edit it, node, height, angle))
}

pub fn reverse_orbit() {
  node = @selected else return
  session.change((edit it) => builder.reverse_ring(edit it, node))
}

pub fn retire() {
  node = @selected else return
  session.change((edit it) => builder.retire(edit it, node))
}
