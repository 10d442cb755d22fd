// The changes that can be taken back. An orbit says where its satellite is at every moment, so all
// that has to be kept of a change is the sky that it found.
import ./fleet { Node, node_count }
import ./sky { Sky }
import ./world { World }

// `skies` has the sky that each change found, oldest first. The latest change's is in `pending`
// while it's under way, or if it was passed over, since a sequel may still add to it.
pub type History { skies: List<Sky> = [], pending: Sky? = none }

pub fn History.new() -> History { History {} }

pub fn History.is_empty(self) -> Bool { @skies.is_empty() }

// `sky` is as the change found it. A sequel is part of the change before it.
pub fn History.begin_change(edit self, sky: Sky, is_sequel: Bool) {
  if not is_sequel {
    @pending = sky
  } else if @pending is none {
    @pending = @skies.pop() else panic("a sequel has no change before it")
  }
}

// `sky` is as the change left it. If there's nothing to take back, the change is passed over.
pub fn History.end_change(edit self, sky: Sky) {
  before = @pending else panic("no change has begun")
  if restored(before, sky) == sky { return }
  @skies.push(before)
  @pending = none
}

// A name is used again once its satellite has left. The newcomer mustn't be taken for that one, and
// be put on its orbit.
pub fn History.note_added(edit self, node: Node) {
  for edit sky in @skies { forget_if_retiring(edit sky, node) }
  if edit @pending is some(sky) { forget_if_retiring(edit sky, node) }
}

fn forget_if_retiring(edit sky: Sky, node: Node) {
  if sky.is_retiring(node) { sky.remove(node) }
}

// Takes back the newest change.
pub fn History.undo(edit self, edit world: World) {
  before = @skies.pop() else panic("there's nothing to undo")
  @pending = none
  world.change_sky(restored(before, world.network.sky))
}

// What `sky` becomes when a change that found `before` is taken back.
fn restored(before: Sky, take sky: Sky) -> Sky {
  for node in 0..node_count {
    if before.orbit(node) is some(orbit) and not before.is_retiring(node) {
      sky.remove(node)  // Otherwise it would go on retiring.
      sky.place(node, orbit)
    } else if before.orbit(node) is some(orbit) and sky.is_retiring(node) {
      sky.place(node, orbit)
    } else {
      // What was added may have tiles to hand on, so it can't just be removed.
      sky.retire(node)
    }
  }

  sky
}
