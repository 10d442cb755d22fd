// The changes that can be taken back. An orbit says where its satellite is at every moment, so all
// that has to be kept of a change is the sky that it found.
import ./fleet { Node, node_count }
import ./network { keeps_holders }
import ./sky { Sky }
import ./world { World }

// `skies` has the sky that each change found, oldest first. The latest change's is in `pending`
// while it's under way, or if it was passed over, since a sequel may still add to it.
pub type History { skies: List<Sky> = [], pending: Sky? = none }

pub fn History.new() -> History { History {} }

pub fn History.is_empty(self) -> Bool { @skies.is_empty() }

// `sky` is as the change found it. A sequel is part of the change before it.
pub fn History.begin_change(edit self, sky: Sky, is_sequel: Bool) {
  claim if not is_sequel {
    @pending == sky and @skies == old @skies
  } else if old @pending is none {
    @pending is some(found) and @skies + [found] == old @skies
  } else {
    identical(self, old self)
  }

  if not is_sequel {
    @pending = sky
  } else if @pending is none {
    @pending = @skies.pop() else panic("a sequel has no change before it")
  }
}

// `sky` is as the change left it. If there's nothing to take back, the change is passed over.
pub fn History.end_change(edit self, sky: Sky) {
  claim old @pending is some(found)
    and if is_as_it_was(found, sky) {
      identical(self, old self)
    } else {
      @skies == old @skies + [found] and @pending is none
    }

  before = @pending else panic("no change has begun")
  if restored(before, sky) == sky { return }
  @skies.push(before)
  @pending = none
}

// The same things are in service, on the same orbits, and nothing that was retiring has been moved.
spec fn is_as_it_was(before: Sky, after: Sky) -> Bool {
  every node: Node {
    is_in_service(before, node) == is_in_service(after, node)
      and if before.has(node) and after.has(node) { before.orbit(node) == after.orbit(node) }
  }
}

spec fn is_in_service(sky: Sky, node: Node) -> Bool { sky.has(node) and not sky.is_retiring(node) }

// A name is used again once its satellite has left. The newcomer mustn't be taken for that one, and
// be put on its orbit.
pub fn History.note_added(edit self, node: Node) {
  claim @skies.size == old @skies.size and (@pending is none) == (old @pending is none)
  claim every i, sky in old @skies { forgets_only(sky, @skies[i], node) }
  claim if old @pending is some(sky) and @pending is some(later) { forgets_only(sky, later, node) }

  for edit sky in @skies { forget_if_retiring(edit sky, node) }
  if edit @pending is some(sky) { forget_if_retiring(edit sky, node) }
}

spec fn forgets_only(before: Sky, after: Sky, retiree: Node) -> Bool {
  every node: Node {
    if node == retiree and before.is_retiring(node) {
      not after.has(node)
    } else {
      after.body(node) == before.body(node)
    }
  }
}

fn forget_if_retiring(edit sky: Sky, node: Node) {
  if sky.is_retiring(node) { sky.remove(node) }
}

// Takes back the newest change.
pub fn History.undo(edit self, edit world: World) {
  require not @is_empty()
  spec found = old @skies[@skies.size - 1]
  spec earlier = old world.network
  claim @skies + [found] == old @skies

  // Just what was in service before the change is in service, on exactly its old orbit.
  claim every node: Node {
    is_in_service(world.network.sky, node) == is_in_service(found, node)
      and if is_in_service(found, node) { world.network.sky.orbit(node) == found.orbit(node) }
  }

  // Nothing else comes back.
  claim every node: Node {
    if world.network.sky.has(node) { earlier.sky.has(node) or is_in_service(found, node) }
  }

  // No beat, landing or best time is taken back, and no tile is lost.
  claim world.network.now == earlier.now and world.part == old world.part
  claim world.network.landed == earlier.landed and identical(world.album, old world.album)
  claim keeps_holders(earlier.tiles, world.network.tiles, earlier.now)

  before = @skies.remove(@skies.size - 1)
  @pending = none
  world.change_sky(restored(before, world.network.sky))
}

// What `sky` becomes when a change that found `before` is taken back.
fn restored(before: Sky, take sky: Sky) -> Sky {
  claim every node: Node { is_restored(before, old sky, result, node) }

  for node in 0..node_count {
    invariant every other: Node {
      if other < node {
        is_restored(before, old sky, sky, other)
      } else {
        sky.body(other) == (old sky).body(other)
      }
    }

    if before.orbit(node) is some(orbit) and not before.is_retiring(node) {
      sky.remove(node)  // Otherwise it would go on retiring.
      sky.place(node, orbit)
    } else if before.orbit(node) is some(orbit) and sky.is_retiring(node) {
      sky.place(node, orbit)
    } else {
      // What was added may have tiles to hand on, so it can't just be removed.
      sky.retire(node)
    }
  }

  sky
}

spec fn is_restored(before: Sky, present: Sky, after: Sky, node: Node) -> Bool {
  if is_in_service(before, node) { return after.body(node) == before.body(node) }
  if not present.has(node) { return not after.has(node) }
  is_same_retiree = before.is_retiring(node) and present.is_retiring(node)
  after.is_retiring(node)
    and after.orbit(node) == if is_same_retiree { before.orbit(node) } else { present.orbit(node) }
}
