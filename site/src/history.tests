import ./builder
import ./orbits { degree, moments_per_beat }
import ./testing/acts { Act, node_at }
import ./testing/worlds { fresh, harbor, ibis, swift, tern }

// A world and its history, which hears of each change as it does on the page.
data Bench { world: World, history: History = History() }

fn loom() -> Bench { Bench { world: fresh(:loom) } }

fn Bench.sky(self) -> Sky { @world.network.sky }

fn Bench.change(edit self, step: fn(edit World), is_sequel: Bool = false) {
  @history.begin_change(@sky(), is_sequel)
  step(edit @world)
  @history.end_change(@sky())
}

fn Bench.retire(edit self, node: Node, is_sequel: Bool = false) {
  @change((edit it) => builder.retire(edit it, node), is_sequel: is_sequel)
}

fn Bench.swing(edit self, node: Node, degrees: Int, is_sequel: Bool = false) {
  @change((edit it) => builder.nudge(edit it, node, 0, degrees * degree), is_sequel: is_sequel)
}

fn Bench.launch(edit self, is_sequel: Bool = false) -> Node {
  node = @sky().spare(:relay) else panic("there's no relay to spare")
  @change((edit it) => builder.put(edit it, node, 12_200, 270 * degree), is_sequel: is_sequel)
  @history.note_added(node)
  node
}

fn Bench.undo(edit self) { @history.undo(edit @world) }

fn Bench.play(edit self, beats: Size) { @world.pass(beats * moments_per_beat) }

fn Bench.tiles_aboard(self, node: Node) -> List<Size> {
  @world.network.tiles.filter(tile => tile.holder(@world.network.now) == node).map(tile => tile.id)
}

fn Bench.play_until_loaded(edit self, node: Node) {
  while @tiles_aboard(node).is_empty() { @play(1) }
}

test "changes are taken back newest first, and a sequel goes with the change before it" {
  var bench = loom()
  for press in 0..6 { bench.swing(harbor, 5, is_sequel: press > 0) }
  moved = bench.sky()
  bench.change((edit it) => builder.reverse_ring(edit it, swift))
  bench.play(60)
  bench.undo()
  expect bench.sky() == moved
  bench.undo()
  expect bench.sky() == loom().sky() and bench.history.is_empty() and bench.world.network.now == 100
}

test "a launch that's undone hands on its tiles before it goes" {
  var bench = loom()
  expect bench.launch() == ibis
  bench.play_until_loaded(ibis)
  aboard = bench.tiles_aboard(ibis)
  bench.undo()
  expect bench.sky().is_retiring(ibis) and bench.tiles_aboard(ibis) == aboard
  bench.play(40)
  expect bench.sky() == loom().sky()
  expect aboard.all(tile => bench.world.album.journey(tile)?.landed is not none)
}

test "what was retired comes back with its own change, and not with a later one" {
  var bench = loom()
  bench.retire(tern)
  retiring = bench.sky()
  bench.swing(tern, 5)
  has_left = each(false, true)
  if has_left { bench.play(60) }
  bench.undo()
  expect if has_left { not bench.sky().has(tern) } else { bench.sky() == retiring }
  bench.undo()
  expect bench.sky() == loom().sky()
}

test "a satellite that's given a retired one's name isn't taken for it" {
  var bench = loom()
  bench.retire(tern)
  bench.swing(harbor, 5)
  bench.play(60)
  is_sequel = each(false, true)
  expect bench.launch(is_sequel: is_sequel) == tern
  bench.play_until_loaded(tern)
  (orbit, aboard) = (bench.sky().orbit(tern), bench.tiles_aboard(tern))
  if not is_sequel { bench.undo() }
  bench.undo()
  expect bench.sky().is_retiring(tern) and bench.sky().orbit(tern) == orbit

  // The first Tern has to come back, so it takes the newcomer's place.
  bench.undo()
  expect bench.sky() == loom().sky() and bench.tiles_aboard(tern) == aboard
}

test "a change that left the sky as it was is passed over, unless a sequel adds to it" {
  var bench = loom()
  bench.swing(swift, 5)
  moved = bench.sky()
  bench.swing(harbor, 5)
  bench.swing(harbor, -5, is_sequel: true)
  if each(false, true) {
    bench.retire(harbor, is_sequel: true)
    bench.undo()
    expect bench.sky() == moved
  }

  bench.undo()
  expect bench.sky() == loom().sky() and bench.history.is_empty()
}

test "a retired satellite's leaving gives an idle drag nothing to take back" {
  var bench = loom()
  bench.retire(tern)
  bench.change((edit it) => it.pass(20 * moments_per_beat))
  expect not bench.sky().has(tern)
  bench.undo()
  expect bench.sky() == loom().sky() and bench.history.is_empty()
}

test "a launch that's retired in the same change is passed over, even if it has tiles" {
  var bench = loom()
  bench.play_until_loaded(bench.launch())
  bench.retire(ibis, is_sequel: true)
  expect bench.sky().is_retiring(ibis) and bench.history.is_empty()
}

// ## Any changes at all

// An act is aimed at the node that has this place in the sky.
type Step = act(Act, u8) | sequel(Act, u8) | wait(u8) | undo

// The model tells apart the bearers of one name, by giving each a serial number.
data Census { sky: Sky, serials: [Int; node_count] = [0; node_count] }

fn Census.serves(self, node: Node) -> Bool { @sky.has(node) and not @sky.is_retiring(node) }

fn Census.has_same(self, other: Census, node: Node) -> Bool {
  @sky.has(node) and other.sky.has(node) and @serials[node] == other.serials[node]
}

fn has_changed(before: Census, after: Census) -> Bool {
  List<Node>.filled_by(node_count, node => node).any(node => {
    is_kept = before.has_same(after, node) or after.serves(node)
    before.serves(node) != after.serves(node)
      or (is_kept and before.sky.orbit(node) != after.sky.orbit(node))
  })
}

fn perform(edit bench: Bench, edit census: Census, act: Act, place: u8, is_sequel: Bool) {
  aim = node_at(bench.sky(), place)
  var added: Node? = none
  bench.change((edit it) => added = act.perform(edit it, aim), is_sequel: is_sequel)
  census.sky = bench.sky()
  if added is some(node) {
    bench.history.note_added(node)
    census.serials[node] += 1
  }
}

fn check_undo(edit bench: Bench, edit census: Census, before: Census) {
  world = copy bench.world
  bench.undo()
  for node in 0..node_count {
    if before.serves(node) {
      expect bench.sky().orbit(node) == before.sky.orbit(node) and not bench.sky().is_retiring(node)
      census.serials[node] = before.serials[node]
    } else if bench.tiles_aboard(node).is_empty() {
      expect not bench.sky().has(node)
    } else {
      owner = if before.has_same(census, node) { before } else { census }
      expect bench.sky().orbit(node) == owner.sky.orbit(node) and bench.sky().is_retiring(node)
    }
  }

  census.sky = bench.sky()
  expect bench.world.moment() == world.moment() and bench.world.album == world.album
}

test "undoing agrees with a model that lists every change and knows each satellite" (
  steps: [Step; 30],
) {
  set_time_limit(2m)
  var bench = Bench { world: fresh(:ferries) }
  var census = Census { sky: bench.sky() }, can_join = false

  // Each change has the census from before it, and the one from after it.
  var changes = List<(Census, Census)>()
  for step in steps[..] + List.filled(steps.size, Step.undo) {
    match step {
      :act(act, place) | :sequel(act, place) => {
        is_sequel = can_join and step is :sequel(..)
        before = if is_sequel { changes.remove(changes.size - 1).0 } else { copy census }
        perform(edit bench, edit census, act, place, is_sequel)
        changes.push((before, census))
        can_join = true
      }
      :wait(time) => {
        bench.world.pass(Int(time) * 100)
        census.sky = bench.sky()
      }
      :undo => {
        last = changes.find_last_where(((before, after)) => has_changed(before, after))
        expect bench.history.is_empty() == (last is none)
        index = last else continue
        check_undo(edit bench, edit census, changes[index].0)
        changes.truncate(index)
        can_join = false
      }
    }
  }
}
