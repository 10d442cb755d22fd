// Where a change to the sky begins and ends, and who hears of it. The history does so that it can
// take the change back, and the outlook so that it can forecast what the change gained.
import ./fleet { Node, node_count }
import ./history { History }
import ./outlook { Outlook }
import ./world { World }

// A change that begins less than this long after the last one ended is a sequel, and part of it.
const pause_between_changes = 2s

// The outlook is open to others, since it also has to hear of time passing, and of forecasts.
pub type Changes {
  pub outlook: Outlook,
  history: History = History(),
  last_ended: MonotonicTime? = none,
}

pub fn Changes.new(world: World) -> Changes { Changes { outlook: Outlook(world) } }

// Whether there's no change to take back.
pub fn Changes.is_empty(self) -> Bool { @history.is_empty() }

// A step is a whole change, unless the world is held, or it leaves the sky as it was.
pub fn Changes.make(edit self, edit world: World, step: fn(edit World)) {
  if world.is_held() { return @take_step(edit world, step) }
  (before, began) = (copy world, Clock.monotonic())
  @take_step(edit world, step)
  if world.network.sky == before.network.sky { return }
  @begin(before, began)
  @end(world, Clock.monotonic())
}

fn Changes.take_step(edit self, edit world: World, step: fn(edit World)) {
  before = copy world.network.sky
  step(edit world)
  for node in 0..node_count {
    if world.network.sky.has(node) and not before.has(node) { @history.note_added(node) }
  }
}

// All that's done from holding the world to letting it go is one change. It counts even if nothing
// moves, since it puts off trading.
pub fn Changes.hold(edit self, edit world: World, nodes: List<Node>) {
  proved require not nodes.is_empty()

  if world.is_held() { return }
  @begin(world, Clock.monotonic())
  world.hold(nodes)
}

pub fn Changes.let_go(edit self, edit world: World) {
  if not world.is_held() { return }
  world.let_go()
  @end(world, Clock.monotonic())
}

// An undo is judged by itself, and the next change is no sequel, however soon it comes.
pub fn Changes.undo(edit self, edit world: World) {
  claim identical(@outlook.start, world) and identical(@outlook.unchanged, some(old world))
  claim every time: MonotonicTime { not @is_sequel(time) }

  before = copy world
  @history.undo(edit world)
  @outlook.note_undo(before, world)
  @last_ended = none
}

// Leaves nothing to take back or to compare with, on starting again.
pub fn Changes.forget(edit self, world: World) {
  claim @is_empty() and identical(@outlook.start, world) and @outlook.unchanged is none

  @history = History()
  @outlook.renew(world)
  @last_ended = none
}

// ## Beginning and ending

// The end of a forecast's day leaves nothing to compare with, and so no change to add to.
fn Changes.is_sequel(self, time: MonotonicTime) -> Bool {
  claim result
    == (@outlook.unchanged is not none and @last_ended is some(ended) and time - ended < 2s)

  @outlook.unchanged is not none
    and @last_ended is some(ended)
    and time - ended < pause_between_changes
}

// `world` is as the change found it.
fn Changes.begin(edit self, world: World, time: MonotonicTime) {
  claim @outlook.is_changing
  claim if (old self).is_sequel(time) {
    identical(@outlook.unchanged, old @outlook.unchanged)
  } else {
    identical(@outlook.unchanged, some(world))
  }

  is_sequel = @is_sequel(time)
  @history.begin_change(world.network.sky, is_sequel)
  @outlook.begin_change(world, is_sequel)
}

// `world` is as the change left it.
fn Changes.end(edit self, world: World, time: MonotonicTime) {
  claim @last_ended == time and @outlook.unchanged is not none and not @outlook.is_changing

  @history.end_change(world.network.sky)
  @outlook.end_change(world)
  @last_ended = time
}
