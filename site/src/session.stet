// The world that's on the page, its forecast, and the changes that can be undone.
import worker
import ./builder { Placing }
import ./changes { Changes }
import ./constellations { Constellation }
import ./day { Day, day_beats }
import ./fleet { Node, Role }
import ./orbits { Angle, moments_per_beat }
import ./outlook { Forecast, left_until }
import ./sky { Sky }
import ./world { World, beat_seconds }

// A world has run for this long before it's seen, so that the first picture is a busy one.
const head_start_beats = 40

pub table Pace | label: Str | factor: F64 {
  slow         | "Slow"     | 0.25
  steady       | "Steady"   | 1.0
  fast         | "Fast"     | 3.0
}

pub var constellation = Constellation.loom
pub var world = started(:loom)
var changes = Changes(@world)
pub var pace = Pace.steady
pub var is_paused = false
var chosen: Node? = fleet.with_role(:station).first()

// This changes once a beat, where the world changes on every frame.
pub live network = @world.network

// A node stops being selected when it leaves the sky.
pub live selected = if @chosen is some(node) and @world.network.sky.has(node) {
  some(node)
} else {
  none
}

fn started(constellation: Constellation) -> World {
  var fresh = World(constellation.sky())
  fresh.pass(head_start_beats * moments_per_beat)
  fresh
}

pub fn restart(constellation: Constellation) {
  @constellation = constellation
  @world = started(constellation)
  @changes.forget(@world)
  @chosen = @world.network.sky.placed().last()?.0
}

// ## Time

// A frame is seldom a whole number of moments, so what rounding leaves is carried to the next.
var moments_owed = 0.0

pub fn pass(seconds: F64) {
  if @is_paused { return }
  beats = seconds * @pace.factor / beat_seconds
  due = @moments_owed + beats * F64(moments_per_beat)
  moments = (due + 0.5).floor()  // `round` would take -0.5 to -1.
  @moments_owed = due - moments
  @changes.outlook.pass(edit @world, moments.to_int_clamped())
}

pub fn toggle_pause() { @is_paused = not @is_paused }

pub fn set_pace(pace: Pace) { @pace = pace }

pub fn next_pace() { @pace = Pace.all[(Int(@pace) + 1) % Pace.all.size] }

// ## Building

pub fn select(node: Node?) { @chosen = node }

pub fn select_next() {
  nodes = @world.network.sky.placed().map(((node, _)) => node)
  current = @selected else -1
  @chosen = nodes.first_where(node => node > current) else nodes.first()
}

fn change(step: fn(edit World)) { @changes.make(edit @world, step) }

// Returns false if the fleet has no more of this role.
pub fn add(role: Role, radius: Int, angle: Angle) -> Bool {
  var added: Node? = none
  change((edit it) => added = builder.add(edit it, role, radius, angle))
  node = added else return false
  @chosen = node
  true
}

pub fn hold(nodes: List<Node>) {
  proved require not nodes.is_empty()

  @changes.hold(edit @world, nodes)
}

pub fn let_go() { @changes.let_go(edit @world) }

pub fn move(node: Node, radius: Int, angle: Angle, placing: Placing) {
  change((edit it) => builder.put(edit it, node, radius, angle, placing: placing))
}

pub fn resize(nodes: [Node], radius: Int) {
  change((edit it) => builder.resize(edit it, nodes, radius))
}

pub fn nudge(height: Int, angle: Int) {
  if @selected is some(node) {
    change((edit it) => builder.nudge(edit it, node, height, angle))
  }
}

pub fn reverse_selected() {
  if @selected is some(node) { change((edit it) => builder.reverse_ring(edit it, node)) }
}

pub fn retire_selected() {
  if @selected is some(node) { change((edit it) => builder.retire(edit it, node)) }
}

// Whether there's a change to take back.
pub live has_changes = not @changes.is_empty()

pub fn undo() { @changes.undo(edit @world) }

// ## The forecast

pub live forecast = @changes.outlook.forecast

// No figure on show belongs to an earlier sky, or to a day that's over.
tested claim if @forecast is some(shown) {
  not @world.is_held()
    and shown.day.eve <= @world.network.now < shown.day.eve + day_beats
    and is_same_but_for_retired(shown.day.sky, @world.network.sky)
}

fn is_same_but_for_retired(take before: Sky, after: Sky) -> Bool {
  for node in 0..fleet.node_count {
    if before.is_retiring(node) and not after.has(node) { before.remove(node) }
  }

  before == after
}

task work_out_forecast {
  run while not @changes.outlook.is_changing
  restart on @changes.outlook.number

  // A key that's held down would start and stop a worker for each of its repeats.
  await sleep(100ms)
  (number, start, unchanged) = (@changes.outlook.number, @changes.outlook.start, @changes.outlook.unchanged)
  eve = start.network.now
  (coming, otherwise) = await all(
    () => await in_worker(() => Day(start)),
    () => if unchanged is some(before) {
      some(await in_worker(() => Day(left_until(before, eve))))
    } else {
      none
    },
  )
  @changes.outlook.accept(number, Forecast { day: coming, unchanged: otherwise })
}

// A change can go on for minutes, and its forecast shouldn't have all of them to run through first.
task catch_up {
  run while @changes.outlook.is_lagging(@world.network.now)

  while @changes.outlook.is_lagging(@world.network.now) and @changes.outlook.unchanged is some(unchanged) {
    from = copy unchanged
    later = await in_worker(() => left_until(from, from.network.now + day_beats))
    @changes.outlook.catch_up(from, later)
  }
}

// A worker's script may fail to load for a while.
fn in_worker<R: Owned + Copy>(job: pure fn() -> R uses nothing) -> R {
  loop {
    if await worker.run(job) is some(found) { return found }
    await sleep(2s)
  }
}
