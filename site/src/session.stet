// The world that's on the page, and the changes that have been made to it. Only this file can alter
// either, so whatever happens to them is listed here.
import ./changes { Changes }
import ./constellations { Constellation }
import ./fleet { Node }
import ./orbits { moments_per_beat }
import ./outlook { Forecast }
import ./world { World }

// A world has run for this long before it's seen, so that the first picture is a busy one.
const head_start_beats = 40

pub var constellation = Constellation.loom
pub var world = started(:loom)
pub var changes = Changes(@world)

// This changes once a beat, where the world changes on every frame.
pub live network = @world.network

fn started(constellation: Constellation) -> World {
  var fresh = World(constellation.sky())
  fresh.pass(head_start_beats * moments_per_beat)
  fresh
}

pub fn restart(constellation: Constellation) {
  @constellation = constellation
  @world = started(constellation)
  @changes.forget(@world)
}

pub fn pass(moments: Size) { @changes.outlook.pass(edit @world, moments) }

// ## From the person

pub fn change(step: fn(edit World)) { @changes.make(edit @world, step) }

pub fn hold(nodes: List<Node>) {
  proved require not nodes.is_empty()

  @changes.hold(edit @world, nodes)
}

pub fn let_go() { @changes.let_go(edit @world) }

pub fn undo() { @changes.undo(edit @world) }

// ## From the forecast's workers

pub fn accept_forecast(number: Size, forecast: Forecast) {
  @changes.outlook.accept(number, forecast)
}

pub fn catch_up(from: World, later: World) { @changes.outlook.catch_up(from, later) }
