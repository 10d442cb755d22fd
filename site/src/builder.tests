import ./constellations { Constellation }
import ./orbits { degree, moments_per_beat }
import ./testing/acts { Act }
import ./testing/worlds { fresh, harbor }

fn busy_loom() -> World {
  var world = fresh(:loom)
  world.pass(500)
  world
}

fn orbit(world: World, node: Node) -> Orbit {
  world.network.sky.orbit(node) else panic("there's no such node")
}

test "a new satellite joins a ring that's near, and otherwise turns against its neighbors" {
  var world = busy_loom()
  expect add(edit world, :relay, 10_800, 0) == 17
  expect (orbit(world, 17).radius, orbit(world, 17).is_clockwise()) == (10_600, false)
  expect add(edit world, :relay, 11_500, 0) == 18
  expect (orbit(world, 18).radius, orbit(world, 18).is_clockwise()) == (11_500, true)
}

test "nothing is added once the fleet has run out" {
  var world = busy_loom()
  expect [1, 2, 3].map(_ => add(edit world, :camera, 9000, 0)) == [some(6), some(7), none]
}

test "a satellite can't be put inside the planet or out of the picture" (radius: i32) {
  var world = World(Constellation.bare.sky())
  put(edit world, 0, radius, 0)
  expect 7200 <= orbit(world, 0).radius <= 15_000
}

test "a ring that's resized or reversed leaves its satellites at the same angles" {
  var world = busy_loom()
  ring = ring_of(world.network.sky, 8) else panic("the inner ring has gone")
  angles = ring.nodes.map(node => orbit(world, node).angle_at(world.moment()))
  resize(edit world, ring.nodes, 9000)
  reverse_ring(edit world, 8)
  expect ring_of(world.network.sky, 9)
    == Ring { radius: 9000, is_clockwise: false, nodes: [8, 9, 10, 11] }
  expect ring.nodes.map(node => orbit(world, node).angle_at(world.moment())) == angles
}

test "a step takes a satellite onto the ring that it comes to, and a station along the ground" {
  var world = World(Constellation.loom.sky())
  for _ in 0..7 { nudge(edit world, 8, 400, 0) }
  expect course(world, 8) == (10_600, false)

  nudge(edit world, harbor, 400, 0)
  nudge(edit world, harbor, 0, 5 * degree)
  expect orbit(world, harbor) == Orbit.grounded(65 * degree, 0)
}

// The inner ring goes clockwise and the middle one doesn't. Both are dragged as low as they can go.
fn opposed_rings() -> World {
  var world = World(Constellation.loom.sky())
  resize(edit world, [8, 9, 10, 11], 6000)
  resize(edit world, [12, 13, 14, 15, 16], 6000)
  world
}

test "rings that go opposite ways stay apart at the same height" {
  var world = opposed_rings()
  expect ring_of(world.network.sky, 12)
    == Ring { radius: 7200, is_clockwise: false, nodes: [12, 13, 14, 15, 16] }

  reverse_ring(edit world, 12)
  expect orbit(world, 12).is_clockwise() and orbit(world, 8).is_clockwise()
}

test "a satellite that's put where rings go both ways keeps its own way" {
  var world = opposed_rings()
  for node in [8, 12] { put(edit world, node, 7300, 0) }
  expect orbit(world, 8).is_clockwise() and not orbit(world, 12).is_clockwise()
}

test "a station that's moved cuts its beams, and their tiles land later" {
  var world = busy_loom()
  landing = world.hops().filter(hop => hop.to == harbor).map(hop => hop.tile)
  put(edit world, harbor, 6000, 270 * degree)
  expect world.recent_cuts.map(cut => cut.hop.tile) == landing and landing.size == 3

  world.pass(moments_per_beat)
  expect landing.all(tile => world.album.journey(tile)?.landed is none)
  world.pass(60 * moments_per_beat)
  expect landing.all(tile => world.album.journey(tile)?.landed is not none)
}

test "a satellite that's retired hands on its tiles before it goes" {
  var world = busy_loom()
  expect world.network.tiles.any(tile => tile.holder(40) == 5)
  retire(edit world, 5)
  expect world.network.sky.has(5)
  world.pass(40 * moments_per_beat)
  expect not world.network.sky.has(5)
}

test "with no station the tiles stay aboard, until there's one again" {
  var world = busy_loom()
  landed = world.network.landed
  retire(edit world, harbor)
  world.pass(50 * moments_per_beat)
  expect world.network.landed == landed

  stranded = world.network.tiles.map(tile => tile.id)
  expect add(edit world, :station, 6000, 0) == harbor
  world.pass(100 * moments_per_beat)
  expect stranded.all(tile => world.album.journey(tile)?.landed is not none)
}

// ## Skies whose rings meet

// These are at the limits or near them, and each is close enough to another to snap to it.
table Height | radius: OrbitRadius {
  lowest     | 7200
  low        | 7400
  high       | 14_800
  highest    | 15_000
}

// The height of each camera, and whether it goes clockwise.
type Cameras = [(Height, Bool); 4]

fn world_of(cameras: Cameras) -> World {
  var sky = Sky()
  for node, (height, is_clockwise) in cameras {
    sky.place(node, Orbit.circling(height.radius, node * 90 * degree, 0, is_clockwise))
  }

  World(sky)
}

fn course(world: World, node: Node) -> (Int, Bool) {
  (orbit(world, node).radius, orbit(world, node).is_clockwise())
}

test "reversing an orbit turns just the satellites that share it" (cameras: Cameras) {
  before = world_of(cameras)
  for chosen in 0..4 {
    var world = copy before
    reverse_ring(edit world, chosen)
    for node in 0..4 {
      (radius, is_clockwise) = course(before, node)
      is_shared = cameras[node] == cameras[chosen]
      expect course(world, node) == (radius, is_clockwise != is_shared)
    }
  }
}

test "putting a satellite where it already is changes nothing" (cameras: Cameras) {
  var world = world_of(cameras)
  for node in 0..4 {
    // One that's alone in its ring may join another that's near.
    if cameras.count(other => other == cameras[node]) == 1 { continue }
    put(edit world, node, cameras[node].0.radius, node * 90 * degree)
    expect world == world_of(cameras)
  }
}

test "an arrow key doesn't pull a satellite back onto a ring that's near" {
  cameras: Cameras = [(:highest, true), (:high, false), (:high, false), (:low, true)]
  var sideways = world_of(cameras), raised = world_of(cameras)
  nudge(edit sideways, 0, 0, 5 * degree)
  nudge(edit raised, 0, 400, 0)
  expect [course(sideways, 0), course(raised, 0)] == [(15_000, true), (15_000, true)]
}

test "a step round the planet changes only the angle" (cameras: Cameras) {
  before = world_of(cameras)
  for degrees in [-5, 5] {
    var world = copy before
    nudge(edit world, 1, 0, degrees * degree)
    expect course(world, 1) == course(before, 1)
    expect orbit(world, 1).angle_at(0) == (90 + degrees) * degree
  }
}

test "a step up or down goes that way, and does nothing at the limit" (cameras: Cameras) {
  before = world_of(cameras)
  from = orbit(before, 1).radius
  for (climb, limit) in [(-400, 7200), (400, 15_000)] {
    var world = copy before
    nudge(edit world, 1, climb, 0)
    expect if from == limit { world == before } else { (orbit(world, 1).radius - from) * climb > 0 }
    expect orbit(world, 1).angle_at(0) == 90 * degree
  }
}

// ## Any changes at all

// Each step is an act, the node that it's aimed at, and any more time that passes after it.
test "whatever a person does, the album's story of each tile is the network's" (
  steps: [(Act, Node, u8?); 12],
) {
  set_time_limit(2m)
  var world = World(Constellation.necklace.sky())
  world.pass(4 * moments_per_beat)
  for (act, node, wait) in steps {
    _ = act.perform(edit world, node)
    world.pass(700 + Int(wait else 0) * 20)
    expect world.album.journeys.size == world.network.taken
    for journey in world.album.journeys {
      holder = journey.hops.last()?.to else journey.camera
      aloft = world.network.tiles.filter(tile => tile.id == journey.tile)
      expect fleet.is_station(holder) == (journey.landed is not none)
      expect aloft.map(tile => tile.holder(world.network.now))
        == if journey.landed is none { [holder] } else { [] }
    }
  }
}
