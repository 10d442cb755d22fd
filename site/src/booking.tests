// A slow model of booking, which watches whole worlds as they run and are changed. It shares
// nothing with the search, which only chooses among routes that tie, and knows README.md's figures
// for itself.
import random
import ./fleet { Node, is_station }
import ./network { Network }
import ./orbits { Beat, Orbit, degree }
import ./sky { Sky }
import ./testing/worlds { halo, harbor, iris, meadow, swift, tern, vesper }
import ./tiles { Tile }
import ./world { World }

const beats_in_a_minute = 150
const cameras: List<Node> = [iris, vesper, halo]
const relays: List<Node> = [swift, tern]
const stations: List<Node> = [harbor, meadow]
const nodes = cameras + relays + stations

// Where each of the other tiles is as a beat begins, and where it is as the beat ends.
type Moves = List<(Node, Node)>

fn has_memory(moves: Moves, node: Node) -> Bool {
  aboard = moves.count(((from, to)) => from == node or to == node)
  is_station(node) or aboard < if fleet.role(node) == :camera { 8 } else { 4 }
}

fn can_hop(sky: Sky, moves: Moves, from: Node, to: Node, beat: Beat) -> Bool {
  sky.is_open(from, to, beat)
    and not sky.is_retiring(to)
    and not moves.has((from, to))
    and not moves.has((to, from))
}

// Follows every place that a tile could be, and returns the first beat in which one is a station.
fn earliest_arrival(sky: Sky, others: [Tile], origin: Node, first: Beat) -> Int? {
  placed = sky.placed().map(((node, _)) => node)
  var places: List<Node> = [origin]
  for beat in first..first + beats_in_a_minute {
    moves = others.map(tile => (tile.holder(beat), tile.holder(beat + 1)))
    roomy = placed.filter(node => has_memory(moves, node))
    senders = places.filter(node => roomy.has(node))
    places =
      roomy.filter(to => senders.any(from => from == to or can_hop(sky, moves, from, to, beat)))
    if places.any(is_station) { return beat + 1 }
  }

  none
}

// When a tile would land if it gave up its route and took the best, if that's sooner than it's due.
fn sooner_arrival(network: Network, tile: Tile) -> Int? {
  (next, others) = (network.now + 1, network.tiles.filter(other => other.id != tile.id))
  if is_station(tile.holder(next)) { return none }
  beat = try earliest_arrival(network.sky, others, tile.holder(next), next)
  if tile.has_route() and tile.ends() <= beat { none } else { beat }
}

// The ids of the tiles that could land sooner.
pub fn delayed_tiles(network: Network) -> List<Size> {
  network.tiles.filter(tile => sooner_arrival(network, tile) is not none).map(tile => tile.id)
}

// The tiles as they should have been when booking began. Only a change to the sky cancels one.
fn unbooked(before: World, after: World) -> List<Tile> {
  now = after.network.now
  after.network.tiles.map(tile => {
    kept = before.network.tiles.first_where(other => other.id == tile.id and other.has_route())
    if kept is some(booked) and after.network.sky == before.network.sky { return booked }
    Tile { id: tile.id, starts: now, stops: [tile.holder(now), tile.holder(now + 1)] }
  })
}

// Books the tiles oldest first. Several routes may tie, so it checks the arrival of the one that
// the world chose, and goes on from there.
fn check_bookings(before: World, after: World) {
  (sky, next, real) = (after.network.sky, after.network.now + 1, after.network.tiles)
  var tiles = unbooked(before, after), has_booked = true
  while has_booked {
    has_booked = false
    var refused = List<Node>()
    for index in 0..tiles.size {
      origin = tiles[index].holder(next)
      if tiles[index].has_route() or refused.has(origin) { continue }
      others = tiles.filter(tile => tile.id != real[index].id)
      if earliest_arrival(sky, others, origin, next) is some(beat) {
        expect real[index].has_route() and real[index].ends() == beat
        (tiles[index], has_booked) = (real[index], true)
      } else {
        refused.push(origin)
      }
    }
  }

  for index, tile in tiles {
    if tile.has_route() { expect real[index] == tile } else { expect not real[index].has_route() }
  }
}

// Gives a tile the earliest route, if that's sooner than it's due, and leaves the others alone.
fn offer(edit network: Network, index: Size) -> Bool {
  before = copy network
  beat = sooner_arrival(network, network.tiles[index]) else return false
  expect network.book(index)
  (tile, next) = (network.tiles[index], network.now + 1)
  expect tile.has_route() and tile.ends() == beat
  expect tile.holder(next) == before.tiles[index].holder(next)
  true
}

// The booked tiles are offered again, oldest first, and then the waiting ones, until none gains.
fn traded(take network: Network) -> Network {
  var has_traded = false
  for index in 0..network.tiles.size {
    if network.tiles[index].has_route() and offer(edit network, index) { has_traded = true }
  }

  if has_traded { traded(booked_up(network)) } else { network }
}

fn booked_up(take network: Network) -> Network {
  var refused = List<Node>(), has_booked = false
  for index in 0..network.tiles.size {
    origin = network.tiles[index].holder(network.now + 1)
    if network.tiles[index].has_route() or refused.has(origin) { continue }
    if offer(edit network, index) { has_booked = true } else { refused.push(origin) }
  }

  if has_booked { booked_up(network) } else { network }
}

// Does something to a world and checks its bookings. A twin that's held shows what they were before
// any trade, and has to catch up when it's let go. It's held by a station, so it misses no ride.
pub fn checked(edit world: World, step: fn(edit World)) {
  var twin = copy world
  twin.hold([harbor])
  step(edit twin)
  check_bookings(world, twin)

  step(edit world)
  expect world.network == traded(twin.network)
  twin.let_go()
  expect twin == world
}

pub fn pass_beats(edit world: World, beats: Int) {
  for _ in 0..beats {
    checked(edit world, (edit it) => it.pass(orbits.moments_per_beat))
  }
}

fn change(edit world: World, sky: Sky) { checked(edit world, (edit it) => it.change_sky(sky)) }

// Cameras start near dusk, so that they soon have tiles. Most are high and go the planet's way,
// where a station can be more than a minute off.
fn some_orbit(edit dice: random.Rng, node: Node, moment: orbits.Instant) -> Orbit {
  if stations.has(node) { return Orbit.grounded(dice.below(orbits.turn), moment) }
  if relays.has(node) {
    return Orbit.circling(
      7200 + dice.below(5000),
      dice.below(orbits.turn),
      moment,
      dice.below(2) == 0,
    )
  }

  angle = 225 * degree + dice.below(80 * degree)
  Orbit.circling(15_000 - dice.below(3) * 1500, angle, moment, dice.below(5) > 0)
}

// The second station is left for a later change to add.
fn some_world(edit dice: random.Rng) -> World {
  var sky = Sky()
  for node in nodes[..nodes.size - 1] { sky.place(node, some_orbit(edit dice, node, 0)) }
  World(sky)
}

test "as a sky runs and is changed, every booking is the model's" {
  set_time_limit(2m)
  var dice = random.new(each(0..150))
  var world = some_world(edit dice)
  for _ in 0..6 {
    pass_beats(edit world, 1 + dice.below(6))
    node = nodes[dice.below(nodes.size)]
    var sky = copy world.network.sky
    if dice.below(4) == 0 {
      sky.retire(node)
    } else {
      sky.place(node, some_orbit(edit dice, node, world.moment()))
    }

    change(edit world, sky)
  }
}

// The slowest satellite laps a station in 395 beats.
test "while there's a station, no tile is passed over for good, and a retiring camera leaves" {
  set_time_limit(2m)
  var dice = random.new(each(0..8))
  var world = some_world(edit dice)
  pass_beats(edit world, 10)
  var sky = copy world.network.sky
  sky.retire(cameras[0])
  change(edit world, sky)

  taken = world.network.taken
  expect world.network.tiles.size > 0
  pass_beats(edit world, 420)
  expect world.network.tiles.all(tile => tile.id >= taken) and not world.network.sky.has(cameras[0])
}
