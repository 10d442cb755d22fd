// What a world will do in the coming day if it's left alone. A copy of it is run, and watched.
import ./cameras
import ./fleet { Node, node_count }
import ./network { load }
import ./orbits { Beat, moments_per_beat }
import ./sky { Sky }
import ./world { World }

pub const day_beats = 375
pub const bar_beats = 25
pub const bar_count = day_beats / bar_beats

// One node's part in a day.
pub data Work { handed_on: Size = 0, received: Size = 0, full_beats: Size = 0, missed: Size = 0 }

// The beats that follow the beat `eve`. `bars` counts their landings, and `trip_beats` adds up how
// long those tiles took.
pub type Day {
  pub readonly sky: Sky,
  pub readonly eve: Beat,
  pub readonly bars: [Size; bar_count] = [0; bar_count],
  pub readonly work: [Work; node_count] = [Work {}; node_count],
  trip_beats: Size = 0,
}

pub fn Day.new(take world: World) -> Day {
  claim result.eve == old world.network.now and identical(result.sky, old world.network.sky)

  var day = Day { sky: world.network.sky, eve: world.network.now }
  for ahead in 0..day_beats {
    day.note_hops(world, ahead / bar_beats)
    taken = world.network.taken
    world.pass(moments_per_beat)
    day.note_start(world, taken)
  }

  day
}

// The hops that are under way are completed as the next beat begins.
fn Day.note_hops(edit self, world: World, bar: Size) {
  for hop in world.hops() {
    @work[hop.from].handed_on += 1
    @work[hop.to].received += 1
    if not fleet.is_station(hop.to) { continue }
    journey = world.album.journey(hop.tile) else panic("a tile isn't in the album")
    @bars[bar] += 1
    @trip_beats += hop.beat + 1 - journey.taken
  }
}

// Looks at a beat that has just begun, in which the tiles from `first_new` on were taken.
fn Day.note_start(edit self, world: World, first_new: Size) {
  (tiles, now) = (world.network.tiles, world.network.now)
  for (node, _) in world.network.sky.placed() {
    if fleet.is_station(node) { continue }
    shots = tiles.count(tile => tile.id >= first_new and tile.holder(now) == node)
    @work[node].missed += cameras.shots_tried(world.network, node) - shots
    if load(tiles, node, now) == fleet.memory(node) { @work[node].full_beats += 1 }
  }
}

pub fn Day.landed(self) -> Int { @bars.sum() }

pub fn Day.missed(self) -> Int { @work.sum(work => work.missed) }

// The average trip, to the nearest tenth of a second. A half goes up.
pub fn Day.trip_tenths(self) -> Int? {
  claim (result is none) == (@landed() == 0)
  claim if result is some(tenths) {
    -50 * @landed() <= @trip_beats * 400 - tenths * 100 * @landed() < 50 * @landed()
  }

  landed = @landed()
  if landed == 0 { return none }
  (@trip_beats * orbits.beat_milliseconds + landed * 50) / (landed * 100)
}

// The satellite whose memory is full in the most beats, unless none is ever full.
pub fn Day.fullest(self) -> Node? {
  claim if result is some(node) { @counts(node) and @work[node].full_beats > 0 }
  claim every other: Node {
    if @counts(other) and @work[other].full_beats > 0 {
      result is some(node) and (-@work[node].full_beats, node) <= (-@work[other].full_beats, other)
    }
  }

  @staying()
    .filter(node => @work[node].full_beats > 0)
    .min_by(node => (-@work[node].full_beats, node))
}

// The satellite that hands on the fewest tiles.
pub fn Day.idlest(self) -> Node? {
  claim if result is some(node) { @counts(node) }
  claim every other: Node {
    if @counts(other) {
      result is some(node) and (@work[node].handed_on, node) <= (@work[other].handed_on, other)
    }
  }

  @staying().min_by(node => (@work[node].handed_on, node))
}

spec fn Day.counts(self, node: Node) -> Bool {
  @sky.has(node) and not @sky.is_retiring(node) and fleet.role(node) != :station
}

fn Day.staying(self) -> List<Node> {
  @sky.placed()
    .map(((node, _)) => node)
    .filter(node => not fleet.is_station(node) and not @sky.is_retiring(node))
}
