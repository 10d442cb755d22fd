// The running world. On each beat it completes the hops, takes pictures and books routes for them.
import ./album { Album }
import ./cameras
import ./fleet { Node }
import ./journeys { Hop, Ride }
import ./network { Network }
import ./orbits { Beat, Instant, moments_per_beat }
import ./rounds
import ./sky { Sky }
import ./specs {
  has_all_of, has_fresh_ids, has_no_idle_retiree, holds_a_tile, keeps_bookings, keeps_on,
  moves_nothing, only_hastens, only_retires,
}
import ./tiles { Tile }

pub const beat_seconds = F64(orbits.beat_milliseconds) / 1000.0

// Hops are remembered for this many beats, while their threads fade.
pub const afterglow_beats = 30

// A beam that was cut because the sky changed. Its tile is still with the sender.
pub data Cut { hop: Hop, moment: Instant }

// `part` is the number of moments that have passed in the present beat. `held` has the nodes that a
// drag has hold of. `last_change` is when the sky was last changed.
pub type World {
  pub readonly network: Network,
  pub readonly album: Album = Album(),
  pub readonly recent_hops: List<Hop> = [],
  pub readonly recent_cuts: List<Cut> = [],
  pub readonly part: Int = 0,
  held: List<Node> = [],
  last_change: Instant = 0,
}
  // Only time adds to a tile's journey, so no change to the sky can redraw one.
  claim every pub method except [pass] { identical(@album, old @album) }
  // Whatever happens, no tile is left waiting that has a way down.
  claim every pub method {
    if (old @network).is_booked_up() { @network.is_booked_up() }
  }
  // When nothing is held, no tile is left on a slower route than it could have.
  claim every pub method {
    if old @is_held() or (old @network).has_no_faster_route() {
      @is_held() or @network.has_no_faster_route()
    }
  }
  claim every method except [hold, let_go] { @held == old @held }
  // A satellite that's retiring stays for no longer than it has a tile.
  claim every pub method {
    if has_no_idle_retiree(old @network) { has_no_idle_retiree(@network) }
  }

pub fn World.new(sky: Sky) -> World {
  claim result.network.is_booked_up()
    and result.network.has_no_faster_route()
    and not result.is_held()

  World { network: Network(sky) }
}

pub fn World.moment(self) -> Instant { @network.now * moments_per_beat + @part }

// How long ago a beat began, in beats.
pub fn World.beats_since(self, beat: Beat) -> F32 {
  F32(@moment() - beat * moments_per_beat) / F32(moments_per_beat)
}

// ## The beat

pub fn World.pass(edit self, moments: Size) {
  spec before = old @network
  claim @network.now * moments_per_beat + @part
    == before.now * moments_per_beat + old @part + moments
  claim only_retires(before.sky, @network.sky)

  // Unless a satellite leaves, each tile keeps its booking or trades it for one that lands sooner.
  claim if has_all_of(@network.sky, before.sky) { keeps_bookings(before, @network) }

  var since = @part
  @part += moments
  while @part >= moments_per_beat {
    invariant @network.now * moments_per_beat + @part
      == before.now * moments_per_beat + old @part + moments
    invariant only_retires(before.sky, @network.sky) and @network.taken >= before.taken
    invariant if has_all_of(@network.sky, before.sky) { keeps_bookings(before, @network) }

    @part -= moments_per_beat
    @note_rides(since, moments_per_beat)
    since = 0
    @finish_beat()
    @remove_retired()
    spec middle = @network
    prove if has_all_of(@network.sky, before.sky) { keeps_bookings(before, middle) }
    @begin_beat()
    proof if has_all_of(@network.sky, before.sky) { keeps_on(before, middle, @network) }
  }

  @note_rides(since, @part)
}

// Notes where each tile was between two points in the present beat.
fn World.note_rides(edit self, from_part: Int, until_part: Int) {
  if from_part == until_part { return }
  start = @network.now * moments_per_beat
  (from, until) = (start + from_part, start + until_part)
  for tile in @network.tiles {
    holder = tile.holder(@network.now)
    orbit = @network.sky.orbit(holder) else panic("a tile has no holder")
    if not @held.has(holder) { @album.note_ride(tile.id, Ride { orbit, from, until }) }
    @album.trim_wait(tile.id, until)
  }
}

// Completes the beat's hops, which lands some tiles.
fn World.finish_beat(edit self) {
  for hop in @hops() {
    @album.note_hop(hop)
    @recent_hops.push(hop)
  }

  arrived = @network.advance()
  now = @network.now
  for tile in arrived { @album.note_landing(tile.id, now) }
  @album.turn_page(now)
  @recent_hops.retain(hop => hop.beat + afterglow_beats > now)
  @recent_cuts.retain(cut => cut.hop.beat + afterglow_beats > now)
}

fn World.remove_retired(edit self) {
  spec before = old @network
  claim only_retires(before.sky, @network.sky) and moves_nothing(before, @network)
  claim @network.taken == before.taken
  claim if has_all_of(@network.sky, before.sky) { identical(@network, before) }
  claim has_no_idle_retiree(@network)
  claim if before.has_no_faster_route() { @network.has_no_faster_route() }

  placed = @network.sky.placed()
  for index, (node, _) in placed {
    invariant every (done, _) in placed[..index] {
      if @network.sky.is_retiring(done) { holds_a_tile(@network, done) }
    }

    if not @network.sky.is_retiring(node) { continue }
    var without = copy @network.sky
    without.remove(node)

    // The network refuses for as long as the node has a tile.
    _ = @network.rearrange(without)
  }
}

// Takes the beat's pictures, and gives every tile the best route that it can have.
fn World.begin_beat(edit self) {
  spec before = old @network
  claim only_hastens(before, @network) and @network.is_booked_up()
  claim has_fresh_ids(before, @network)
  claim if before.has_no_faster_route() { @is_held() or @network.has_no_faster_route() }

  older = copy @network.tiles
  cameras.take_pictures(edit @network, edit @album)
  rounds.book_routes(edit @network)

  // New tiles only take room. So if the older ones are as they were, none of those can gain, and
  // searching for each of them on every beat would make a crowded sky stutter.
  is_unchanged = @network.tiles[..older.size] == older
  proof if is_unchanged { network.newcomers_open_nothing(before, @network) }
  if not @is_held() {
    rounds.trade_routes(edit @network, first: if is_unchanged { older.size } else { 0 })
  }
}

// ## Changing the sky

// Moves to a sky in which nodes have been added, moved or retired, and books every tile afresh.
pub fn World.change_sky(edit self, sky: Sky) {
  claim only_retires(sky, @network.sky)
  claim moves_nothing(old @network, @network) and @network.taken == old @network.taken
  claim if sky == old @network.sky { identical(self, old self) }

  if sky == @network.sky { return }
  before = @hops()
  if not @network.rearrange(sky) { panic("a node can only be removed by retiring it") }
  @last_change = @moment()
  @remove_retired()
  rounds.book_routes(edit @network)
  if not @is_held() { rounds.trade_routes(edit @network) }

  after = @hops()
  for hop in before {
    if not after.any(other => other.tile == hop.tile) {
      @recent_cuts.push(Cut { hop, moment: @moment() })
    }
  }
}

// While nodes are held, the sky changes on every frame. So tiles don't trade their routes until
// those are let go, and rides aboard them aren't noted.
pub fn World.hold(edit self, nodes: List<Node>) {
  proved require not nodes.is_empty()
  claim identical(self, World { ..old self, held: nodes })

  @held = nodes
}

pub fn World.is_held(self) -> Bool { not @held.is_empty() }

pub fn World.let_go(edit self) {
  claim not @is_held()
    and only_hastens(old @network, @network)
    and @network.taken == old @network.taken

  if not @is_held() { return }
  @held = []
  rounds.trade_routes(edit @network)
}

// ## Hops

// The hops that are under way.
pub fn World.hops(self) -> List<Hop> {
  claim result.size
    == @network.tiles.count(tile => tile.holder(@network.now) != tile.holder(@network.now + 1))
  claim every hop in result {
    hop.beat == @network.now
      and @network.sky.orbit(hop.from) == hop.from_orbit
      and @network.sky.orbit(hop.to) == hop.to_orbit
      and orbits.beam_misses_planet(hop.from_orbit, hop.to_orbit, hop.beat)
  }

  now = @network.now
  @network.tiles.filter(tile => tile.is_hopping(now)).map(tile => @hop(tile, now))
}

// The hop that's booked for a tile in this beat.
pub fn World.hop(self, tile: Tile, beat: Beat) -> Hop {
  (from, to) = (tile.holder(beat), tile.holder(beat + 1))
  from_orbit = @network.sky.orbit(from) else panic("a beam has no sender")
  to_orbit = @network.sky.orbit(to) else panic("a beam has no receiver")

  // A hop is drawn at the middle of its beat. But if the sky was changed after that, its ends may
  // not have been on these orbits until then.
  moment = max(beat * moments_per_beat + moments_per_beat / 2, @last_change)
  Hop { tile: tile.id, beat, moment, from, to, from_orbit, to_orbit }
}
