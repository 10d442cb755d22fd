// The running world. On each beat it completes the hops, takes pictures and books routes for them.
import ./album { Album }
import ./fleet { Node }
import ./journeys { Hop, Ride }
import ./network { Network }
import ./orbits { Beat, Instant, Orbit, degree, moments_per_beat }
import ./sky { Sky }
import ./tiles { Tile }

pub const beat_seconds = F64(orbits.beat_milliseconds) / 1000.0

// The sun is to the left and the planet turns clockwise, so it's always dusk at the top. A camera
// can see the sunset from this far on either side.
pub const dusk = 270 * degree
pub const dusk_reach = 38 * degree

const shots_per_beat = 2

// Hops are remembered for this many beats, while their threads fade.
pub const afterglow_beats = 30

// A beam that was cut because the sky changed. Its tile is still with the sender.
pub data Cut { hop: Hop, moment: Instant }

// `part` is the number of moments that have passed in the present beat. `held` has the nodes that a
// drag has hold of. `last_change` is when the sky was last changed.
pub type World {
  pub readonly network: Network,
  pub readonly album: Album = Album(),
  pub readonly recent_hops: List<Hop> = [],
  pub readonly recent_cuts: List<Cut> = [],
  pub readonly part: Int = 0,
  held: List<Node> = [],
  last_change: Instant = 0,
}
  // Only time adds to a tile's journey, so no change to the sky can redraw one.
  claim every pub method except [pass] { identical(@album, old @album) }
  // Whatever happens, no tile is left waiting that has a way down.
  claim every pub method {
    if (old @network).is_booked_up() { @network.is_booked_up() }
  }
  // When nothing is held, no tile is left on a slower route than it could have.
  claim every pub method {
    if old @is_held() or (old @network).has_no_faster_route() {
      @is_held() or @network.has_no_faster_route()
    }
  }
  claim every method except [hold, let_go] { @held == old @held }
  // A satellite that's retiring stays for no longer than it has a tile.
  claim every pub method {
    if has_no_idle_retiree(old @network) { has_no_idle_retiree(@network) }
  }

pub fn World.new(sky: Sky) -> World {
  claim result.network.is_booked_up()
    and result.network.has_no_faster_route()
    and not result.is_held()

  World { network: Network(sky) }
}

pub fn World.moment(self) -> Instant { @network.now * moments_per_beat + @part }

// How long ago a beat began, in beats.
pub fn World.beats_since(self, beat: Beat) -> F32 {
  F32(@moment() - beat * moments_per_beat) / F32(moments_per_beat)
}

pub fn World.pass(edit self, moments: Size) {
  spec before = old @network
  claim @network.now * moments_per_beat + @part
    == before.now * moments_per_beat + old @part + moments
  claim only_retires(before.sky, @network.sky)

  // Unless a satellite leaves, each tile keeps its booking or trades it for one that lands sooner.
  claim if has_all_of(@network.sky, before.sky) { keeps_bookings(before, @network) }

  var since = @part
  @part += moments
  while @part >= moments_per_beat {
    invariant @network.now * moments_per_beat + @part
      == before.now * moments_per_beat + old @part + moments
    invariant only_retires(before.sky, @network.sky) and @network.taken >= before.taken
    invariant if has_all_of(@network.sky, before.sky) { keeps_bookings(before, @network) }

    @part -= moments_per_beat
    @note_rides(since, moments_per_beat)
    since = 0
    @finish_beat()
    @remove_retired()
    spec middle = @network
    prove if has_all_of(@network.sky, before.sky) { keeps_bookings(before, middle) }
    @begin_beat()
    proof if has_all_of(@network.sky, before.sky) { keeps_on(before, middle, @network) }
  }

  @note_rides(since, @part)
}

// Notes where each tile was between two points in the present beat.
fn World.note_rides(edit self, from_part: Int, until_part: Int) {
  if from_part == until_part { return }
  start = @network.now * moments_per_beat
  (from, until) = (start + from_part, start + until_part)
  for tile in @network.tiles {
    holder = tile.holder(@network.now)
    orbit = @network.sky.orbit(holder) else panic("a tile has no holder")
    if not @held.has(holder) { @album.note_ride(tile.id, Ride { orbit, from, until }) }
    @album.trim_wait(tile.id, until)
  }
}

spec fn has_all_of(sky: Sky, other: Sky) -> Bool {
  every node: Node { sky.has(node) or not other.has(node) }
}

// Each node is as it was, or else was retiring and has gone.
pub spec fn only_retires(before: Sky, after: Sky) -> Bool {
  every node: Node {
    after.body(node) == before.body(node) or (before.is_retiring(node) and not after.has(node))
  }
}

spec fn has_no_idle_retiree(network: Network) -> Bool {
  every node: Node {
    if network.sky.is_retiring(node) { holds_a_tile(network, node) }
  }
}

spec fn holds_a_tile(network: Network, node: Node) -> Bool {
  any tile in network.tiles { tile.holder(network.now) == node }
}

spec fn keeps_bookings(before: Network, after: Network) -> Bool {
  every tile in before.tiles {
    every later in after.tiles { later.id != tile.id or is_no_worse(tile, later) }
  }
}

// A booking that has been kept so far is kept through the start of another beat.
proof fn keeps_on(first: Network, second: Network, third: Network) {
  require keeps_bookings(first, second) and first.taken <= second.taken
  require only_hastens(second, third) and has_fresh_ids(second, third)
  claim keeps_bookings(first, third)
}

// A tile that had a route has the same one, or one that lands sooner.
spec fn is_no_worse(before: Tile, after: Tile) -> Bool {
  not before.has_route() or after == before or (after.has_route() and after.ends() < before.ends())
}

// The time is the same, and so are the tiles in the sky and their holders.
spec fn moves_nothing(before: Network, after: Network) -> Bool {
  after.now == before.now
    and after.landed == before.landed
    and network.keeps_holders(before.tiles, after.tiles, before.now)
}

// It has done no more than book or take tiles.
spec fn only_adds(before: Network, after: Network) -> Bool {
  identical(after.sky, before.sky)
    and moves_nothing(before, after)
    and every i, tile in before.tiles {
      if tile.has_route() { after.tiles[i] == tile }
    }
}

// It has done no more than book or take tiles, or trade their routes for faster ones.
spec fn only_hastens(before: Network, after: Network) -> Bool {
  identical(after.sky, before.sky)
    and moves_nothing(before, after)
    and every i, tile in before.tiles { is_no_worse(tile, after.tiles[i]) }
}

// A new tile can't be mistaken for one that has landed.
spec fn has_fresh_ids(before: Network, after: Network) -> Bool {
  every i in before.tiles.size..after.tiles.size { after.tiles[i].id >= before.taken }
}

// Moves to a sky in which nodes have been added, moved or retired, and books every tile afresh.
pub fn World.change_sky(edit self, sky: Sky) {
  claim only_retires(sky, @network.sky)
  claim moves_nothing(old @network, @network) and @network.taken == old @network.taken
  claim if sky == old @network.sky { identical(self, old self) }

  if sky == @network.sky { return }
  before = @hops()
  if not @network.rearrange(sky) { panic("a node can only be removed by retiring it") }
  @last_change = @moment()
  @remove_retired()
  @book_routes()
  @trade_routes()

  after = @hops()
  for hop in before {
    if not after.any(other => other.tile == hop.tile) {
      @recent_cuts.push(Cut { hop, moment: @moment() })
    }
  }
}

// While nodes are held, the sky changes on every frame. So tiles don't trade their routes until
// those are let go, and rides aboard them aren't noted.
pub fn World.hold(edit self, nodes: List<Node>) {
  proved require not nodes.is_empty()
  claim identical(self, World { ..old self, held: nodes })

  @held = nodes
}

pub fn World.is_held(self) -> Bool { not @held.is_empty() }

pub fn World.let_go(edit self) {
  claim not @is_held()
    and only_hastens(old @network, @network)
    and @network.taken == old @network.taken

  if not @is_held() { return }
  @held = []
  @trade_routes()
}

// The hops that are under way.
pub fn World.hops(self) -> List<Hop> {
  claim result.size
    == @network.tiles.count(tile => tile.holder(@network.now) != tile.holder(@network.now + 1))
  claim every hop in result {
    hop.beat == @network.now
      and @network.sky.orbit(hop.from) == hop.from_orbit
      and @network.sky.orbit(hop.to) == hop.to_orbit
      and orbits.beam_misses_planet(hop.from_orbit, hop.to_orbit, hop.beat)
  }

  now = @network.now
  @network.tiles.filter(tile => tile.is_hopping(now)).map(tile => @hop(tile, now))
}

// The hop that's booked for a tile in this beat.
pub fn World.hop(self, tile: Tile, beat: Beat) -> Hop {
  (from, to) = (tile.holder(beat), tile.holder(beat + 1))
  from_orbit = @network.sky.orbit(from) else panic("a beam has no sender")
  to_orbit = @network.sky.orbit(to) else panic("a beam has no receiver")

  // A hop is drawn at the middle of its beat. But if the sky was changed after that, its ends may
  // not have been on these orbits until then.
  moment = max(beat * moments_per_beat + moments_per_beat / 2, @last_change)
  Hop { tile: tile.id, beat, moment, from, to, from_orbit, to_orbit }
}

fn World.finish_beat(edit self) {
  for hop in @hops() {
    @album.note_hop(hop)
    @recent_hops.push(hop)
  }

  arrived = @network.advance()
  now = @network.now
  for tile in arrived { @album.note_landing(tile.id, now) }
  @album.turn_page(now)
  @recent_hops.retain(hop => hop.beat + afterglow_beats > now)
  @recent_cuts.retain(cut => cut.hop.beat + afterglow_beats > now)
}

fn World.remove_retired(edit self) {
  spec before = old @network
  claim only_retires(before.sky, @network.sky) and moves_nothing(before, @network)
  claim @network.taken == before.taken
  claim if has_all_of(@network.sky, before.sky) { identical(@network, before) }
  claim has_no_idle_retiree(@network)
  claim if before.has_no_faster_route() { @network.has_no_faster_route() }

  placed = @network.sky.placed()
  for index, (node, _) in placed {
    invariant every (done, _) in placed[..index] {
      if @network.sky.is_retiring(done) { holds_a_tile(@network, done) }
    }

    if not @network.sky.is_retiring(node) { continue }
    var without = copy @network.sky
    without.remove(node)

    // The network refuses for as long as the node has a tile.
    _ = @network.rearrange(without)
  }
}

// Takes the beat's pictures, and gives every tile the best route that it can have.
fn World.begin_beat(edit self) {
  spec before = old @network
  claim only_hastens(before, @network) and @network.is_booked_up()
  claim has_fresh_ids(before, @network)
  claim if before.has_no_faster_route() { @is_held() or @network.has_no_faster_route() }

  older = copy @network.tiles
  @take_pictures()
  @book_routes()

  // New tiles only take room. So if the older ones are as they were, none of those can gain, and
  // searching for each of them on every beat would make a crowded sky stutter.
  is_unchanged = @network.tiles[..older.size] == older
  proof if is_unchanged { network.newcomers_open_nothing(before, @network) }
  @trade_routes(first: if is_unchanged { older.size } else { 0 })
}

fn sees_sunset(orbit: Orbit, moment: Instant) -> Bool {
  orbits.swing(dusk, orbit.angle_at(moment)).abs() <= dusk_reach
}

// How many pictures a node tries to take as the present beat begins.
pub fn World.shots_tried(self, node: Node) -> Size {
  orbit = @network.sky.orbit(node) else return 0
  if fleet.role(node) != :camera or @network.sky.is_retiring(node) { return 0 }
  if sees_sunset(orbit, @network.now * moments_per_beat) { shots_per_beat } else { 0 }
}

fn World.take_pictures(edit self) {
  claim only_adds(old @network, @network) and has_fresh_ids(old @network, @network)

  now = @network.now
  for (node, _) in @network.sky.placed() {
    for _ in 0..@shots_tried(node) {
      tile = @network.taken
      if @album.wants_tiles() and @network.capture(node) { @album.note_capture(tile, node, now) }
    }
  }
}

// A tile that's booked gives up the place that it had for good, which may open a route for an older
// one that had none. So the offers go round until there's nothing more to gain.
fn World.book_routes(edit self) {
  claim only_adds(old @network, @network) and @network.taken == old @network.taken
  claim @network.is_booked_up()

  proof network.booked_up_if_no_station(@network)
  if not @network.sky.has_station() { return }
  var is_worth_a_round = true
  while is_worth_a_round { is_worth_a_round = @offer_routes() }
}

// The oldest tiles choose first. If one has no route, the younger ones beside it wait with it.
// Returns whether any tile was booked after another was refused.
fn World.offer_routes(edit self) -> Bool {
  claim only_adds(old @network, @network) and @network.taken == old @network.taken
  claim result or @network.is_booked_up()

  var cut_off = Set<Node>(), has_changed = false
  for index in 0..@network.tiles.size {
    invariant @network.tiles.size == old @network.tiles.size
    invariant has_changed or every node in cut_off { @network.is_cut_off(node) }
    invariant if has_changed { not cut_off.is_empty() }
    invariant every tile in @network.tiles[..index] {
      tile.has_route() or cut_off.has(tile.holder(@network.now + 1))
    }

    holder = @network.tiles[index].holder(@network.now + 1)
    if not @network.is_waiting(@network.tiles[index]) or cut_off.has(holder) { continue }
    if @network.book(index) { has_changed = not cut_off.is_empty() } else { cut_off.add(holder) }
  }

  proof if not has_changed { network.booked_up_if_cut_off(@network) }
  has_changed
}

// A tile that's booked, or trades its route, frees room that another had to do without. So the
// offers go round until none is taken. The first round leaves out the tiles before `first`.
fn World.trade_routes(edit self, first: Size = 0) {
  claim only_hastens(old @network, @network) and @network.taken == old @network.taken
  claim if (old @network).is_booked_up() { @network.is_booked_up() }
  claim if (old @network).are_on_fastest_routes(first) {
    @is_held() or @network.has_no_faster_route()
  }

  if @is_held() { return }
  var from = first
  while @offer_trades(from) {
    @book_routes()
    from = 0
  }
}

// Offers each booked tile a faster route, oldest first. Returns whether any took one.
fn World.offer_trades(edit self, first: Size) -> Bool {
  claim only_hastens(old @network, @network) and @network.taken == old @network.taken
  claim result or identical(@network, old @network)
  claim if not result and @network.are_on_fastest_routes(first) { @network.has_no_faster_route() }

  var has_traded = false
  for index in first..@network.tiles.size {
    if @network.tiles[index].has_route() and @network.book(index) { has_traded = true }
  }

  has_traded
}
