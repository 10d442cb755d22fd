// The sunsets that are being gathered on the ground, with each tile's journey filed by its id.
import random
import ./fleet { Node }
import ./journeys { Hop, Journey, Ride }
import ./orbits { Beat, Instant }

pub const columns = 48
pub const rows = 8
pub const tiles_per_sunset = columns * rows

// A finished panorama stays on show for this many beats.
pub const admiring_beats = 22

// A tile's place in a panorama, counted from the top left.
pub data Cell { sunset: Int, column: Int, row: Int }

// `sunset` is the panorama on show. `journeys` has its tiles, and then those of the next, in the
// order of their ids. `fastest` is the fewest beats that a panorama has taken to come down.
pub type Album {
  pub readonly sunset: Int = 0,
  pub readonly journeys: List<Journey> = [],
  pub readonly finished: Beat? = none,
  pub readonly fastest: Int? = none,
}
  // Each tile is filed under its own id.
  claim every i, journey in @journeys { journey.tile == @sunset * tiles_per_sunset + i }
  // A panorama is finished as soon as all of its tiles have landed, and not before.
  claim if @finished is not none { is_complete(@journeys) }
  claim every pub method {
    if is_up_to_date(old self) { is_up_to_date(self) }
  }
  // Only a finished panorama gives way to the next.
  claim every method {
    @sunset == old @sunset or (@sunset == old @sunset + 1 and old @finished is not none)
  }

spec fn is_complete(journeys: [Journey]) -> Bool {
  journeys.size >= tiles_per_sunset
    and every journey in journeys[..tiles_per_sunset] { journey.landed is not none }
}

spec fn is_up_to_date(album: Album) -> Bool {
  album.finished is not none or not is_complete(album.journeys)
}

pub fn Album.new() -> Album { Album {} }

// The cameras work outward from the middle, with some scatter.
const shooting_order: List<Int> = scattered_from_middle()

fn scattered_from_middle() -> List<Int> {
  var dice = random.new(7)
  keys = List.filled_by(
    tiles_per_sunset,
    place => (place % columns * 2 + 1 - columns).abs() + dice.below(16),
  )
  List.filled_by(tiles_per_sunset, place => place).sorted_by(place => keys[place])
}

pub fn cell_of(tile: Size) -> Cell {
  place = shooting_order[tile % tiles_per_sunset]
  Cell { sunset: tile / tiles_per_sunset, column: place % columns, row: place / columns }
}

fn Album.index_of(self, tile: Size) -> Int { tile - @sunset * tiles_per_sunset }

pub fn Album.journey(self, tile: Size) -> read Journey? { @journeys.get(@index_of(tile)) }

// The tiles of the panorama on show that have been taken so far.
pub fn Album.on_show(self) -> [Journey] { @journeys[..min(@journeys.size, tiles_per_sunset)] }

pub fn Album.landed_count(self) -> Int { @on_show().count(journey => journey.landed is not none) }

// The cameras may start on the next sunset, but no farther ahead than that.
pub fn Album.wants_tiles(self) -> Bool { @journeys.size < 2 * tiles_per_sunset }

pub fn Album.note_capture(edit self, tile: Size, camera: Node, beat: Beat) {
  require @index_of(tile) == @journeys.size

  @journeys.push(Journey { tile, cell: cell_of(tile), camera, taken: beat })
}

pub fn Album.note_ride(edit self, tile: Size, ride: Ride) {
  @journeys[@index_of(tile)].note_ride(ride)
}

pub fn Album.trim_wait(edit self, tile: Size, now: Instant) {
  @journeys[@index_of(tile)].trim_wait(now)
}

pub fn Album.note_hop(edit self, hop: Hop) { @journeys[@index_of(hop.tile)].note_hop(hop) }

pub fn Album.note_landing(edit self, tile: Size, beat: Beat) {
  @journeys[@index_of(tile)].landed = beat
  if @finished is none and @landed_count() == tiles_per_sunset { @finish(beat) }
}

// The beats from the first of this panorama's tiles being taken to the last one landing.
pub fn Album.duration(self) -> Int? {
  if @finished is none { return none }
  (try @on_show().filter_map(journey => journey.landed).max()) - @journeys[0].taken
}

fn Album.finish(edit self, beat: Beat) {
  proved require is_complete(@journeys)

  @finished = beat
  if @duration() is some(beats) { @fastest = min(beats, @fastest else beats) }
}

// Moves on to the next sunset, once this one has been finished for a while.
pub fn Album.turn_page(edit self, now: Beat) {
  finished = @finished else return
  if now < finished + admiring_beats { return }
  @journeys.remove_range(0, tiles_per_sunset)
  @sunset += 1
  @finished = none
  if @landed_count() == tiles_per_sunset { @finish(now) }
}
