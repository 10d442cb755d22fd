// Which tile's story is being told. The page picks one after another, unless a person picks one.
import ./album { Cell }
import ./session
import ./story

// A story stays for this many beats after it has ended, or after a person has asked for it.
const lingering_beats = 6
const requested_beats = 20

data Choice { tile: Size, keep_until: Int }

var choice: Choice? = none

pub live followed = story.of(session.world, try @choice?.tile)

pub fn forget() { @choice = none }

pub fn keep_up() {
  now = session.network.now
  if @choice is some(current) and @followed is some(told) {
    if now < current.keep_until or now < (told.lands else 0) + lingering_beats { return }
  }

  @choice = story.most_eventful(session.world)
    .map(tile => Choice { tile, keep_until: now + lingering_beats })
}

// Follows the tile that belongs in this cell of the panorama, if it has been taken.
pub fn pick(column: Int, row: Int) {
  cell = Cell { sunset: session.world.album.sunset, column, row }
  journey = session.world.album.journeys.first_where(other => other.cell == cell) else return
  @choice = Choice { tile: journey.tile, keep_until: session.network.now + requested_beats }
}

// Follows the tile that's this many on in the panorama, row by row, among those that are taken.
pub fn step(places: Int) {
  cells = session.world.album.on_show()
    .map(journey => journey.cell)
    .sorted_by(cell => (cell.row, cell.column))
  if cells.is_empty() { return }
  current =
    cells.find_where(cell => cell == @followed?.journey.cell) else (if places > 0 { -1 } else { 0 })
  next = cells[(current + places).floor_mod(cells.size)]
  pick(next.column, next.row)
}
