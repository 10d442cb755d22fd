fn take_and_land(edit album: Album, tiles: [Size], beat: Beat) {
  for tile in tiles {
    album.note_capture(tile, 0, 0)
    album.note_landing(tile, beat)
  }
}

fn ids(from: Size, until: Size) -> List<Size> { List.filled_by(until - from, k => from + k) }

test "a sunset's tiles cover each cell once" {
  cells = ids(384, 768).map(cell_of)
  expect Set.of(cells).size == 384
  expect cells.all(cell => cell.sunset == 1 and 0 <= cell.column < 48 and 0 <= cell.row < 8)
}

test "a panorama isn't finished until its last tile lands, however far on the next one is" {
  var album = Album()
  album.note_capture(0, 0, 0)
  take_and_land(edit album, ids(1, 444), 10)
  album.turn_page(1000)
  expect (album.sunset, album.landed_count(), album.finished) == (0, 383, none)

  album.note_landing(0, 1000)
  album.turn_page(1021)
  expect (album.sunset, album.landed_count(), album.finished) == (0, 384, 1000)

  album.turn_page(1022)
  expect (album.sunset, album.landed_count(), album.finished) == (1, 60, none)
  expect album.journey(383) is none and album.journey(384)?.tile == 384
}

test "a panorama that was finished out of sight is still shown, and then turned" {
  var album = Album()
  take_and_land(edit album, ids(0, 768), 10)
  expect not album.wants_tiles()
  album.turn_page(100)
  expect (album.sunset, album.finished) == (1, 100)
  album.turn_page(122)
  expect (album.sunset, album.finished) == (2, none)
}

test "the fastest panorama is remembered" {
  var album = Album()
  for sunset, beat in [90, 60, 70] {
    expect album.duration() is none
    take_and_land(edit album, ids(sunset * 384, sunset * 384 + 384), beat)
    expect album.duration() == beat
    album.turn_page(1000)
  }

  expect album.fastest == 60
}
