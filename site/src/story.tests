import ./orbits { Orbit, degree, moments_per_beat }
import ./sky { Sky }

const camera = 0
const ferry = 8
const station = 26

// This is the ride that routing.tests works out, turned so that the camera is at dusk. Its first
// tile is taken in beat 1, boards the ferry in beat 2 and leaves it in beat 35.
fn ferry_ride(beats: Size) -> World {
  var sky = Sky()
  sky.place(camera, Orbit.circling(14_000, 270 * degree, 0, true))
  sky.place(ferry, Orbit.circling(7500, 270 * degree, 0, true))
  sky.place(station, Orbit.grounded(90 * degree, 0))
  var world = World(sky)
  world.pass(beats * moments_per_beat)
  world
}

test "a story is the same before, during and after the journey, but for who has the tile" {
  for (beat, holder) in [
    (1, camera),
    (2, camera),
    (3, ferry),
    (35, ferry),
    (36, station),
    (50, station),
  ] {
    story = of(ferry_ride(beat), 0) else panic("the first tile hasn't been taken")
    stays = story.stays(beat)
    expect story.lands == 36
    expect stays.map(stay => (stay.node, stay.wait)) == [(camera, 0), (ferry, 32), (station, 0)]
    expect stays.filter(stay => stay.is_current).map(stay => stay.node) == [holder]
  }
}

test "a tile that hasn't been taken has no story" { expect of(ferry_ride(1), 2) is none }

test "a route is shortened from the middle, round whoever has the tile" {
  stays = List.filled_by(7, node => Stay { node, wait: 0, is_current: node == 3 })
  shown = [2, 3, 5, 6, 7].map(
    kept => abridged(stays, kept).map(stay => stay.map(it => "{it.node}") else "…").join("")
  )
  expect shown == ["0…3…6", "01…3…6", "0123…56", "0123456", "0123456"]
}
