import ./orbits { Orbit, degree }
import ./sky { Sky }
import ./testing/worlds { circling, harbor, iris, run_for, swift }

// This is the ride that routing.tests works out, turned so that the camera is at dusk. Its first
// tile is taken in beat 1, boards Swift in beat 2 and leaves it in beat 35.
fn ferry_ride(beats: Size) -> World {
  var sky = Sky()
  sky.place(iris, circling(14_000, 270))
  sky.place(swift, circling(7500, 270))
  sky.place(harbor, Orbit.grounded(90 * degree, 0))
  run_for(sky, beats)
}

test "a story is the same before, during and after the journey, but for who has the tile" {
  for (beat, holder) in [
    (1, iris),
    (2, iris),
    (3, swift),
    (35, swift),
    (36, harbor),
    (50, harbor),
  ] {
    story = of(ferry_ride(beat), 0) else panic("the first tile hasn't been taken")
    stays = story.stays(beat)
    expect story.lands == 36
    expect stays.map(stay => (stay.node, stay.waiting_beats))
      == [(iris, 0), (swift, 32), (harbor, 0)]
    expect stays.filter(stay => stay.is_current).map(stay => stay.node) == [holder]
  }
}

test "a tile that hasn't been taken has no story" { expect of(ferry_ride(1), 2) is none }

test "a route is shortened from the middle, round whoever has the tile" {
  stays = List.filled_by(7, node => Stay { node, waiting_beats: 0, is_current: node == 3 })
  shown = [2, 3, 5, 6, 7].map(
    kept => abridged(stays, kept).map(stay => stay.map(it => "{it.node}") else "…").join("")
  )
  expect shown == ["0…3…6", "01…3…6", "0123…56", "0123456", "0123456"]
}
