import test_tabs { css }
import ../probe { Probe }

with test_tabs

// Loom, left alone for this many beats after the page opens.
fn left_for(beats: Size, width: Int = 1200, height: Int = 700) -> Probe {
  var probe = Probe(width, height)
  probe.speed_up()
  probe.play((beats * 1000).ceil_div(probe.frame_moments))
  probe
}

fn shown_name(probe: Probe) -> Text { probe.tab.texts(css(".route > span"))[0] }

test "a tile of the next sunset says so, and one of the picture on show doesn't" {
  set_time_limit(5m)
  probe = left_for(175)
  expect probe.tab.texts(css(".progress > *"))[..2] == ["Sunset 1", "came down in 82 s"]
  expect shown_name(probe) == "Tile 43 of sunset 2"
  probe.tap_tile(42)
  expect shown_name(probe) == "Tile 43"
}

// The tile that a reader would take the caption to mean, going by the panorama that's on show.
fn named_tile(probe: Probe) -> Size {
  (tile, other) = shown_name(probe).cut_text(" of sunset ")
  on_show = probe.tab.texts(css(".progress strong"))[0].replace("Sunset ", "")
  expect other != on_show
  sunset = (other else on_show).to_int() else panic("the sunset has no number")
  number = tile.replace("Tile ", "").to_int() else panic("the tile has no number")
  (sunset - 1) * 384 + number - 1
}

test "as one sunset gives way to the next, the caption tells of the tile that it names" {
  set_time_limit(5m)
  var probe = left_for(140)
  for _ in 0..25 {
    probe.play(4)
    told = story.of(probe.twin, named_tile(probe)) else panic("there's no such tile")
    expect probe.tab.texts(css(".outcome")) == [outcome(told, probe.twin.network.now)]
  }

  expect probe.twin.album.sunset == 1
}
