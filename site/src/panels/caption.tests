import test_tabs { css }
import ../probe { Probe }

with test_tabs

// Loom, left alone for this many beats after the page opens.
fn left_for(beats: Size, width: Int = 1200, height: Int = 700) -> Probe {
  var probe = Probe(width, height)
  probe.speed_up()
  probe.play((beats * 1000).ceil_div(probe.frame_moments))
  probe
}

fn tile_name(probe: Probe) -> Text { probe.tab.texts(css(".route > span"))[0] }

test "a tile of the next sunset says so, and one of the picture on show doesn't" {
  set_time_limit(5m)
  probe = left_for(175)
  expect probe.tab.texts(css(".progress > *"))[..2] == ["Sunset 1", "came down in 82 s"]
  expect tile_name(probe) == "Tile 43 of sunset 2"
  probe.tap_tile(42)
  expect tile_name(probe) == "Tile 43"
}
