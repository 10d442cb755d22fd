import test_tabs { BoundingBox, css, wait }
import ../constellations { Constellation }
import ../testing/probe { Probe }

with test_tabs

// Loom, left alone for this many beats after the page opens.
fn left_for(beats: Size, width: Int = 1200, height: Int = 700) -> Probe {
  var probe = Probe(width, height)
  probe.speed_up()
  probe.skip((beats * 1000).ceil_div(probe.frame_moments))
  probe
}

fn shown_name(probe: Probe) -> Text { probe.tab.texts(css(".route > span"))[0] }

test "a tile of the next sunset says so, and one of the picture on show doesn't" {
  set_time_limit(5m)
  probe = left_for(175)
  expect probe.tab.texts(css(".progress > *"))[..2] == ["Sunset 1", "came down in 82 s"]
  expect shown_name(probe) == "Tile 43 of sunset 2"
  probe.tap_tile(42)
  expect shown_name(probe) == "Tile 43"
}

// The tile that a reader would take the caption to mean, going by the panorama that's on show.
fn named_tile(probe: Probe) -> Size {
  (tile, other) = shown_name(probe).cut_text(" of sunset ")
  on_show = probe.tab.texts(css(".progress strong"))[0].replace("Sunset ", "")
  expect other != on_show
  sunset = (other else on_show).to_int() else panic("the sunset has no number")
  number = tile.replace("Tile ", "").to_int() else panic("the tile has no number")
  (sunset - 1) * 384 + number - 1
}

test "as one sunset gives way to the next, the caption tells of the tile that it names" {
  set_time_limit(5m)
  var probe = left_for(140)
  for _ in 0..25 {
    probe.skip(4)
    told = story.of(probe.twin, named_tile(probe)) else panic("there's no such tile")
    expect probe.tab.texts(css(".outcome")) == [outcome(told, probe.twin.network.now)]
  }

  expect probe.twin.album.sunset == 1
}

// ## Fitting

fn is_inside(box: BoundingBox, frame: BoundingBox) -> Bool {
  frame.x - 0.5 <= box.x
    and box.x + box.width <= frame.x + frame.width + 0.5
    and frame.y - 0.5 <= box.y
    and box.y + box.height <= frame.y + frame.height + 0.5
}

// The parts of the route that can be read, without their waits: the tile, its stops and the
// outcome. One that's cut off, or that runs into another, is left out.
fn readable(probe: Probe) -> List<Text> {
  parts = css(".route > span, .route li")
  (boxes, frame) = (probe.tab.bounding_boxes(parts), probe.tab.bounding_box(css(".caption")))
  var found = List<Text>()
  for k, text in probe.tab.texts(parts) {
    middle = BoundingBox {
      x: boxes[k].x + 1.0,
      y: boxes[k].y + 4.0,
      width: boxes[k].width - 2.0,
      height: boxes[k].height - 8.0,
    }

    if is_inside(boxes[k], frame) and boxes.count(box => box.overlaps(middle)) == 1 {
      found.push(text.cut_text(" waits").0)
    }
  }

  found
}

test "a long route shows its camera, its holder, its station and its outcome" {
  set_time_limit(10m)
  probe = left_for(400, 960, 700)
  probe.tab.click("Pause")
  expect probe.tab.texts(css(".route .current"))[0].starts_with("Plover")
  expect readable(probe)[1..6] == ["Ember", "Petrel", "Plover", "Vesper", "Harbor"]
  ending = outcome(story.of(probe.twin, 2 * 384 + 124) else panic("there's no such tile"), 440)
  for (width, height) in [(960, 700), (960, 560), (360, 740)] {
    probe.tab.resize(width, height)
    wait(100ms)
    shown = readable(probe)
    expect shown[0].starts_with("Tile 125") and shown[1] == "Ember" and shown.has("Plover")
    expect shown[shown.size - 2..] == ["Harbor", ending]
  }
}

// The stops that can be read are the route's first and last few and its holder, with one "…" in
// each gap.
fn check_route(probe: Probe, told: Story) {
  (shown, now) = (readable(probe), probe.twin.network.now)
  expect shown.size == probe.tab.count(css(".route > span, .route li"))
  expect shown[0] == shown_name(probe) and shown.last() == outcome(told, now)

  stays = told.stays(now)
  var allowed = List<List<Text>>()
  for kept in min(2, stays.size)..=stays.size {
    var names = List<Text>()
    for k, stay in stays {
      if stay.is_current or k * 2 < kept or (stays.size - k) * 2 <= kept {
        names.push(fleet.name(stay.node))
      } else if names.last() != "…" {
        names.push("…")
      }
    }

    allowed.push(names)
  }

  expect allowed.has(shown[1..shown.size - 1].list())
}

const windows = [
  (240, 500), (320, 568), (360, 740), (740, 360), (960, 560), (960, 700), (1400, 560),
]

test "in any window, a route keeps its ends and its holder, and the pictures stay where they are" {
  set_time_limit(10m)
  probe = Probe.paused(each(Constellation.loom, Constellation.necklace))
  stories = probe.twin.album.journeys
    .filter_map(journey => story.of(probe.twin, journey.tile))
    .sorted_by(told => (told.hops().size, told.journey.tile))
  for (width, height) in windows {
    probe.tab.resize(width, height)
    probe.tap_tile(stories[0].journey.tile)
    pictures = probe.tab.bounding_boxes(css("canvas"))
    for told in stories[stories.size - 6..] {
      probe.tap_tile(told.journey.tile)
      check_route(probe, told)
      expect probe.tab.bounding_boxes(css("canvas")) == pictures
    }
  }
}

test "a route that's being followed stays readable as its words change" {
  set_time_limit(10m)
  var probe = left_for(150, 300, 600)
  for _ in 0..20 {
    probe.skip(2)
    check_route(probe, story.of(probe.twin, named_tile(probe)) else panic("there's no such tile"))
  }
}
