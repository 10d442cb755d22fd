import shading
import test_tabs { css, open_tab, wait }
import ./album
import ./draw/loom
import ./draw/sunset { Sunset }
import ./fleet
import ./network
import ./story
import ./testing/probe { Probe, place_at, polar }

with test_tabs

test "the planet has a day side and a night side, with dusk above it" {
  set_time_limit(2m)
  var probe = Probe()
  probe.play(1)
  expect probe.brightness(polar(0.7, 180.0)) > 250
  expect probe.brightness(polar(0.7, 0.0)) < 150
  expect probe.color(polar(1.5, 265.0)).r > probe.color(polar(1.5, 95.0)).r + 30
}

type Terrain = sea | land | cloud

// What's at some places on the day side, once the ground has turned by `degrees`.
fn terrain(probe: Probe, degrees: F64) -> List<Terrain> {
  List.filled_by(36, k => {
    color = probe.color(polar(0.5 + F64(k % 4) * 0.1, 125.0 + F64(k) * 2.0 + degrees))
    if color.b > color.r + 50 { :sea } else if color.g > color.b + 20 { :land } else { :cloud }
  })
}

// The clouds run ahead of the ground, so the places that they hide don't count.
fn changes(before: [Terrain], after: [Terrain]) -> Int {
  List
    .filled_by(before.size, k => [before[k], after[k]])
    .count(pair => pair.has(:sea) and pair.has(:land))
}

test "the ground turns with its stations, by 28.8 degrees in 30 beats" {
  set_time_limit(3m)
  var probe = Probe()
  probe.speed_up()
  probe.play(1)
  before = terrain(probe, 0.0)
  probe.play(40)
  expect changes(before, terrain(probe, 28.8)) == 0
  expect changes(before, terrain(probe, 0.0)) > 0
}

test "an orbit is drawn as a circle" {
  set_time_limit(2m)
  probe = Probe()
  probe.tab.click("Bare")
  probe.draw()
  for degrees in [0.0, 60.0, 150.0] {
    expect probe.brightest(polar(1.667, degrees)) > probe.brightness(polar(1.7, degrees)) + 40
  }
}

test "every satellite and station is drawn where its orbit has taken it, in its own color" {
  set_time_limit(2m)
  var probe = Probe()
  for frames in [1, 20] {
    probe.play(frames)
    for (node, _) in probe.twin.network.sky.placed() {
      color = probe.color(probe.place(node))
      expect match fleet.role(node) {
        :camera => color.r > 190 and color.r > color.b + 40
        :relay => color.b > 170 and color.b >= color.r > 150
        :station => color.g > 180 and color.g > color.r + 30
      }
    }
  }
}

test "each hop has a beam, which is brighter behind its tile, and an idle link is a faint line" {
  set_time_limit(2m)
  var probe = Probe()
  probe.play(2)
  (sky, hops) = (probe.twin.network.sky, probe.twin.hops())
  followed = story.of(probe.twin, story.most_eventful(probe.twin) else 0)?.hops() else []
  expect hops.size > 5
  for hop in hops {
    (from, to) = (probe.place(hop.from), probe.place(hop.to))
    if (to - from).length() < 1.0 { continue }
    (behind, ahead) = (probe.brightest(from.mix(to, 0.2)), probe.brightest(from.mix(to, 0.88)))

    // The dots of the followed tile's route lie over the links that it's booked on.
    is_dotted = followed.any(booked => (booked.from, booked.to) == (hop.from, hop.to))
    expect ahead > 250 and (behind > ahead or is_dotted)
  }

  // Vesper and Petrel are in the planet's shadow, where nothing has crossed for a while.
  expect sky.is_open(1, 10, 40) and network.traffic(probe.twin.network.tiles, 1, 10, 40) == 0
  idle = probe.place(1).mix(probe.place(10), 0.25)
  expect probe.brightness(polar(2.6, 0.0)) + 60 < probe.brightest(idle) < 300
}

test "a tile is a pale square that goes from its sender to its receiver" {
  set_time_limit(2m)
  var probe = Probe()
  for (frames, is_early) in [(1, true), (2, false)] {
    probe.play(frames)
    for hop in probe.twin.hops() {
      (from, to) = (probe.place(hop.from), probe.place(hop.to))
      at = loom.shuttle(hop, probe.twin).to_f64()
      expect ((at - from).length() < (at - to).length()) == is_early

      // This is beside the beam, and inside the square.
      color = probe.color(at + (to - from).normalize_or_zero().perpendicular() * 0.017)
      expect min(color.r, min(color.g, color.b)) > 135
    }
  }
}

test "a beam leaves a thread behind it" {
  set_time_limit(2m)
  var probe = Probe()
  probe.play(1)
  for hop in probe.twin.recent_hops.filter(hop => hop.beat == 37) {
    middle = place_at(hop.from_orbit, 38_000).mix(place_at(hop.to_orbit, 38_000), 0.5)
    expect probe.brightest(middle) > 150
  }
}

test "a satellite shows a filled square for each tile that it holds, even one that it's sending" {
  set_time_limit(2m)
  var probe = Probe(1500, 1000)
  probe.play(1)
  for node in 0..6 {
    (at, up) = (probe.place(node), probe.place(node).normalize_or_zero())
    var filled = 0
    for slot in 0..8 {
      (across, out) = ((F64(slot % 4) - 1.5) * 0.056, 0.078 + F64(slot / 4) * 0.056)
      if probe.brightness(at + up.perpendicular() * across + up * out) > 330 { filled += 1 }
    }

    expect filled == probe.twin.network.tiles.count(tile => tile.holder(40) == node)
  }
}

test "the panorama shows the tiles that have landed, and no others" {
  set_time_limit(2m)
  var probe = Probe()
  probe.play(1)
  for tile in 0..120 by 3 {
    landed = probe.twin.album.journey(tile)?.landed

    // A tile that has only just landed is still growing.
    if landed is some(beat) and beat + 2 > probe.twin.network.now { continue }
    cell = album.cell_of(tile)
    color = probe.ground_color(F64(cell.column) + 0.25, F64(cell.row) + 0.25)
    expect (color.r + color.g + color.b > 90) == (landed is not none)
  }

  expect probe.tab.texts(css(".progress .number"))
    == ["{probe.twin.album.landed_count()} of 384 tiles"]
}

// Whether three tiles in the middle of the panorama have this sunset's colors.
fn shows_sunset(probe: Probe, number: Int) -> Bool {
  [(24.5, 0.5), (23.5, 2.5), (24.5, 3.5)].all(((column, row)) => {
    shown = probe.ground_color(column, row)
    real = Sunset(number).color_at(shading.vec2(F32(column), F32(row)) / 8).to_srgb() * 255
    (F32(shown.r) - real.r).abs() + (F32(shown.g) - real.g).abs() + (F32(shown.b) - real.b).abs()
      < 30
  })
}

test "a finished panorama has its sun in the middle, and then gives way to another" {
  set_time_limit(5m)
  var probe = Probe()
  probe.speed_up()
  probe.play(234)

  // The first tile was taken in beat 1.
  time = "{(F64((probe.twin.album.finished else 0) - 1) * 0.4).to_fixed(0)} s"
  expect probe.tab.texts(css(".progress > *")) == ["Sunset 1", "came down in {time}", "Best {time}"]
  expect probe.ground_color(24.0, 4.6).b > 240
  expect shows_sunset(probe, 0) and not shows_sunset(probe, 1)

  // A sunset is painted in the frame that turns to it, so that frame has to be drawn.
  turns = (probe.twin.album.finished else 0) + album.admiring_beats
  probe.play((turns * 1000 - probe.twin.moment()).ceil_div(probe.frame_moments))
  probe.play(4)
  expect probe.tab.texts(css(".progress strong")) == ["Sunset 2"]
  expect shows_sunset(probe, 1) and not shows_sunset(probe, 0)
}

test "nothing that a person clicks or types makes the page panic" {
  set_time_limit(2m)
  open_tab("/").run_random_steps(60)
}

test "a browser without WebGPU is told so" {
  tab = open_tab("/")
  expect tab.is_visible("This page needs a browser that has WebGPU.")
}

test "the picture comes back after the GPU is lost" {
  set_time_limit(2m)
  probe = Probe()
  probe.tab.lose_gpu(missing_for: 1s)
  wait(1900ms)
  probe.tab.set_gpu_drawing(true)
  wait(500ms)
  expect probe.brightness(polar(0.7, 180.0)) > 250
}

test "the page fits a phone, and keeps its panels off the orbits in a wide window" {
  tab = open_tab("/")
  tab.resize(390, 800)
  expect not tab.overflows_horizontally(css("html"))
  for (width, height) in [(960, 560), (1024, 768), (1160, 800), (1440, 800)] {
    tab.resize(width, height)
    (sky, inspector) = (tab.bounding_box(css("#sky")), tab.bounding_box(css(".inspector")))
    expect sky.x + (sky.width + min(sky.width, sky.height) * 2.5 / 2.68) / 2.0 <= inspector.x
    expect not tab.bounding_box(css(".title")).overlaps(tab.bounding_box(css(".controls")))
  }
}
