import test_tabs { css, open_tab, wait }
import ./album
import ./fleet
import ./probe { Probe, polar }

with test_tabs

test "the planet has a day side and a night side, with dusk above it" {
  set_time_limit(2m)
  var probe = Probe()
  probe.play(1)
  expect probe.brightness(polar(0.7, 180.0)) > 250
  expect probe.brightness(polar(0.7, 0.0)) < 150
  expect probe.color(polar(1.5, 265.0)).r > probe.color(polar(1.5, 95.0)).r + 30
}

test "every satellite and station is drawn where its orbit has taken it, in its own color" {
  set_time_limit(2m)
  var probe = Probe()
  for frames in [1, 20] {
    probe.play(frames)
    for (node, _) in probe.twin.network.sky.placed() {
      color = probe.color(probe.place(node))
      expect match fleet.role(node) {
        :camera => color.r > 190 and color.r > color.b + 40
        :relay => color.b > 170 and color.b >= color.r > 150
        :station => color.g > 180 and color.g > color.r + 30
      }
    }
  }
}

test "the panorama shows the tiles that have landed, and no others" {
  set_time_limit(2m)
  var probe = Probe()
  probe.play(1)
  for tile in 0..120 by 3 {
    landed = probe.twin.album.journey(tile)?.landed

    // A tile that has only just landed is still growing.
    if landed is some(beat) and beat + 2 > probe.twin.network.now { continue }
    cell = album.cell_of(tile)
    color = probe.ground_color(F64(cell.column) + 0.25, F64(cell.row) + 0.25)
    expect (color.r + color.g + color.b > 90) == (landed is not none)
  }

  expect probe.tab.texts(css(".progress .number"))
    == ["{probe.twin.album.landed_count()} of 384 tiles"]
}

test "a finished panorama has its sun in the middle, and then gives way to another" {
  set_time_limit(2m)
  var probe = Probe()
  probe.play(700)
  expect probe.tab.texts(css(".progress > *"))[..2] == ["Sunset 1", "384 of 384 tiles"]
  expect probe.ground_color(24.0, 4.6).b > 240
  first_sky = probe.ground_color(24.0, 1.5)
  expect first_sky.r > first_sky.g

  // A sunset is painted in the frame that turns to it, so that frame has to be drawn.
  turns = (probe.twin.album.finished else 0) + album.admiring_beats
  probe.play((turns * 1000 - probe.twin.moment()) / 250)
  probe.play(10)

  // The second sunset has a green sky, where the first had a purple one.
  expect probe.tab.texts(css(".progress strong")) == ["Sunset 2"]
  second_sky = probe.ground_color(24.0, 1.5)
  expect second_sky.g > second_sky.r
}

test "a browser without WebGPU is told so" {
  tab = open_tab("/")
  expect tab.is_visible("This page needs a browser that has WebGPU.")
}

test "the picture comes back after the GPU is lost" {
  set_time_limit(2m)
  probe = Probe()
  probe.tab.lose_gpu(missing_for: 1s)
  wait(1900ms)
  probe.tab.set_gpu_drawing(true)
  wait(500ms)
  expect probe.brightness(polar(0.7, 180.0)) > 250
}
