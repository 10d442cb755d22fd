import test_tabs { css }
import ../builder
import ../day { fresh }
import ../orbits { degree }
import ../probe { Probe, polar }
import ./geometry

const iris = 0
const harbor = 26

fn trail_of(world: World, tile: Size) -> Lights {
  var lights = Lights()
  add_to(edit lights, story.of(world, tile) else panic("there's no such tile"), world)
  lights
}

// This allows for an arc being drawn as straight pieces.
const hair: F32 = 0.002

fn passes(lines: [Line], at: Vec2) -> Bool {
  lines.any(line => geometry.from_line(at, line.from, line.to) < hair)
}

// The places that the first tile's line has on Iris's first orbit, at every ten degrees.
fn degrees_passed(world: World) -> List<Int> {
  lines = trail_of(world, 0).lines
  every_ten(0, 350).filter(degrees => {
    passes(lines, antenna(Orbit.circling(10_000, degrees * degree, 0, true), 0))
  })
}

fn every_ten(first: Int, last: Int) -> List<Int> {
  List.filled_by((last - first) / 10 + 1, k => first + k * 10)
}

// In fresh Bare, Iris took the first tile at 234 degrees, and has carried it over the top to 348.
test "a tile's line turns back where its holder was reversed, and ends where its station was" {
  var world = fresh(:bare)
  builder.reverse_ring(edit world, iris)
  expect degrees_passed(world) == every_ten(240, 340)

  world.pass(100 * moments_per_beat)
  expect degrees_passed(world) == every_ten(160, 340)
  station = world.network.sky.orbit(harbor) else panic("Harbor has gone")
  expect passes(trail_of(world, 0).lines, antenna(station, 96_500))
}

test "a tile's line stays behind when its holder is moved, and its ring and its dots go along" {
  var world = fresh(:bare)
  (sky, before) = (copy world.network.sky, trail_of(world, 0).lines)
  builder.put(edit world, iris, 13_000, 135 * degree)
  trail = trail_of(world, 0)
  expect degrees_passed(world) == every_ten(240, 340) and trail.lines == before
  place = antenna(Orbit.circling(13_000, 135 * degree, 0, true), 0)
  expect trail.circles.first()?.center == place and trail.circles.last()?.center == place

  world.change_sky(sky)
  expect trail_of(world, 0).lines == before
}

test "a tile that loses its route keeps its line and its ring, and has no dots" {
  var world = fresh(:bare)
  builder.retire(edit world, harbor)
  expect degrees_passed(world) == every_ten(240, 340) and trail_of(world, 0).circles.size == 1
}

// ## On the page

// Which of these places on Iris's first orbit have a line or dots, in a new frame.
fn lit(probe: Probe, places: [F64]) -> List<F64> {
  probe.draw()
  places.filter(degrees => probe.brightest(polar(10.0 / 6.0, degrees)) > 450)
}

test "the page goes on showing where a tile has been, whatever is done to the sky" with test_tabs {
  set_time_limit(5m)
  var probe = Probe()
  for button in ["Pause", "Bare"] { probe.tab.click(button) }
  probe.twin = fresh(:bare)
  probe.tab.press("t")
  expect lit(probe, [240.0, 20.0, 90.0]) == [240.0, 20.0]

  probe.tab.press("delete")
  expect lit(probe, [240.0, 20.0]) == [240.0] and probe.tab.is_visible("no route yet")

  for key in ["ctrl+z", "n", "r"] { probe.tab.press(key) }
  expect lit(probe, [240.0, 20.0, 90.0]) == [240.0]
  expect probe.tab.texts(css(".route li, .outcome"))
    == ["Iris waits 35 s", "Harbor", "lands in 23 s"]

  probe.drag(probe.place(iris), polar(13.0 / 6.0, 135.0))
  probe.tab.pointer_up()
  expect lit(probe, [240.0, 320.0]) == [240.0, 320.0]
}
