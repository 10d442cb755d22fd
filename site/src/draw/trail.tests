import test_tabs { css }
import ../builder
import ../constellations { Constellation }
import ../fleet { Node }
import ../history { History }
import ../orbits { Instant, Orbit, degree, moments_per_beat }
import ../testing/acts { Act, node_at }
import ../testing/probe { Probe, polar }
import ../testing/worlds { fresh, harbor, iris }
import ./geometry

fn trail_of(world: World, tile: Size) -> Lights {
  var lights = Lights()
  add_to(edit lights, story.of(world, tile) else panic("there's no such tile"), world)
  lights
}

// This allows for an arc being drawn as straight pieces.
const hair: F32 = 0.002

fn passes(lines: [Line], at: Vec2) -> Bool {
  lines.any(line => geometry.from_line(at, line.from, line.to) < hair)
}

// The places that the first tile's line has on Iris's first orbit, at every ten degrees.
fn degrees_passed(world: World) -> List<Int> {
  lines = trail_of(world, 0).lines
  every_ten(0, 350).filter(degrees => {
    passes(lines, antenna(Orbit.circling(10_000, degrees * degree, 0, true), 0))
  })
}

fn every_ten(first: Int, last: Int) -> List<Int> {
  List.filled_by((last - first) / 10 + 1, k => first + k * 10)
}

// In fresh Bare, Iris took the first tile at 234 degrees, and has carried it over the top to 348.
test "a tile's line turns back where its holder was reversed, and ends where its station was" {
  var world = fresh(:bare)
  builder.reverse_ring(edit world, iris)
  expect degrees_passed(world) == every_ten(240, 340)

  world.pass(100 * moments_per_beat)
  expect degrees_passed(world) == every_ten(160, 340)
  station = world.network.sky.orbit(harbor) else panic("Harbor has gone")
  expect passes(trail_of(world, 0).lines, antenna(station, 96_500))
}

test "a tile's line stays behind when its holder is moved, and its ring and its dots go along" {
  var world = fresh(:bare)
  (sky, before) = (copy world.network.sky, trail_of(world, 0).lines)
  builder.put(edit world, iris, 13_000, 135 * degree)
  trail = trail_of(world, 0)
  expect degrees_passed(world) == every_ten(240, 340) and trail.lines == before
  place = antenna(Orbit.circling(13_000, 135 * degree, 0, true), 0)
  expect trail.circles.first()?.center == place and trail.circles.last()?.center == place

  world.change_sky(sky)
  expect trail_of(world, 0).lines == before
}

test "a tile that loses its route keeps its line and its ring, and has no dots" {
  var world = fresh(:bare)
  builder.retire(edit world, harbor)
  expect degrees_passed(world) == every_ten(240, 340) and trail_of(world, 0).circles.size == 1
}

test "a long wait is cut to its last minute, however often its holder is moved" {
  var world = fresh(:bare)
  builder.retire(edit world, harbor)
  for _ in 0..100 {
    builder.nudge(edit world, iris, 0, degree)
    world.pass(7 * moments_per_beat)
  }

  rides = story.of(world, 0)?.journey.rides() else []
  expect rides.size == 22 and rides.sum(ride => ride.until - ride.from) == 150 * moments_per_beat
}

// ## Any changes at all

const frame = 100

// Where a tile was during one frame. The line has to show it if it's `owed`.
data Sighting { moment: Int, place: Line, is_owed: Bool }

// It watches one tile, frame by frame, and knows nothing of what the world remembers. `beams` has
// each place of each hop's beam, and `arriving` and `beam` count only if their hop is completed.
data Watch {
  world: World,
  tile: Size,
  dragged: Node? = none,
  sightings: List<Sighting> = [],
  beams: List<List<Line>> = [],
  arriving: List<Sighting> = [],
  beam: List<Line> = [],
  arrived: Int = 0,
}

// Who has the tile as a beat begins, which is this many from now.
fn Watch.holder(self, ahead: Size) -> Node? {
  network = @world.network
  network.tiles.first_where(tile => tile.id == @tile)?.holder(network.now + ahead)
}

fn Watch.place(self, node: Node, moment: Instant) -> Vec2 {
  antenna(@world.network.sky.orbit(node) else panic("there's no such node"), moment)
}

fn Watch.play_frame(edit self) {
  (start, end) = (@world.moment(), @world.moment() + frame)
  (some(holder), some(next)) = (@holder(0), @holder(1)) else return @world.pass(frame)
  place = Line { from: @place(holder, start), to: @place(holder, end), color }
  @sightings.push(Sighting { moment: start, place, is_owed: @dragged != holder })
  if next != holder {
    other = Line { from: @place(next, start), to: @place(next, end), color }
    @arriving.push(Sighting { moment: start, place: other, is_owed: false })
    @beam.extend([Line { ..place, to: other.from }, Line { ..other, from: place.to }])
  }

  // Only the last minute of a wait is owed, and a tile is at either end in the beat of its hop.
  is_handed_on = next != holder and end % moments_per_beat == 0
  for edit seen in @sightings {
    if @arrived <= seen.moment < end - 150 * moments_per_beat { seen.is_owed = false }
    if is_handed_on and seen.moment >= end - moments_per_beat { seen.is_owed = false }
  }

  if is_handed_on {
    @sightings.extend(@arriving)
    @beams.push(@beam)
    @arrived = end
  }

  @world.pass(frame)
  if @world.part == 0 { (@arriving, @beam) = ([], []) }
}

fn is_same(line: Line, other: Line) -> Bool { (line.from, line.to) == (other.from, other.to) }

fn Watch.check(self) {
  (lines, places) = (trail_of(@world, @tile).lines, @sightings.map(seen => seen.place))
  for line in lines {
    is_beam = @beams.any(beam => beam.any(real => is_same(real, line)))
    expect is_beam
      or [line.from, line.from.mix(line.to, 0.5), line.to].all(at => passes(places, at))
  }

  for seen in @sightings {
    expect not seen.is_owed or passes(lines, seen.place.from.mix(seen.place.to, 0.5))
  }

  for beam in @beams {
    expect lines.any(line => beam.any(real => is_same(real, line)))
  }
}

type Who = holder | receiver | other(u8)

// `to_hop` plays until the tile's next hop, and then for this many frames.
type Step = act(Act, Who) | grab(Who) | let_go | undo | play(u8) | to_hop(Tenths)
type Tenths = Int where 0 <= it < 10

fn Watch.find(self, who: Who) -> Node? {
  match who {
    :holder => @holder(0)
    :receiver => @holder(1)
    :other(place) => node_at(@world.network.sky, place)
  }
}

fn Watch.take_step(edit self, edit history: History, step: Step) {
  match step {
    :act(act, who) => {
      history.begin_change(@world.network.sky, false)
      if act.perform(edit @world, @find(who)) is some(added) { history.note_added(added) }
      history.end_change(@world.network.sky)
    }
    :grab(who) => if @find(who) is some(node) {
      @world.hold([node])
      @dragged = node
    }
    :let_go => {
      @world.let_go()
      @dragged = none
    }
    :undo => if not history.is_empty() { history.undo(edit @world) }
    :play(frames) => for _ in 0..frames { @play_frame() }
    :to_hop(frames) => {
      for _ in 0..400 {
        if @holder(0) is some(holder) and @holder(1) == holder { @play_frame() }
      }

      for _ in 0..frames { @play_frame() }
    }
  }
}

test "a tile's line shows just where it has been, and no change moves it" (
  tile: Tenths,
  steps: [Step; 24],
) {
  set_time_limit(2m)
  var watch = Watch { world: World(Constellation.ferries.sky()), tile }
  var history = History()
  while watch.holder(0) is none { watch.play_frame() }
  for step in steps {
    before = trail_of(watch.world, tile).lines
    watch.take_step(edit history, step)
    expect step is :play(_) | :to_hop(_) or trail_of(watch.world, tile).lines == before
    watch.check()
  }
}

// ## On the page

// Which of these places on Iris's first orbit have a line or dots, in a new frame.
fn lit(probe: Probe, places: [F64]) -> List<F64> {
  probe.draw()
  places.filter(degrees => probe.brightest(polar(10.0 / 6.0, degrees)) > 450)
}

test "the page goes on showing where a tile has been, whatever is done to the sky" with test_tabs {
  set_time_limit(5m)
  probe = Probe.paused(:bare)
  probe.tab.press("t")
  expect lit(probe, [240.0, 20.0, 90.0]) == [240.0, 20.0]

  probe.tab.press("delete")
  expect lit(probe, [240.0, 20.0]) == [240.0] and probe.tab.is_visible("no route yet")

  for key in ["ctrl+z", "n", "r"] { probe.tab.press(key) }
  expect lit(probe, [240.0, 20.0, 90.0]) == [240.0]
  expect probe.tab.texts(css(".route li, .outcome"))
    == ["Iris waits 35 s", "Harbor", "lands in 23 s"]

  probe.drag(probe.place(iris), polar(13.0 / 6.0, 135.0))
  probe.tab.pointer_up()
  expect lit(probe, [240.0, 320.0]) == [240.0, 320.0]
}

test "a drag in a moving sky leaves no line along the pointer's way" with test_tabs {
  set_time_limit(5m)
  var probe = Probe.paused(:bare)
  probe.tab.press("t")
  probe.speed_up()
  probe.drag(probe.place(iris), polar(10.0 / 6.0, 150.0))
  probe.skip(1)
  probe.tab.press("p")
  probe.skip(2)
  probe.point(polar(10.0 / 6.0, 200.0))
  probe.skip(1)
  expect lit(probe, [240.0, 151.0]) == [240.0]
}
