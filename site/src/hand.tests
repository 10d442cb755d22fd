import test_tabs { css, wait }
import vectors
import ./builder
import ./orbits
import ./testing/probe { Probe, polar }
import ./testing/tabs {
  differences, figures, forecast, is_asking, next_contacts, notice, selected, tally,
}
import ./testing/worlds { harbor, iris, swift }

with test_tabs

test "a tap on the planet builds a station, and a tap in the sky launches a relay" {
  set_time_limit(2m)
  probe = Probe()
  probe.draw()
  expect not probe.has_station(polar(1.075, 0.0)) and not probe.has_relay(polar(2.05, 0.0))

  probe.tap(polar(0.6, 0.0))
  probe.tap(polar(2.05, 0.0))
  probe.draw()
  expect probe.has_station(polar(1.075, 0.24)) and probe.has_relay(polar(2.05, -0.63))
}

test "a satellite stays under the pointer while it's held, and flies on when it's let go" {
  set_time_limit(2m)
  probe = Probe()
  probe.drag(probe.place(swift), polar(2.05, 180.0))
  wait(1s)
  probe.draw()
  expect probe.has_relay(polar(2.05, 180.0))

  // At this height it moves 2.52 degrees in a beat. The pointer goes away, or it would show where a
  // tap could launch another.
  probe.tab.pointer_up()
  probe.point(polar(3.0, 0.0))
  wait(1500ms)
  probe.draw()
  expect probe.has_relay(polar(2.05, 190.1)) and not probe.has_relay(polar(2.05, 180.0))
}

test "dragging an orbit takes all of its satellites along" {
  set_time_limit(2m)
  probe = Probe()
  probe.drag(polar(1.283, 350.0), polar(1.5, 350.0))
  probe.draw()
  for node in 8..12 {
    expect probe.has_relay(probe.place(node).rotate(polar(1.0, 1.27)).normalize_or_zero() * 1.5)
  }
}

test "a satellite that's dragged across another ring still goes its own way" {
  set_time_limit(2m)
  probe = Probe()
  probe.drag(probe.place(swift), polar(1.767, 180.0))
  wait(100ms)
  probe.point(polar(2.05, 180.0))
  probe.tab.pointer_up()
  probe.point(polar(3.0, 0.0))
  wait(1500ms)
  probe.draw()
  expect probe.has_relay(polar(2.05, 190.1))
}

test "an orbit that's reversed while it's held stays reversed" {
  set_time_limit(2m)
  probe = Probe.paused(:loom)
  probe.tab.click("Swift")
  probe.drag(polar(1.283, 350.0), polar(1.5, 350.0))
  wait(100ms)
  before = next_contacts(probe.tab)
  probe.tab.press("r")
  probe.tab.pointer_up()
  expect next_contacts(probe.tab) != before
}

// Starts a paused Loom again, and drags something to each of these heights for a frame.
fn drag_through(probe: Probe, held: vectors.Vec2<F64>, heights: [F64]) {
  probe.tab.click("Loom")
  if probe.tab.is_visible("Keep my sky") { probe.tab.click("Start again") }
  probe.point(held)
  probe.tab.pointer_down()
  for height in heights {
    probe.point(polar(height, 180.0))
    wait(100ms)
  }

  probe.tab.pointer_up()
}

test "what a drag does depends on where it ends, and not on the way that it took" {
  set_time_limit(3m)
  probe = Probe.paused(:loom)

  // There's a satellite that goes each way, an orbit and a station.
  held = [probe.place(swift), probe.place(12), polar(1.283, 350.0), probe.place(harbor)][each(0..4)]
  for end in [1.767, 2.05] {
    drag_through(probe, held, [end])
    direct = next_contacts(probe.tab)
    for ring in [1.283, 1.767, 2.3] {
      drag_through(probe, held, [ring, end])
      expect next_contacts(probe.tab) == direct
    }
  }
}

test "a satellite that's let go on a ring goes the ring's way" {
  set_time_limit(2m)
  probe = Probe()
  probe.drag(probe.place(swift), polar(1.79, 180.0))
  wait(100ms)
  probe.tab.pointer_up()
  probe.point(polar(3.0, 0.0))

  // The middle ring goes back 3.15 degrees in a beat.
  wait(1500ms)
  probe.draw()
  expect probe.has_relay(polar(1.767, 167.4)) and not probe.has_relay(polar(1.767, 192.6))
}

test "a station slides along the ground, however high it's dragged" {
  set_time_limit(2m)
  probe = Probe()
  probe.drag(probe.place(harbor), polar(2.0, 0.0))
  probe.draw()
  expect probe.has_station(polar(1.075, 0.0)) and not probe.has_station(probe.place(harbor))
}

test "a beam that's cut breaks up, and its tile goes back to waiting" {
  set_time_limit(2m)
  probe = Probe.paused(:loom)
  expect tally(probe.tab) == ["11", "18", "65"]

  // Three beams end at the station, and one of them is from Ember.
  probe.drag(probe.place(harbor), polar(1.0, 270.0))
  probe.draw()
  expect tally(probe.tab) == ["8", "21", "65"]
  (from, to) = (probe.place(3), probe.place(harbor))
  dash = probe.brightest(from.mix(to, 0.41))
  expect dash > 500 and dash > probe.brightest(from.mix(to, 0.473)) + 100
}

type Ending = lift | cancel | arrow_key

// Harbor goes 5 degrees counterclockwise at the start of beat 143. Tile 268 is first booked for
// beat 149, and can trade that for 148.
test "tiles trade their routes as soon as nothing is held, even while the world is paused" {
  set_time_limit(5m)
  var probe = Probe()
  probe.skip(412)
  probe.tab.click("Pause")
  probe.tap_tile(267)

  // A drag that starts on the bare ground holds nothing.
  ending = each(Ending.all)
  from = if ending == :arrow_key { polar(0.5, 0.0) } else { probe.place(harbor) }
  (start, end) = (probe.pixel(from), probe.pixel(from.rotate(polar(1.0, -5.0))))
  probe.tab.finger_down(css("#sky"), start.x, start.y)
  probe.tab.finger_move(css("#sky"), start.x + 40.0, start.y + 40.0)
  probe.tab.finger_move(css("#sky"), end.x, end.y)
  wait(100ms)
  if ending != :arrow_key {
    expect probe.tab.texts(css(".outcome")) == ["lands in 2.4 s"]
  }

  match ending {
    :lift => probe.tab.finger_up()
    :cancel => probe.tab.cancel_touch()
    :arrow_key => probe.tab.press("left")
  }

  expect probe.tab.texts(css(".outcome")) == ["lands in 2.0 s"]

  // Harbor's timetable has a mark for each tile, in the beat before it lands.
  builder.nudge(edit probe.twin, harbor, 0, -5 * orbits.degree)
  for ahead in 0..12 {
    expect probe.tab.count(css(".booked[x='{ahead}']"))
      == probe.twin.network.tiles.count(tile => tile.ends() == 144 + ahead)
  }
}

test "a finger drags a satellite, and a second finger doesn't disturb it" {
  set_time_limit(2m)
  probe = Probe()
  (start, end) = (probe.pixel(probe.place(swift)), probe.pixel(polar(2.05, 180.0)))
  other = probe.pixel(polar(0.6, 0.0))
  probe.tab.finger_down(css("#sky"), start.x, start.y)
  probe.tab.finger_move(css("#sky"), end.x, end.y)
  probe.tab.finger_down(css("#sky"), other.x, other.y, finger: 2)
  probe.tab.finger_move(css("#sky"), other.x + 2.0, other.y, finger: 2)
  probe.tab.finger_up(finger: 2)
  probe.draw()
  expect probe.has_relay(polar(2.05, 180.0)) and not probe.has_station(polar(1.075, 0.24))
}

test "selecting a satellite lights the sky that it can see" {
  set_time_limit(2m)
  probe = Probe()
  (near, far) = (polar(2.55, 0.0), polar(2.55, 180.0))
  probe.draw()
  (near_before, far_before) = (probe.brightness(near), probe.brightness(far))
  probe.tap(probe.place(1))
  probe.draw()
  expect probe.brightness(near) > near_before + 20
  expect (probe.brightness(far) - far_before).abs() < 5
}

test "a person is told when the fleet has run out" {
  set_time_limit(2m)
  probe = Probe()
  for degrees in [0.0, 40.0, 160.0, 200.0, 240.0] { probe.tap(polar(0.6, degrees)) }
  expect not probe.tab.is_visible("Every station is in use. Retire one to add another.")
  probe.tap(polar(0.6, 300.0))
  expect probe.tab.is_visible("Every station is in use. Retire one to add another.")
}

// ## Pointing, pressing and dragging

// In fresh Bare, these are on Iris's orbit, and in the empty sky 7,000 km up.
const on_the_orbit = polar(10.0 / 6.0, 90.0)
const empty_sky = polar(13.0 / 6.0, 90.0)

fn cursor_at(probe: Probe, at: vectors.Vec2<F64>) -> Text? {
  probe.point(at)
  probe.tab.attribute(css("#sky"), "style")
}

test "the cursor says what a press would do, and what it's doing" {
  set_time_limit(2m)
  probe = Probe.paused(:bare)
  for at in [probe.place(iris), on_the_orbit] { expect cursor_at(probe, at) == "cursor: grab;" }
  for at in [polar(0.5, 90.0), empty_sky] { expect cursor_at(probe, at) == "cursor: copy;" }
  expect cursor_at(probe, polar(3.0, 0.0)) == "cursor: default;"

  probe.point(probe.place(iris))
  probe.tab.pointer_down()
  expect cursor_at(probe, probe.place(iris)) == "cursor: grab;"
  expect cursor_at(probe, empty_sky) == "cursor: grabbing;"
}

// With the pointer there, how bright the empty sky is, the orbit through it, and Iris's orbit.
fn glows(probe: Probe, pointer: vectors.Vec2<F64>) -> List<Int> {
  probe.point(pointer)
  probe.draw()
  [empty_sky, polar(13.0 / 6.0, 130.0), polar(10.0 / 6.0, 130.0)].map(at => probe.brightest(at))
}

test "the pointer shows a faint relay in the empty sky, and lights up an orbit that it's over" {
  set_time_limit(3m)
  probe = Probe.paused(:bare)
  plain = glows(probe, polar(3.0, 0.0))
  in_space = glows(probe, empty_sky)
  expect in_space[0] > plain[0] + 100 and in_space[1] > plain[1] + 50
  expect (in_space[2] - plain[2]).abs() < 10

  on_orbit = glows(probe, on_the_orbit)
  expect on_orbit[2] > plain[2] + 100 and (on_orbit[1] - plain[1]).abs() < 10

  // A press that has moved is no longer a tap, so it would launch nothing.
  probe.point(polar(0.5, 90.0))
  probe.tab.pointer_down()
  expect glows(probe, empty_sky) == plain
}

test "a press that doesn't move selects, and is no change however long it lasts" {
  set_time_limit(2m)
  probe = Probe.paused(:bare)
  probe.point(probe.place(iris))
  probe.tab.pointer_down()
  wait(3s)
  expect selected(probe.tab) == "Iris"
  expect forecast(probe.tab) == "80, 18.7 s, 230" and probe.tab.is_disabled("Undo")
  probe.tab.pointer_up()
  expect forecast(probe.tab) == "80, 18.7 s, 230" and probe.tab.is_disabled("Undo")

  probe.tab.pointer_down()
  wait(3s)
  probe.tab.press_in("Ferries", "space")
  expect not is_asking(probe.tab) and forecast(probe.tab) == "254, 8.2 s, 385"
}

test "a press on the bare ground that's moved into the sky launches nothing, and is no change" {
  set_time_limit(2m)
  probe = Probe.paused(:bare)
  probe.drag(polar(0.5, 90.0), empty_sky)
  wait(100ms)
  starts_again = each(false, true)
  if starts_again { probe.tab.press_in("Ferries", "space") }
  expect not is_asking(probe.tab)
  probe.tab.pointer_up()
  expect forecast(probe.tab) == if starts_again { "254, 8.2 s, 385" } else { "80, 18.7 s, 230" }
  expect selected(probe.tab) == "Harbor" and probe.tab.is_disabled("Undo")
}

test "once what's dragged has gone, the forecast doesn't wait, but undoing and starting again do" {
  set_time_limit(2m)
  probe = Probe.paused(:bare)
  probe.drag(probe.place(harbor), polar(1.0, 270.0))
  wait(100ms)
  expect notice(probe.tab) == "Waits until you let go"
  probe.tab.press("delete")
  wait(500ms)
  expect figures(probe.tab) == ["0", "–", "300"] and notice(probe.tab) == ""
  expect differences(probe.tab) == ["−80 worse", "", "+70 worse"] and probe.tab.is_disabled("Undo")

  if each(false, true) {
    probe.tab.press_in("Ferries", "space")
    expect is_asking(probe.tab)
  } else {
    probe.tab.pointer_up()
    probe.tab.press("ctrl+z")
    expect forecast(probe.tab) == "80 (+80), 18.7 s, 230 (−70)"
    expect selected(probe.tab) == "Harbor" and probe.tab.is_disabled("Undo")
  }
}
