import test_tabs { css, wait }
import ./constellations { Constellation }
import ./fleet
import ./testing/probe { Probe, place_at }
import ./testing/worlds { fresh }

with test_tabs

test "a tap in the panorama tells that tile's story, and draws the way that it came" {
  set_time_limit(2m)
  var probe = Probe()
  journey = probe.twin.album.journey(0) else panic("the first tile hasn't been taken")
  crossings = journey.hops.map(hop => {
    middle = hop.beat * 1000 + 500
    place_at(hop.from_orbit, middle).mix(place_at(hop.to_orbit, middle), 0.5)
  })

  probe.tab.click("Pause")
  probe.draw()
  before = crossings.map(at => probe.brightest(at))
  probe.tap_tile(0)
  probe.draw()

  // This tile never had to wait, so it took one beat in the camera and one for each hop.
  names = [fleet.name(journey.camera)] + journey.hops.map(hop => fleet.name(hop.to))
  expect probe.tab.texts(css(".route li")) == names and names.size == 6
  expect probe.tab.texts(css(".route > span")) == ["Tile 1", "took 2.4 s"]
  for index, at in crossings { expect probe.brightest(at) > before[index] + 40 }
}

test "a tile that's tapped is followed for 8 seconds, and a tap on an empty cell doesn't end that" {
  set_time_limit(2m)
  probe = Probe.paused(:loom)
  probe.tap_tile(0)
  probe.tab.point_at(css("#panorama"), 10.0, 10.0)
  probe.tab.pointer_down()
  probe.tab.pointer_up()
  expect probe.tab.texts(css(".route > span")) == ["Tile 1", "took 2.4 s"]

  probe.tab.click("Play")
  wait(7800ms)
  expect probe.tab.texts(css(".route > span"))[0] == "Tile 1"
  wait(400ms)
  expect probe.tab.texts(css(".route > span"))[0] != "Tile 1"
}

test "a tile that has no way down says so" {
  set_time_limit(2m)
  probe = Probe()
  probe.draw()
  expect probe.tab.texts(css(".outcome"))[0].starts_with("lands in ")
  probe.tab.click("Retire")
  expect probe.tab.texts(css(".outcome")) == ["no route yet"]
}

test "a key tells the story of a tile that has landed" {
  tab = test_tabs.open_tab("/")
  for _ in 0..8 { tab.press("t") }
  expect tab.has_text(css(".caption"), "took ")
}

test "the keys reach every tile that a tap can, row by row, and go round at the ends" {
  set_time_limit(5m)
  tab = test_tabs.open_tab("/")
  constellation = each(Constellation.all)
  tab.click(constellation.label)
  names = fresh(constellation).album.journeys
    .sorted_by(journey => (journey.cell.row, journey.cell.column))
    .map(journey => "Tile {journey.tile + 1}")
  for (key, expected) in [("t", names + [names[0]]), ("shift+t", names.reversed())] {
    for name in expected {
      tab.press(key)
      expect tab.texts(css(".route > span")).first() == name
    }
  }
}
