import test_tabs { css, wait }
import ../testing/probe { Probe, polar }
import ../testing/tabs { tally }
import ../testing/worlds { fresh }

with test_tabs

fn expected_tally(probe: Probe) -> List<Text> {
  network = probe.twin.network
  crossing = network.tiles.count(tile => tile.is_hopping(network.now))
  ["{crossing}", "{network.taken - network.landed - crossing}", "{network.landed}"]
}

test "the tally follows the world, at the pace that's chosen" {
  set_time_limit(2m)
  var probe = Probe()
  expect tally(probe.tab) == expected_tally(probe)

  probe.tab.click("Pause")
  wait(2s)
  expect tally(probe.tab) == expected_tally(probe)

  probe.tab.click("Play")
  probe.tab.click("Fast")
  wait(2100ms)
  probe.twin.pass(15_750)
  expect tally(probe.tab) == expected_tally(probe)
}

test "a slow beat takes 1.6 seconds at 240 frames a second" {
  set_time_limit(8m)
  probe = Probe.paused(:loom)
  probe.tab.set_frame_rate(240)
  probe.tab.click("Slow")
  wait(200ms)
  probe.tab.click("Play")
  wait(1500ms)
  expect tally(probe.tab) == expected_tally(probe)
  wait(200ms)
  expect tally(probe.tab) != expected_tally(probe)
}

test "a beat ends on time at every pace, whatever the screen's rate" {
  set_time_limit(5m)
  var probe = Probe.paused(:loom)
  probe.tab.set_frame_rate(each(60, 144, 165))
  wait(200ms)

  // This many beats take 1.6 seconds.
  for (pace, beats) in [("Slow", 1), ("Steady", 4), ("Fast", 12)] {
    for button in ["Loom", pace, "Play"] { probe.tab.click(button) }
    probe.twin = fresh(:loom)
    wait(1570ms)
    probe.twin.pass(beats * 1000 - 1)
    expect tally(probe.tab) == expected_tally(probe)

    wait(60ms)
    probe.twin.pass(1)
    expect tally(probe.tab) == expected_tally(probe)
    probe.tab.click("Pause")
  }
}

test "another constellation starts a new world" {
  set_time_limit(2m)
  var probe = Probe()
  probe.tab.click("Necklace")
  probe.twin = fresh(:necklace)
  probe.play(1)
  expect tally(probe.tab) == expected_tally(probe)
  expect probe.has_relay(probe.place(19))
}

test "a tap launches a camera once that's chosen" {
  set_time_limit(2m)
  probe = Probe.paused(:loom)
  probe.tab.click("A camera")
  probe.tap(polar(2.05, 90.0))
  probe.draw()
  color = probe.color(polar(2.05, 90.0))
  expect color.r > 190 and color.r > color.b + 40
}

test "the keys launch a satellite, move it and retire it" {
  set_time_limit(2m)
  probe = Probe()
  for key in ["p", "l", "down", "down", "right", "right", "right", "right"] { probe.tab.press(key) }
  probe.draw()
  expect probe.has_relay(polar(1.9, 20.0))

  probe.tab.press("delete")
  probe.draw()
  expect not probe.has_relay(polar(1.9, 20.0))
}

test "the help opens and closes" {
  tab = test_tabs.open_tab("/")
  tab.click("How it works")
  expect tab.is_visible("Reverse its orbit") and tab.has_text(css(".help"), "The forecast says")
  tab.click("Close")
  expect not tab.is_visible("Reverse its orbit")
}
