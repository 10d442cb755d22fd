import test_tabs { BrowserTab, css, open_tab, wait }
import ../day { Day }
import ../outlook { left_until }
import ../testing/probe { Probe, polar }
import ../testing/tabs { differences, figures, landed, notice, open_still_page, selected, settle }
import ../testing/worlds { harbor, swift }

with test_tabs

const no_figures: List<Text> = ["", "", ""]

fn extremes(tab: BrowserTab) -> List<Text> { tab.texts(css(".extremes button")) }

// What the selected node will do.
fn prospect(tab: BrowserTab) -> Text {
  tab.texts(css(".prospect")).join("").replace("In the coming day it will ", "")
}

test "the page opens with a forecast, and each constellation has its own" {
  set_time_limit(2m)
  tab = open_tab("/")
  expect figures(tab) == no_figures and notice(tab) == "Working it out…"
  settle()
  expect figures(tab) == ["771", "3.8 s", "179"] and notice(tab) == ""
  expect differences(tab) == no_figures

  for (button, expected) in [
    ("Necklace", "932, 2.0 s, 10"),
    ("Ferries", "254, 8.2 s, 385"),
    ("Bare", "80, 18.7 s, 230"),
  ] {
    tab.click(button)
    expect figures(tab) == no_figures and notice(tab) == "Working it out…"
    settle()
    expect figures(tab).join(", ") == expected
  }
}

test "every kind of change takes the figures off show at once, and brings new ones" {
  set_time_limit(2m)
  tab = open_still_page()
  tab.click("Tern")
  for key in ["up", "down", "left", "right", "r", "delete", "l", "b"] {
    before = figures(tab)
    tab.press(key)
    expect figures(tab) == no_figures
    settle()
    expect figures(tab) != no_figures and figures(tab) != before
  }
}

test "what leaves the sky as it was makes no new forecast" {
  set_time_limit(2m)
  tab = open_still_page()

  // Harbor is selected at first, and can't be raised or reversed.
  for key in ["up", "r", "p", "p", "f", "n", "t", "shift+t"] {
    tab.press(key)
    expect figures(tab) == ["771", "3.8 s", "179"]
  }
}

test "a change is judged by itself, or with one that ended less than two seconds before" {
  set_time_limit(2m)
  tab = open_still_page()
  tab.press("p")
  tab.press("l")
  gap = each(1s, 3s)
  wait(gap)
  expect figures(tab) == ["799", "3.6 s", "150"]
  expect differences(tab) == ["+28 better", "−0.2 better", "−29 better"]

  tab.press("b")
  expect differences(tab) == no_figures
  settle()
  expect figures(tab) == ["919", "2.2 s", "42"]
  if gap == 3s {
    expect differences(tab) == ["+120 better", "−1.4 better", "−108 better"]
  } else {
    expect differences(tab) == ["+148 better", "−1.6 better", "−137 better"]
  }
}

test "a trip has no difference if either side lands nothing" {
  set_time_limit(2m)
  tab = open_still_page()
  tab.click("Retire")
  wait(3s)
  expect figures(tab) == ["0", "–", "909"] and differences(tab) == ["−771 worse", "", "+730 worse"]

  tab.press("b")
  settle()
  expect figures(tab)[1].ends_with(" s")
    and differences(tab)[..2] == ["+{figures(tab)[0]} better", ""]

  for button in ["Loom", "Start again"] { tab.click(button) }
  settle()
  expect figures(tab) == ["771", "3.8 s", "179"] and differences(tab) == no_figures
}

test "two presses in a moving sky are judged against the same beats without them" {
  set_time_limit(5m)
  var probe = Probe()
  probe.skip(60 * 4 + 2)
  probe.tab.press("right")
  probe.skip(3 * 4)
  probe.tab.press("right")
  settle()
  expect figures(probe.tab) == ["773", "3.7 s", "170"]
  expect differences(probe.tab) == ["+5 better", "same", "−2 better"]
}

test "a whole drag is one change, however long it takes" {
  set_time_limit(2m)
  probe = Probe.paused(:loom)
  probe.drag(probe.place(harbor), polar(1.0, 270.0))
  wait(2500ms)
  probe.point(polar(1.0, 240.0))
  probe.tab.pointer_up()
  settle()
  tiles = figures(probe.tab)[0].to_int() else panic("there's no figure")
  expect tiles > 771 and differences(probe.tab)[0] == "+{tiles - 771} better"
}

test "a drag that outlasts a day is still judged against the world that was never changed" {
  set_time_limit(8m)
  probe = Probe.paused(:loom)
  probe.tab.click("Fast")
  probe.tab.set_frame_rate(4)
  probe.drag(probe.place(harbor), polar(1.0, 270.0))
  wait(500ms)

  // This is 390 beats.
  probe.tab.press("p")
  wait(52s)
  probe.tab.press("p")
  expect figures(probe.tab) == no_figures
  probe.tab.pointer_up()
  settle()
  for index, tiles in Day(left_until(probe.twin, 430)).bars {
    label = probe.tab.name_of(css(".bars button:nth-child({index + 1})"))
    expect label.ends_with(", {tiles} without the change")
  }
}

test "a forecast that's overtaken never shows" {
  set_time_limit(2m)
  tab = open_still_page()
  tab.click("Retire")

  // The worker is about to start, or has started.
  wait(each(50ms, 105ms))
  for button in ["Loom", "Start again"] { tab.click(button) }
  always(() => figures(tab)[0] != "0", () => wait(1s))
  expect figures(tab) == ["771", "3.8 s", "179"]
}

test "there are no figures during a drag, and the sky keeps moving" {
  set_time_limit(2m)
  var probe = Probe()
  probe.skip(2)
  expect figures(probe.tab) == ["771", "3.8 s", "179"]

  // A drag that starts on the bare ground holds nothing.
  probe.drag(polar(0.5, 0.0), polar(0.5, 180.0))
  probe.skip(1)
  probe.tab.pointer_up()
  expect figures(probe.tab) == ["771", "3.8 s", "179"]

  probe.drag(probe.place(swift), polar(2.05, 180.0))
  landed_before = landed(probe.tab)
  wait(1s)
  expect figures(probe.tab) == no_figures and notice(probe.tab) == "Waits until you let go"
  expect landed(probe.tab) != landed_before
  probe.tab.pointer_up()
  expect figures(probe.tab) == no_figures and notice(probe.tab) == "Working it out…"
  settle()
  expect figures(probe.tab) != no_figures
}

// At four frames a second, a fast one is 1.875 beats, so a day ends in the middle of a frame.
test "a forecast stands until its day ends, and then the next is made" {
  set_time_limit(5m)
  probe = Probe()
  probe.tab.click("Fast")
  probe.tab.set_frame_rate(4)
  settle()
  wait(49s)
  expect figures(probe.tab) == ["771", "3.8 s", "179"]
  wait(2s)
  expect figures(probe.tab) == ["780", "3.7 s", "165"]
  expect extremes(probe.tab) == ["Fullest Merlin", "Idlest Heron"]
}

test "the differences stay when a retired satellite leaves, and go at the day's end" {
  set_time_limit(5m)
  probe = Probe.paused(:loom)
  for button in ["Tern", "Retire", "Fast"] { probe.tab.click(button) }
  probe.tab.set_frame_rate(4)
  wait(500ms)
  probe.tab.click("Play")
  for time in [0s, 49s] {
    wait(time)
    expect figures(probe.tab) == ["696", "4.0 s", "252"]
    expect differences(probe.tab) == ["−75 worse", "+0.2 worse", "+73 worse"]
    expect extremes(probe.tab) == ["Fullest Wren", "Idlest Merlin"]
    expect probe.tab.is_visible("Leaves once its tiles are handed on") == (time == 0s)
  }

  wait(2s)
  expect figures(probe.tab) != no_figures and differences(probe.tab) == no_figures
}

// ## Satellites and stations

test "the fullest and the idlest can be selected, and each node tells its part in the day" {
  set_time_limit(2m)
  tab = open_still_page()
  expect prospect(tab) == "receive 771 tiles."
  tab.click("Vesper")
  expect prospect(tab) == "hand on 201 tiles, be full for 21 s and miss 36 shots."
  tab.click("Fullest Swift")
  expect selected(tab) == "Swift"
  expect prospect(tab) == "hand on 185 tiles and be full for 30 s."
  tab.click("Idlest Kite")
  expect prospect(tab).starts_with("hand on 136 tiles and ")

  // The keys go on working when the name that has the focus is taken away.
  tab.press("l")
  expect extremes(tab).is_empty() and prospect(tab) == "Its forecast isn't ready yet."
  settle()
  expect extremes(tab)[1] == "Idlest Ibis" and prospect(tab).starts_with("hand on 94 tiles and ")
  tab.press("b")
  settle()
  expect prospect(tab) == "receive 449 tiles."
  tab.press("n")
  tab.click("Harbor")
  expect prospect(tab) == "receive 470 tiles."
}

test "no satellite is named that's retiring, and no fullest that's never full" {
  set_time_limit(2m)
  tab = open_tab("/")
  tab.click("Bare")
  settle()
  expect extremes(tab) == ["Fullest Vesper", "Idlest Iris"]
  for _ in 0..2 {
    tab.click(css(".extremes span:last-child button"))
    tab.click("Retire")
    settle()
  }

  expect extremes(tab).is_empty() and figures(tab)[2] == "0"
  tab.press("l")
  tab.press("up")
  settle()
  expect extremes(tab) == ["Idlest Swift"] and prospect(tab).ends_with(" and never be full.")
}

// ## Fitting

const fixed_parts =
  "canvas, .forecast, .forecast h2, .figures > div, .chart, .extremes, .controls, .axis"

fn check_fit(tab: BrowserTab) {
  expect not tab.overflows_horizontally(css("html, .forecast, .forecast header, .figures > div"))
  expect not tab.overflows_horizontally(css(".chart, .extremes > span"))
  panel = tab.bounding_box(css(".forecast"))
  for other in [".title", ".controls", ".inspector", ".ground"] {
    expect not panel.overlaps(tab.bounding_box(css(other)))
  }
}

test "the forecast leaves the pictures their room, and nothing moves as its words change" {
  set_time_limit(3m)

  // The window's size, and then the sky's height and the panorama's width.
  (width, height, sky, panorama) = each(
    (960, 700, 505.0, 840.0),
    (960, 560, 393.0, 672.0),
    (390, 800, 390.0, 374.0),
    (320, 568, 320.0, 304.0),
  )
  tab = open_tab("/")
  tab.resize(width, height)
  expect tab.bounding_box(css("#sky")).height == sky
  expect tab.bounding_box(css("#panorama")).width == panorama

  // Keys don't scroll the page, as a click might.
  places = tab.bounding_boxes(css(fixed_parts))
  for keys in ["f", "delete n", "b", "n n", "l"] {
    for key in keys.words() { tab.press(key) }
    for _ in 0..2 {
      check_fit(tab)
      expect tab.bounding_boxes(css(fixed_parts)) == places
      wait(2s)
    }
  }
}
