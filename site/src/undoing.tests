// Undoing, as it's done on the page.
import test_tabs { BrowserTab, becomes_true, css, open_tab, wait }
import ./builder
import ./testing/probe { Probe, polar }
import ./testing/tabs { figures, forecast, landed, next_contacts, open_still_page, selected }
import ./testing/worlds { harbor, meadow, swift }

with test_tabs

// A station's timetable leaves out the other stations, so this looks at the next node's too.
fn has(tab: BrowserTab, name: Str) -> Bool {
  if selected(tab) is none { tab.press("n") }
  for _ in 0..2 {
    if tab.texts(css(".inspector h2, .track button")).has(name) { return true }
    tab.press("n")
  }

  false
}

test "changes less than two seconds apart are undone together" {
  set_time_limit(2m)
  tab = open_still_page()
  expect tab.is_disabled("Undo")
  tab.press("ctrl+z")
  expect figures(tab) == ["771", "3.8 s", "179"] and forecast(tab) == "771, 3.8 s, 179"

  for key in ["l", "b"] {
    tab.press(key)
    wait(1s)
  }

  expect has(tab, "Ibis") and has(tab, "Meadow")
  tab.click("Undo")
  expect figures(tab) == ["", "", ""]
  expect forecast(tab) == "771 (−148), 3.8 s (+1.6), 179 (+137)"
  expect not has(tab, "Ibis") and not has(tab, "Meadow") and tab.is_disabled("Undo")
}

test "each undo takes back one more change, and is judged by itself" {
  set_time_limit(2m)
  tab = open_still_page()
  tab.press("l")
  wait(3s)
  tab.press("b")
  wait(1s)
  undo = each("ctrl+z", "meta+z")
  tab.press(undo)
  expect forecast(tab) == "799 (−120), 3.6 s (+1.4), 150 (+108)"
  expect has(tab, "Ibis") and not has(tab, "Meadow")
  wait(800ms)
  tab.press(undo)
  expect forecast(tab) == "771 (−28), 3.8 s (+0.2), 179 (+29)"
  expect not has(tab, "Ibis") and tab.is_disabled("Undo")
}

test "a satellite that's retiring is put back in service" {
  set_time_limit(2m)
  tab = open_still_page()
  for button in ["Tern", "Retire"] { tab.click(button) }
  expect tab.is_visible("Leaves once its tiles are handed on")
  tab.click("Undo")
  expect not tab.is_visible("Leaves once its tiles are handed on") and not tab.is_disabled("Retire")
  expect forecast(tab) == "771 (+75), 3.8 s (−0.2), 179 (−73)"
}

test "starting again leaves nothing to undo, and a change isn't part of the undo before it" {
  set_time_limit(2m)
  tab = open_still_page()
  tab.press("l")
  for button in ["Ferries", "Start again"] { tab.click(button) }
  expect tab.is_disabled("Undo")
  for _ in 0..2 {
    tab.press("b")
    expect has(tab, "Meadow") and forecast(tab) == "362 (+108), 4.9 s (−3.3), 277 (−108)"
    tab.click("Undo")
    expect not has(tab, "Meadow") and forecast(tab) == "254 (−108), 8.2 s (+3.3), 385 (+108)"
    expect tab.is_disabled("Undo")
  }
}

test "keys that cancel out are passed over" {
  set_time_limit(2m)
  tab = open_still_page()
  for key in ["right", "left"] { tab.press(key) }
  expect tab.is_disabled("Undo")
  wait(3s)
  tab.press("l")
  wait(3s)
  for key in ["r", "r", "ctrl+z"] { tab.press(key) }
  expect forecast(tab) == "771 (−28), 3.8 s (+0.2), 179 (+29)" and tab.is_disabled("Undo")
}

test "a key that's held down undoes only once" {
  set_time_limit(2m)
  tab = open_still_page()
  tab.press("l")
  wait(3s)
  tab.press("b")
  for key in ["ctrl", "z"] { tab.key_down(key) }
  tab.key_repeat("z")
  for key in ["z", "ctrl"] { tab.key_up(key) }
  expect has(tab, "Ibis") and not has(tab, "Meadow")
}

// ## In a sky that moves

// Plays from beat 40 at the fast pace, and pauses.
fn play_to_beat_100(edit probe: Probe) {
  probe.speed_up()
  probe.tab.click("Play")
  probe.skip(80)
  probe.tab.click("Pause")
}

fn heading(tab: BrowserTab) -> Text { tab.texts(css(".inspector hgroup > *")).join(": ") }

test "what landed at a station stays landed when the station is taken away" {
  set_time_limit(3m)
  var probe = Probe.paused(:loom)
  probe.tab.press("b")
  _ = builder.add(edit probe.twin, :station, 6000, 0)
  play_to_beat_100(edit probe)
  expect landed(probe.tab) == "206"
  probe.tab.click("Undo")
  expect forecast(probe.tab) == "772 (−112), 3.7 s (+1.4), 172 (+111)"
  expect not has(probe.tab, "Meadow") and landed(probe.tab) == "206"
  expect probe.tab.texts(css(".progress .number")) == ["206 of 384 tiles"]
  expect probe.tab.is_visible("Play") and probe.tab.attribute("Fast", "aria-pressed") == "true"

  // A tile that has only just landed is still growing.
  probe.draw()
  at_meadow = probe.twin.album.journeys.filter(
    journey => journey.hops.last()?.to == meadow and (journey.landed else 100) < 98
  )
  expect at_meadow.size > 20
  for journey in at_meadow {
    color = probe.ground_color(F64(journey.cell.column) + 0.25, F64(journey.cell.row) + 0.25)
    expect color.r + color.g + color.b > 90
  }
}

test "a satellite that has left comes back where it would have been" {
  set_time_limit(3m)
  var probe = Probe.paused(:loom)
  for button in ["Tern", "Retire"] { probe.tab.click(button) }
  play_to_beat_100(edit probe)
  spot = probe.place(swift).rotate(polar(1.0, 90.0))
  probe.draw()
  expect not probe.has_relay(spot) and landed(probe.tab) == "162"
  probe.tab.click("Undo")
  expect forecast(probe.tab) == "770 (+77), 3.8 s (−0.3), 173 (−77)" and landed(probe.tab) == "162"
  probe.draw()
  expect probe.has_relay(spot) and heading(probe.tab).starts_with("Tern: Relay, 1,700 km up")
}

test "what was moved or reversed is where it would be had it never been touched" {
  set_time_limit(5m)
  var probe = Probe.paused(:loom)
  for _ in 0..6 {
    probe.tab.press("right")
    wait(160ms)
  }

  wait(3s)
  for button in ["Swift", "Reverse its orbit"] { probe.tab.click(button) }
  play_to_beat_100(edit probe)
  probe.tab.click("Undo")
  expect forecast(probe.tab) == "797 (+7), 3.7 s (+0.3), 155 (−10)"
  probe.draw()
  for node in swift..swift + 4 { expect probe.has_relay(probe.place(node)) }
  expect probe.has_station(probe.place(harbor).rotate(polar(1.0, 30.0)))

  probe.tab.click("Undo")
  expect forecast(probe.tab) == "772 (−25), 3.7 s (same), 174 (+19)"
  probe.draw()
  expect probe.has_station(probe.place(harbor)) and probe.tab.is_disabled("Undo")
}

test "a satellite that's given a retired one's name isn't put on that one's orbit" {
  set_time_limit(3m)
  probe = Probe.paused(:loom)
  for button in ["Tern", "Retire"] { probe.tab.click(button) }
  wait(3s)
  for button in ["Swift", "Reverse its orbit", "Fast", "Play"] { probe.tab.click(button) }
  expect becomes_true(10s, () => not probe.tab.texts(css(".track button")).has("Tern"))
  wait(2s)
  probe.tab.press("l")
  while probe.tab.texts(css(".memory b")) == ["0 of 4"] { wait(100ms) }
  wait(100ms)
  probe.tab.press("p")

  // Its next contacts with the six cameras tell where it is.
  contacts = next_contacts(probe.tab)[..6].list()
  for _ in 0..2 {
    probe.tab.click("Undo")
    expect heading(probe.tab) == "Tern: Leaves once its tiles are handed on"
    expect next_contacts(probe.tab)[..6] == contacts
  }

  probe.tab.click("Undo")
  expect heading(probe.tab).starts_with("Tern: Relay, 1,700 km up")
}

// ## Dragging

fn cameras_heights(tab: BrowserTab) -> Set<Text> {
  Set.of(["Iris", "Vesper", "Halo", "Ember", "Aurora", "Prism"].map(name => {
    tab.click(css(".track button", text: name))
    heading(tab).split_text(", ").list()[1]
  }))
}

test "two orbits that a drag made one are parted, but not before it's let go" {
  set_time_limit(3m)
  probe = Probe.paused(:loom)

  // An earlier change gives the key something that it could wrongly take back.
  has_earlier = each(false, true)
  if has_earlier { probe.tab.press("b") }
  wait(3s)
  probe.drag(polar(2.3, 0.0), polar(7700.5 / 6000.0, 0.0))
  for _ in 0..2 {
    expect probe.tab.is_disabled("Undo")
    probe.tab.press("ctrl+z")
    wait(100ms)
  }

  probe.tab.pointer_up()
  expect cameras_heights(probe.tab) == Set.of(["1,700 km up"])
  probe.tab.press("ctrl+z")
  expect cameras_heights(probe.tab) == Set.of(["7,800 km up"])
  expect has(probe.tab, "Meadow") == has_earlier and probe.tab.is_disabled("Undo") != has_earlier
}

test "what's retired in the middle of a drag can't be brought back under the pointer" {
  set_time_limit(2m)
  probe = Probe.paused(:loom)
  probe.drag(probe.place(harbor), polar(1.0, 270.0))
  for key in ["delete", "ctrl+z"] {
    wait(200ms)
    probe.tab.press(key)
  }

  expect not has(probe.tab, "Harbor") and probe.tab.is_disabled("Undo")
  probe.tab.pointer_up()
  probe.tab.press("ctrl+z")
  expect forecast(probe.tab) == "771 (+771), 3.8 s, 179 (−730)"
}

// ## Fitting

// The forecast's tests measure the sky and the panorama in these windows.
test "the button fits among the controls, and the keys go on working once it's disabled" {
  set_time_limit(3m)
  (width, height) = each((960, 700), (960, 560), (390, 800), (320, 568))
  tab = open_tab("/")
  tab.resize(width, height)
  (button, panel) = (tab.bounding_box("Undo"), tab.bounding_box(css(".controls")))
  expect button.x + button.width <= panel.x + panel.width and button.height >= 32.0
  expect not button.overlaps(tab.bounding_box("A camera"))
  expect not tab.overflows_horizontally(css("html, .building, .building button"))

  tab.press("l")
  expect tab.bounding_box("Undo") == button
  tab.click("Undo")
  expect tab.is_disabled("Undo")
  tab.press("b")
  expect not tab.is_disabled("Undo")
}

test "the key is listed under How it works" {
  tab = open_tab("/")
  tab.click("How it works")
  expect tab.is_visible("Undo a change") and tab.texts(css(".help kbd")).has("Z")
}
