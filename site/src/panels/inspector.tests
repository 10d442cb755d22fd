import test_tabs { css, open_tab }
import ../testing/worlds { fresh }

with test_tabs

test "the station's timetable shows its contacts, and the tiles that are booked on them" {
  tab = open_tab("/")
  network = fresh(:loom).network
  expect tab.texts(css(".inspector hgroup > *")) == ["Harbor", "Ground station, 150 s a day"]
  expect tab.count(css(".tracks .track")) == 15
  expect tab.count(css(".booked")) == network.tiles.count(tile => tile.ends() <= 40 + 50)

  // Kite is 132.5 degrees from Harbor, gains 4.11 in a beat, and is in sight within 49.5.
  expect tab.attribute(css(".track:nth-child(12) svg"), "aria-label")
    == "Kite: opens in 8.4 s, 0 tiles booked"
}

test "a name in the timetable selects that satellite" {
  tab = open_tab("/")
  tab.click("Prism")
  expect tab.texts(css(".inspector hgroup > *")) == ["Prism", "Camera, 7,800 km up, 68 s a lap"]
  expect tab.texts(css(".memory b")) == ["8 of 8"]
}

test "reversing an orbit changes its timetable, and reversing it again changes it back" {
  tab = open_tab("/")
  tab.click("Kite")
  before = tab.attribute(css(".tracks .track:last-child svg"), "aria-label")
  tab.click("Reverse its orbit")
  expect tab.attribute(css(".tracks .track:last-child svg"), "aria-label") != before
  tab.click("Reverse its orbit")
  expect tab.attribute(css(".tracks .track:last-child svg"), "aria-label") == before
}

test "a station retires at once, and a satellite that has tiles stays for them" {
  tab = open_tab("/")
  tab.click("Prism")
  tab.click("Retire")
  expect tab.is_visible("Leaves once its tiles are handed on") and tab.is_disabled("Retire")

  tab.click("Harbor")
  tab.click("Retire")
  expect tab.is_visible("Tap a satellite or a station to see its timetable.")
  expect tab.is_visible("There's nowhere to land. Tap the planet to build a station.")
}
