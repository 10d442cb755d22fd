import ./orbits { Orbit, degree }
import ./sky { Sky }
import ./testing/worlds { circling, harbor }

test "the advice names what's missing, until nothing is" {
  var sky = Sky()
  expect for_network(Network(sky)) == "There's nowhere to land. Tap the planet to build a station."

  sky.place(harbor, Orbit.grounded(0, 0))
  expect for_network(Network(sky))?.starts_with("Nothing is taking pictures.") == true

  // This camera has just passed the station, and takes minutes to come round again.
  sky.place(0, circling(15_000, 60))
  var network = Network(sky)
  expect for_network(network) is none
  expect network.capture(0) and not network.book(0)
  expect for_network(network) == "1 tile has no route yet. A relay or a station would help."
}
