import ./orbits { Orbit, degree }
import ./testing/worlds { harbor, swift }

test "a satellite passes over a station once each time that it laps the ground" {
  var sky = Sky()
  sky.place(harbor, Orbit.grounded(0, 0))
  sky.place(swift, Orbit.circling(12_000, 180 * degree, 0, false))

  // It closes on the station by 3.576 degrees a beat, and is in sight within 54 degrees of it.
  expect contacts(sky, swift, harbor, 0, 150)
    == [Contact { opens: 36, closes: 65 }, Contact { opens: 136, closes: 150 }]
  expect contacts(sky, swift, harbor, 65, 136).is_empty()
}
