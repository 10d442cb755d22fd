import ./orbits { Orbit, degree }
import ./sky { Sky }
import ./testing/worlds { circling, harbor, iris, swift }

// This is the ride that routing.tests works out. Two tiles board Swift in beats 1 and 2, and
// leave it in beats 35 and 36.
fn two_on_a_ferry() -> Network {
  var sky = Sky()
  sky.place(iris, circling(14_000, 180))
  sky.place(swift, circling(7500, 180))
  sky.place(harbor, Orbit.grounded(0, 0))
  var network = Network(sky)
  for index in 0..2 { expect network.capture(iris) and network.book(index) }
  _ = network.advance()
  network
}

test "a schedule counts its contacts and bookings from the present beat" {
  [up, down] = links(two_on_a_ferry(), swift) else panic("Swift should have two links")
  expect (up.partner, down.partner) == (iris, harbor)
  expect up.bookings == [Booking { beat: 0, tile: 0 }, Booking { beat: 1, tile: 1 }]
  expect down.bookings == [Booking { beat: 34, tile: 0 }, Booking { beat: 35, tile: 1 }]
  expect down.windows == [Window { from: 34, until: 47 }]
}

test "memory is spoken for from the start of the hop in to the end of the hop out" {
  booked = loads(two_on_a_ferry(), swift)
  expect [0, 1, 34, 35, 36].map(beat => booked[beat]) == [1, 2, 2, 1, 0]
}
