// The skies that a person can start from.
import ./fleet { Role }
import ./orbits { Orbit, OrbitRadius, degree }
import ./sky { Sky }

pub table Constellation | label: Str | description: Str {
  loom                  | "Loom"     | "Three rings that turn against each other"
  necklace              | "Necklace" | "One wide ring, where tiles go hand to hand"
  ferries               | "Ferries"  | "A few satellites, and long waits aboard"
  bare                  | "Bare"     | "Two cameras and one station, to build on"
}

pub fn Constellation.sky(self) -> Sky {
  var sky = Sky()
  match self {
    :loom => {
      add_ring(edit sky, 7700, true, 10, List.filled(4, :relay))
      add_ring(edit sky, 10_600, false, 285, List.filled(5, :relay))
      add_ring(edit sky, 13_800, true, 235, List.filled(6, :camera))
      add_station(edit sky, 60)
    }
    :necklace => {
      add_ring(edit sky, 13_600, true, 0, List.filled_by(18, k => if k % 3 == 0 {
        :camera
      } else {
        :relay
      }))

      add_station(edit sky, 40)
    }
    :ferries => {
      add_ring(edit sky, 7600, false, 300, [:relay, :relay])
      add_ring(edit sky, 10_400, true, 200, [:relay, :relay])
      add_ring(edit sky, 13_400, false, 300, [:camera, :camera, :camera, :camera])
      add_station(edit sky, 20)
    }
    :bare => {
      add_ring(edit sky, 10_000, true, 210, [:camera, :camera])
      add_station(edit sky, 20)
    }
  }

  sky
}

// Spaces the satellites evenly round one orbit.
fn add_ring(
  edit sky: Sky,
  radius: OrbitRadius,
  is_clockwise: Bool,
  first_degrees: Int,
  roles: [Role],
) {
  for place, role in roles {
    angle = (first_degrees * degree + orbits.turn * place / roles.size) % orbits.turn
    add(edit sky, role, Orbit.circling(radius, angle, 0, is_clockwise))
  }
}

fn add_station(edit sky: Sky, degrees: Int) {
  add(edit sky, :station, Orbit.grounded(degrees * degree, 0))
}

fn add(edit sky: Sky, role: Role, orbit: Orbit) {
  sky.place(sky.spare(role) else panic("the fleet is too small for this sky"), orbit)
}
