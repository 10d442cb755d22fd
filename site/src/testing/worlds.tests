// The nodes, orbits and worlds that tests start from.
import ../constellations { Constellation }
import ../day { Day }
import ../orbits { Orbit, OrbitRadius, degree, moments_per_beat }
import ../sky { Sky }
import ../world { World }

// Cameras.
pub const iris = 0
pub const vesper = 1
pub const halo = 2

// Relays.
pub const swift = 8
pub const tern = 9
pub const petrel = 10
pub const kite = 13
pub const ibis = 17

// Stations, which come after all the satellites.
pub const harbor = 26
pub const meadow = 27

// The orbit that starts this many degrees clockwise from the right.
pub fn circling(radius: OrbitRadius, degrees: Int, is_clockwise: Bool = true) -> Orbit {
  Orbit.circling(radius, degrees * degree, 0, is_clockwise)
}

pub fn run_for(sky: Sky, beats: Size) -> World {
  var world = World(sky)
  world.pass(beats * moments_per_beat)
  world
}

// A world at the start of beat 40, as the page opens it.
pub fn fresh(constellation: Constellation) -> World { run_for(constellation.sky(), 40) }

// A day's tiles, their average trip in tenths of a second, and its missed shots.
pub fn totals(day: Day) -> (Int, Int?, Int) { (day.landed(), day.trip_tenths(), day.missed()) }
