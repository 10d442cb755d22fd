// What's noted of a tile's way down: the orbits that it has ridden, and its hops between them.
import ./album { Cell }
import ./fleet { Node }
import ./orbits { Beat, Instant, Orbit, moments_per_beat }

// A tile may be stranded for hours, so only the last minute of a wait is kept.
const longest_wait = 150 * moments_per_beat

// A tile's crossing of a link, which may be booked, under way, completed or cut. It keeps the two
// orbits, since they may be moved afterward. `moment` is one in its beat at which the two ends are
// on them.
pub data Hop {
  tile: Size,
  beat: Beat,
  moment: Instant,
  from: Node,
  to: Node,
  from_orbit: Orbit,
  to_orbit: Orbit,
}

// A time for which a tile was carried along one orbit.
pub data Ride { orbit: Orbit, from: Instant, until: Instant }

// All of its `hops` were completed. `latest_rides` are those since the last of them, and there are
// several if the tile's holder has been moved.
pub data Journey {
  tile: Size,
  cell: Cell,
  camera: Node,
  taken: Beat,
  hops: List<Hop> = [],
  earlier_rides: List<Ride> = [],
  latest_rides: List<Ride> = [],
  landed: Beat? = none,
}

pub fn Journey.rides(self) -> List<Ride> { @earlier_rides + @latest_rides }

pub fn Journey.note_ride(edit self, ride: Ride) {
  if @latest_rides.last() is some(last) and last.orbit == ride.orbit and last.until == ride.from {
    @latest_rides[@latest_rides.size - 1] = Ride { ..ride, from: last.from }
  } else {
    @latest_rides.push(ride)
  }
}

pub fn Journey.trim_wait(edit self, now: Instant) {
  oldest = now - longest_wait
  while not @latest_rides.is_empty() and @latest_rides[0].until <= oldest {
    _ = @latest_rides.remove(0)
  }

  if @latest_rides.first() is some(first) and first.from < oldest {
    @latest_rides[0] = Ride { ..first, from: oldest }
  }
}

// A tile is at both ends of its hop for the whole beat, so its way leaves the sender at the hop's
// moment, and goes on with the receiver.
pub fn Journey.note_hop(edit self, hop: Hop) {
  for ride in @latest_rides {
    if ride.from < hop.moment {
      @earlier_rides.push(Ride { ..ride, until: min(ride.until, hop.moment) })
    }
  }

  @hops.push(hop)
  @latest_rides = []
  if not fleet.is_station(hop.to) {
    until = (hop.beat + 1) * moments_per_beat
    @latest_rides.push(Ride { orbit: hop.to_orbit, from: hop.moment, until })
  }
}
