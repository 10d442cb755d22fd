// One node's view of the timetable: its coming contacts, and what's booked on them and aboard it.
import ./fleet { Node }
import ./network { Network, load }
import ./orbits { Beat }
import ./tiles { Tile }
import ./timetable

// It looks this many beats ahead. All of its beats are counted from the present one.
pub const span = 50

pub data Window { from: Int, until: Int }

pub data Booking { key beat: Int, tile: Size }

pub data Link { key partner: Node, windows: List<Window>, bookings: List<Booking> }

// A link for each node that this one could ever talk to, so that the rows stay where they are.
pub fn links(network: Network, node: Node) -> List<Link> {
  claim every link in result {
    link.windows == windows(network, node, link.partner)
      and link.bookings == bookings(network, node, link.partner)
  }

  network.sky.placed()
    .map(((partner, _)) => partner)
    .filter(
      partner => partner != node and not (fleet.is_station(node) and fleet.is_station(partner))
    )
    .map(partner => Link {
      partner,
      windows: windows(network, node, partner),
      bookings: bookings(network, node, partner),
    })
}

fn windows(network: Network, a: Node, b: Node) -> List<Window> {
  claim every ahead in 0..span {
    network.sky.is_open(a, b, network.now + ahead)
      == any window in result { window.from <= ahead < window.until }
  }

  claim every window in result { 0 <= window.from < window.until <= span }
  claim every i in 1..result.size { result[i - 1].until < result[i].from }

  now = network.now
  timetable.contacts(network.sky, a, b, now, now + span)
    .map(contact => Window { from: contact.opens - now, until: contact.closes - now })
}

fn bookings(network: Network, a: Node, b: Node) -> List<Booking> {
  claim every tile in network.tiles { lists(result, tile, a, b, network.now, network.now + span) }
  claim every booking in result {
    0 <= booking.beat < span and any tile in network.tiles {
      tile.id == booking.tile and tile.crosses(a, b, network.now + booking.beat)
    }
  }

  var found = List<Booking>()
  for tile in network.tiles {
    for beat in network.now..min(tile.ends(), network.now + span) {
      if tile.crosses(a, b, beat) {
        found.push(Booking { beat: beat - network.now, tile: tile.id })
      }
    }
  }

  found
}

// Each time that the tile crosses the link before the beat `until`, there's a booking for it.
spec fn lists(found: [Booking], tile: Tile, a: Node, b: Node, now: Beat, until: Int) -> Bool {
  every beat: Beat {
    if now <= beat < until and tile.crosses(a, b, beat) {
      found.has(Booking { beat: beat - now, tile: tile.id })
    }
  }
}

// How many places in a satellite's memory are spoken for in each beat.
pub fn loads(network: Network, node: Node) -> List<Int> {
  List.filled_by(span, ahead => load(network.tiles, node, network.now + ahead))
}
