// One node's view of the timetable: its coming contacts, and what's booked on them and aboard it.
import ./fleet { Node }
import ./network { Network, load }
import ./timetable

// It looks this many beats ahead. All of its beats are counted from the present one.
pub const span = 50

pub data Window { from: Int, until: Int }

pub data Booking { key beat: Int, tile: Size }

pub data Link { key partner: Node, windows: List<Window>, bookings: List<Booking> }

// A link for each node that this one could ever talk to, so that the rows stay where they are.
pub fn links(network: Network, node: Node) -> List<Link> {
  network.sky.placed()
    .map(((partner, _)) => partner)
    .filter(
      partner => partner != node and not (fleet.is_station(node) and fleet.is_station(partner))
    )
    .map(partner => Link {
      partner,
      windows: windows(network, node, partner),
      bookings: bookings(network, node, partner),
    })
}

fn windows(network: Network, a: Node, b: Node) -> List<Window> {
  now = network.now
  timetable.contacts(network.sky, a, b, now, now + span)
    .map(contact => Window { from: contact.opens - now, until: contact.closes - now })
}

fn bookings(network: Network, a: Node, b: Node) -> List<Booking> {
  var found = List<Booking>()
  for tile in network.tiles {
    for beat in network.now..min(tile.ends(), network.now + span) {
      if tile.crosses(a, b, beat) {
        found.push(Booking { beat: beat - network.now, tile: tile.id })
      }
    }
  }

  found
}

// How many places in a satellite's memory are spoken for in each beat.
pub fn loads(network: Network, node: Node) -> List<Int> {
  List.filled_by(span, ahead => load(network.tiles, node, network.now + ahead))
}
