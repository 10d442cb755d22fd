// The order in which tiles are offered routes, and then faster ones.
import ./fleet { Node }
import ./network { Network, booked_up_if_cut_off, booked_up_if_no_station }
import ./specs { only_adds, only_hastens }

// A tile that's booked gives up the place that it had for good, which may open a route for an older
// one that had none. So the offers go round until there's nothing more to gain.
pub fn book_routes(edit network: Network) {
  claim only_adds(old network, network) and network.taken == old network.taken
  claim network.is_booked_up()

  proof booked_up_if_no_station(network)
  if not network.sky.has_station() { return }
  var is_worth_a_round = true
  while is_worth_a_round { is_worth_a_round = offer_routes(edit network) }
}

// The oldest tiles choose first. If one has no route, the younger ones beside it wait with it.
// Returns whether any tile was booked after another was refused.
fn offer_routes(edit network: Network) -> Bool {
  claim only_adds(old network, network) and network.taken == old network.taken
  claim result or network.is_booked_up()

  var cut_off = Set<Node>(), has_changed = false
  for index in 0..network.tiles.size {
    invariant network.tiles.size == old network.tiles.size
    invariant has_changed or every node in cut_off { network.is_cut_off(node) }
    invariant if has_changed { not cut_off.is_empty() }
    invariant every tile in network.tiles[..index] {
      tile.has_route() or cut_off.has(tile.holder(network.now + 1))
    }

    holder = network.tiles[index].holder(network.now + 1)
    if not network.is_waiting(network.tiles[index]) or cut_off.has(holder) { continue }
    if network.book(index) { has_changed = not cut_off.is_empty() } else { cut_off.add(holder) }
  }

  proof if not has_changed { booked_up_if_cut_off(network) }
  has_changed
}

// A tile that's booked, or trades its route, frees room that another had to do without. So the
// offers go round until none is taken. The first round leaves out the tiles before `first`.
pub fn trade_routes(edit network: Network, first: Size = 0) {
  claim only_hastens(old network, network) and network.taken == old network.taken
  claim if (old network).is_booked_up() { network.is_booked_up() }
  claim if (old network).are_on_fastest_routes(first) { network.has_no_faster_route() }

  var from = first
  while offer_trades(edit network, from) {
    book_routes(edit network)
    from = 0
  }
}

// Offers each booked tile a faster route, oldest first. Returns whether any took one.
fn offer_trades(edit network: Network, first: Size) -> Bool {
  claim only_hastens(old network, network) and network.taken == old network.taken
  claim result or identical(network, old network)
  claim if not result and network.are_on_fastest_routes(first) { network.has_no_faster_route() }

  var has_traded = false
  for index in first..network.tiles.size {
    if network.tiles[index].has_route() and network.book(index) { has_traded = true }
  }

  has_traded
}
