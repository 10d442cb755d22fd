// A picture tile on its way down, and what its route asks of the sky.
import ./fleet { Node }
import ./orbits { Beat }

// `stops` says who holds the tile as each beat begins, from the beat `starts` on. A stop that's
// repeated is a wait, and a change is a hop. The tile stays at its last stop for good, so one that
// has no route keeps its place in memory for as long as it may need it.
pub data Tile { id: Size, starts: Beat, stops: List<Node> } where stops.size > 0

// The tile is aboard `node`, and isn't booked to go anywhere.
pub fn Tile.parked(id: Size, node: Node, beat: Beat) -> Tile {
  Tile { id, starts: beat, stops: [node] }
}

// The beat in which it's first at its last stop.
pub fn Tile.ends(self) -> Int { @starts + @stops.size - 1 }

pub fn Tile.holder(self, beat: Size) -> Node {
  claim if @starts <= beat <= @ends() { result == @stops[beat - @starts] }
  claim if beat >= @ends() { result == @stops.last() }

  @stops[(beat - @starts).clamp(0, @stops.size - 1)]
}

pub fn Tile.has_route(self) -> Bool { fleet.is_station(@stops[@stops.size - 1]) }

// Whether it's booked to be on the ground when this beat begins.
pub fn Tile.is_due_by(self, beat: Int) -> Bool { @has_route() and @ends() <= beat }

pub fn Tile.is_hopping(self, beat: Beat) -> Bool { @holder(beat) != @holder(beat + 1) }

// During a hop the tile takes memory at both ends, since the sender keeps it until it has arrived.
pub fn Tile.occupies(self, node: Node, beat: Beat) -> Bool {
  @holder(beat) == node or @holder(beat + 1) == node
}

// Whether it uses the link between two nodes in this beat, in either direction.
pub fn Tile.crosses(self, a: Node, b: Node, beat: Beat) -> Bool {
  a != b and @occupies(a, beat) and @occupies(b, beat)
}
