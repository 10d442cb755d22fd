// The tiles themselves, in each satellite's memory and on their way along the beams.
import shading { Quad, Rgb, Rgba, Vec2, rgb, vec2 }
import ../fleet { Node }
import ../orbits { Orbit }
import ../tiles { Tile }
import ../world { World }
import ./craft
import ./geometry { View, outside_box }
import ./loom

const slots_per_row = 4
const slot_spacing: F32 = 0.056
const empty_color = rgb(0.06, 0.08, 0.14)

// A square that's filled is a tile, and an outline is a place in memory.
pub data Square { center: Vec2, up: Vec2, half: F32, color: Rgb, is_filled: Bool }

pub fn squares(world: World) -> List<Square> {
  var all = List<Square>()
  for (node, orbit) in world.network.sky.placed() {
    if not fleet.is_station(node) { add_memory(edit all, node, orbit, world) }
  }

  for hop in world.hops() {
    (center, color) = (loom.shuttle(hop, world), loom.color_of(hop.tile) * 2 + 0.25)
    all.push(Square { center, up: vec2(0, -1), half: 0.03, color, is_filled: true })
  }

  all
}

// A tile that's arriving is only an outline of its color, while the sender's is still filled.
fn add_memory(edit all: List<Square>, node: Node, orbit: Orbit, world: World) {
  now = world.network.now
  aboard = world.network.tiles
    .filter(tile => tile.occupies(node, now))
    .sorted_by(tile => tile.holder(now) != node)
  at = craft.antenna(orbit, world.moment())
  up = at.normalize_or_zero()
  for slot in 0..fleet.memory(node) {
    across = (F32(slot % slots_per_row) - 1.5) * slot_spacing
    center =
      at + up.perpendicular() * across + up * (0.078 + F32(slot / slots_per_row) * slot_spacing)
    tile: read Tile? = aboard.get(slot)
    color = tile.map(held => loom.color_of(held.id) * 1.5 + 0.04) else empty_color
    all.push(Square { center, up, half: 0.022, color, is_filled: tile?.holder(now) == node })
  }
}

pub fn Square.quad(self) -> Quad { Quad.square(@center, @half * 2) }

pub fn Square.color_at(self, at: Vec2, view: View) -> Rgba {
  offset = at - @center
  outside = outside_box(vec2(offset.cross(@up), offset.dot(@up)), vec2(@half, @half))
  hollow = if @is_filled { 0 } else { view.cover(outside + 0.008) }
  (@color * (1 - hollow * 0.95)).with_alpha(view.cover(outside))
}
