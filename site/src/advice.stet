// What to tell a person whose sky has stopped working.
import ./fleet
import ./network { Network }

pub fn for_network(network: Network) -> Text? {
  if not network.sky.has_station() {
    return "There's nowhere to land. Tap the planet to build a station."
  }

  stranded = network.tiles.count(tile => not tile.has_route())
  if stranded > 0 {
    return "{stranded.with_noun("tile has", "tiles have")} no route yet. A relay or a station would help."
  }

  if fleet.with_role(:camera).any(node => network.sky.has(node)) { return none }
  "Nothing is taking pictures. Choose a camera, and tap the sky to launch it."
}
