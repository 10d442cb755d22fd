// The roster of everything that can be put in the sky or on the ground. A node's number settles its
// name, its role and its memory for good.

pub const node_count = 32

pub type Node = Int where 0 <= it < node_count
pub type Role = camera | relay | station

const first_relay = 8
const first_station = 26

const cameras = ["Iris", "Vesper", "Halo", "Ember", "Aurora", "Prism", "Amber", "Corona"]

const relays = [
  "Swift", "Tern", "Petrel", "Lark", "Heron", "Kite", "Wren", "Plover", "Merlin", "Ibis",
  "Finch", "Curlew", "Egret", "Martin", "Osprey", "Pipit", "Raven", "Skua",
]

const stations = ["Harbor", "Meadow", "Summit", "Dune", "Orchard", "Fjord"]

pub fn name(node: Node) -> Text {
  match role(node) {
    :camera => cameras[node]
    :relay => relays[node - first_relay]
    :station => stations[node - first_station]
  }
}

pub fn role(node: Node) -> Role {
  if node < first_relay { :camera } else if node < first_station { :relay } else { :station }
}

pub fn is_station(node: Node) -> Bool { role(node) == :station }

// How many tiles a satellite can hold. A station has no limit, so it's never asked.
pub fn memory(satellite: Node) -> Int {
  if role(satellite) == :camera { 8 } else { 4 }
}

pub fn with_role(wanted: Role) -> List<Node> {
  List<Node>.filled_by(node_count, node => node).filter(node => role(node) == wanted)
}

expect Role.all.map(each_role => with_role(each_role).size)
  == [cameras.size, relays.size, stations.size]

expect Set.of(List.filled_by(node_count, node => name(node))).size == node_count
