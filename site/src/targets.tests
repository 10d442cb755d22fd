import ./constellations { Constellation }

test "a satellite or an orbit can be carried until the last of it has retired" {
  var sky = Constellation.bare.sky()
  ring = Target.ring(builder.rings(sky)[0])
  expect Target.node(0).nodes_in(sky) == [0] and Target.space.nodes_in(sky).is_empty()
  sky.remove(0)
  expect ring.nodes_in(sky) == [1] and Target.node(0).nodes_in(sky).is_empty()
  sky.remove(1)
  expect ring.nodes_in(sky).is_empty()
}
