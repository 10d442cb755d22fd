import ./constellations { Constellation }

test "a satellite or an orbit can be carried until the last of it has retired" {
  var sky = Constellation.bare.sky()
  ring = Target.ring(builder.rings(sky)[0])
  expect Target.node(0).is_in(sky) and not Target.space.is_in(sky)
  sky.remove(0)
  expect ring.is_in(sky) and not Target.node(0).is_in(sky)
  sky.remove(1)
  expect not ring.is_in(sky)
}
