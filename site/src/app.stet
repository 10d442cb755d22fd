// The page. There's nothing to draw yet.
import ./constellations { Constellation }
import ./world { World }

var world = World(Constellation.loom.sky())

view Page() {
  <main><p>"{@world.network.sky.placed().size} satellites and stations"</p></main>
}
