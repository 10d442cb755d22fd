// What's drawn because of the pointer, the selection or the tile that's followed.
import gpu
import graphics { RenderPass }
import shading { Quad, Vec2, rgb, smoothstep }
import ../fleet { Node, Role }
import ../orbits { Orbit, planet_radius }
import ../sky { radio_range }
import ../story { Story }
import ../world { World }
import ./craft { antenna }
import ./geometry { View, from_line }
import ./lights { Circle, Lights }
import ./trail

// A node that a tap would add.
pub data Ghost { role: Role, orbit: Orbit }

// `lit_ring` is one of the satellites in the ring that's under the pointer.
pub data Highlights { selected: Node?, lit_ring: Node?, ghost: Ghost?, story: Story? }

pub fn Highlights.add_to(self, edit lights: Lights, world: World) {
  if orbit_of(world, @selected) is some(orbit) {
    center = antenna(orbit, world.moment())
    lights.add_circle(Circle { center, radius: 0.215, color: rgb(0.3, 0.5, 0.7), width: 0.008 })
  }

  if @story is some(story) { trail.add_to(edit lights, story, world) }
  if orbit_of(world, @lit_ring) is some(orbit) { add_ring(edit lights, orbit, 1) }
  if @ghost is some(ghost) and ghost.role != :station { add_ring(edit lights, ghost.orbit, 0.3) }
}

fn orbit_of(world: World, node: Node?) -> Orbit? { world.network.sky.orbit(try node) }

fn add_ring(edit lights: Lights, orbit: Orbit, strength: F32) {
  (radius, color) = (geometry.radius_of(orbit), rgb(0.2, 0.35, 0.6) * strength)
  lights.add_circle(Circle { center: Vec2.zero(), radius, color, width: 0.012, glow: 0.05 })
}

// Lights the part of the sky that the selected node can see: what's in range of its radio, and
// isn't behind the planet.
pub fn Highlights.draw_field_of_view(self, edit pass: RenderPass, world: World, view: View) {
  eye = geometry.place_of(orbit_of(world, @selected) else return, world.moment()) * 1.002
  range = F32(radio_range) / F32(planet_radius)
  pass.draw_quads(
    gpu.Buffer.of([eye]),
    :add,
    at => Quad.square(at, range + 0.02),
    (pixel, at) => {
      distance = (pixel.position_2d() - at).length()
      in_sight = smoothstep(1, 1.002, from_line(Vec2.zero(), at, pixel.position_2d()))
      rim = 0.5 + smoothstep(range - 0.3, range, distance) * 0.5
      rgb(0.003, 0.012, 0.022).with_alpha(in_sight * view.cover(distance - range) * rim)
    },
  )
}
