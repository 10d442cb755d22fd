// What's drawn because of the pointer, the selection or the tile that's followed.
import gpu
import graphics { RenderPass }
import shading { Quad, Vec2, rgb, smoothstep }
import ../fleet { Node, Role }
import ../orbits { Orbit, planet_radius }
import ../sky { radio_range }
import ../story { Story }
import ../world { World }
import ./craft { antenna }
import ./geometry { View }
import ./lights { Circle, Lights }
import ./trail

// A node that a tap would add.
pub data Ghost { role: Role, orbit: Orbit }

// `lit_ring` is one of the satellites in the ring that's under the pointer.
pub data Highlights { selected: Node?, lit_ring: Node?, ghost: Ghost?, story: Story? }

pub fn Highlights.add_to(self, edit lights: Lights, world: World) {
  if orbit_of(world, @selected) is some(orbit) {
    center = antenna(orbit, world.moment())
    lights.add_circle(Circle { center, radius: 0.215, color: rgb(0.3, 0.5, 0.7), width: 0.008 })
  }

  if @story is some(story) { trail.add_to(edit lights, story, world) }
  if orbit_of(world, @lit_ring) is some(orbit) { add_ring(edit lights, orbit, 1) }
  if @ghost is some(ghost) and ghost.role != :station { add_ring(edit lights, ghost.orbit, 0.3) }
}

fn orbit_of(world: World, node: Node?) -> Orbit? { world.network.sky.orbit(try node) }

fn add_ring(edit lights: Lights, orbit: Orbit, strength: F32) {
  (radius, color) = (geometry.radius_of(orbit), rgb(0.2, 0.35, 0.6) * strength)
  lights.add_circle(Circle { center: Vec2.zero(), radius, color, width: 0.012, glow: 0.05 })
}

// Lights the part of the sky in which a satellite would have a link to the selected node: what's in
// range of its radio, and in sight with the clearance to spare.
pub fn Highlights.draw_field_of_view(self, edit pass: RenderPass, world: World, view: View) {
  orbit = orbit_of(world, @selected) else return
  eye = geometry.place_of(orbit, world.moment())
  reach = F32(orbits.radians(orbit.horizon - orbits.clearance))
  range = F32(radio_range) / F32(planet_radius)
  pass.draw_quads(
    gpu.Buffer.of([eye]),
    :add,
    at => Quad.square(at, range + 0.02),
    (pixel, at) => {
      point = pixel.position_2d()
      (distance, radius) = ((point - at).length(), point.length())
      separation = at.cross(point).abs().atan2(at.dot(point))
      horizon = max(radius * radius - 1, 0).sqrt().atan2(1)
      in_sight = smoothstep(1, 1.002, radius) * view.cover((separation - reach - horizon) * radius)
      rim = 0.5 + smoothstep(range - 0.3, range, distance) * 0.5
      rgb(0.003, 0.012, 0.022).with_alpha(in_sight * view.cover(distance - range) * rim)
    },
  )
}
