// The picture of the sky, from far to near.
import browser
import gpu
import graphics { Frame, RenderPass, Texture }
import shading { Quad, Vec2, exp, rgb }
import ../builder
import ../fleet
import ../orbits { Orbit, moments_per_beat }
import ../world { World }
import ./backdrop
import ./cargo
import ./craft { Craft }
import ./geometry { View }
import ./highlights { Highlights }
import ./lights { Circle, Lights }
import ./loom
import ./planet

pub fn draw(canvas: HTMLCanvasElement, world: World, highlights: Highlights, map: Texture) {
  var frame = Frame.new(canvas)
  view = View(F32(frame.width), F32(frame.height))
  light = frame.render_to_texture(frame.width, frame.height, shading.transparent, (edit pass) => {
    pass.camera = view.camera
    draw_space(edit pass, world, view, map)
    highlights.draw_field_of_view(edit pass, world, view)
    var lights = orbit_rings(world)
    loom.add_to(edit lights, world)
    highlights.add_to(edit lights, world)
    lights.draw(edit pass, view)
    draw_craft(edit pass, world, highlights, view)
  })

  // Light that piles up fades gently toward white. A little grain keeps the dark from banding.
  frame.render_to_screen(shading.black, (edit pass) => pass.fill(pixel => {
    grain = 1 + (shading.random(pixel.column() + pixel.row() * 16_384) - 0.5) * 0.05
    pixel.sample(light, pixel.uv).rgb().map(amount => 1 - exp(amount * grain * -1.25))
  }))
}

fn draw_space(edit pass: RenderPass, world: World, view: View, map: Texture) {
  moment = world.moment()
  seconds = F32(moment % (9000 * moments_per_beat)) / 2500
  pass.fill(pixel => backdrop.color_at(pixel.position_2d(), view, seconds))

  spin = geometry.angle_of(Orbit.grounded(0, 0), moment)
  drift = F32(orbits.radians(moment * orbits.planet_spin * 5 / 4 % orbits.turn))
  pass.draw_quads(
    gpu.Buffer.of([Quad.square(Vec2.zero(), planet.glow_radius)]),
    :premultiplied,
    quad => quad,
    (pixel, _) => planet.color_at(pixel.position_2d(), map, view, spin, drift),
  )
}

fn orbit_rings(world: World) -> Lights {
  var lights = Lights()
  for ring in builder.rings(world.network.sky) {
    (radius, color) = (F32(ring.radius) / F32(orbits.planet_radius), rgb(0.03, 0.04, 0.085))
    lights.add_circle(Circle { center: Vec2.zero(), radius, color, width: 0.008 })
  }

  lights
}

fn draw_craft(edit pass: RenderPass, world: World, highlights: Highlights, view: View) {
  (sky, moment) = (world.network.sky, world.moment())
  var all = sky.placed().map(((node, orbit)) => {
    Craft(fleet.role(node), orbit, moment, opacity: if sky.is_retiring(node) { 0.3 } else { 1 })
  })

  if highlights.ghost is some(ghost) {
    all.push(Craft(ghost.role, ghost.orbit, moment, opacity: 0.25))
  }

  pass.draw_quads(
    gpu.Buffer.of(all),
    :alpha,
    craft => craft.quad(),
    (pixel, craft) => craft.color_at(pixel.position_2d(), view),
  )
  pass.draw_quads(
    gpu.Buffer.of(cargo.squares(world)),
    :alpha,
    square => square.quad(),
    (pixel, square) => square.color_at(pixel.position_2d(), view),
  )
}
