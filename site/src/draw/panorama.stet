// The picture on the ground, which has a tile for each one that has landed.
import browser
import gpu
import graphics { Frame, RenderPass, Texture }
import shading { Camera2d, Quad, Rgb, Vec2, exp, rgb, smoothstep, vec2 }
import ../album { Cell, columns, rows }
import ../journeys { Journey }
import ../world { World }
import ./geometry { View, outside_box }
import ./lights { Circle, Lights }
import ./sunset { Sunset }
import ./trail

const pixels_per_tile = 40
const background = rgb(0.002, 0.003, 0.008)

// A sunset is painted once, and its tiles are cut from that.
pub data Painting { sunset: Int, texture: Texture }

pub fn Painting.new(number: Int) -> Painting {
  scene = Sunset(number)
  texture = graphics.create_texture_by_drawing(
    columns * pixels_per_tile,
    rows * pixels_per_tile,
    shading.transparent,
    (edit pass) => pass.fill(pixel => scene.color_at(pixel.uv * vec2(sunset.width, 1))),
  )

  Painting { sunset: number, texture }
}

fn center_of(cell: Cell) -> Vec2 { vec2(F32(cell.column), F32(cell.row)) + 0.5 }

// `age` is the number of beats since the tile landed, and is negative while it's in the sky.
data Slot { center: Vec2, color: Rgb, age: F32 }

fn Slot.new(journey: Journey, world: World) -> Slot {
  age = if journey.landed is some(beat) { world.beats_since(beat) } else { -1 }
  Slot { center: center_of(journey.cell), color: sunset.tile_color(journey.cell), age }
}

// The picture's unit is one tile.
pub fn draw(canvas: HTMLCanvasElement, world: World, painting: Painting, followed: Cell?) {
  frame = Frame.new(canvas)
  size = vec2(F32(columns), F32(rows))
  view = View {
    camera: Camera2d { top_left: Vec2.zero(), size },
    pixel: size.y / F32(frame.height),
  }

  slots = gpu.Buffer.of(world.album.on_show().map(journey => Slot(journey, world)))
  admired = if world.album.finished is some(beat) { world.beats_since(beat) } else { 0 }
  opacity = smoothstep(F32(album.admiring_beats), F32(album.admiring_beats - 2), admired)
  texture = painting.texture

  frame.render_to_screen(background, (edit pass) => {
    pass.camera = view.camera
    pass.fill(pixel => empty_grid(pixel.position_2d(), view))
    pass.draw_quads(
      slots,
      :alpha,
      slot => Quad.square(slot.center, 0.5),
      (pixel, slot) => {
        at = pixel.position_2d()
        if slot.age < 0 { return slot.promise(at, view) }
        picture = texture.sample(at / size).rgb()
        slot.develop(at, picture * gleam(at, admired), view, opacity)
      },
    )
    if followed is some(cell) and cell.sunset == painting.sunset { mark(edit pass, cell, view) }
  })
}

// The followed tile has the same ring round it here as in the sky.
fn mark(edit pass: RenderPass, cell: Cell, view: View) {
  var lights = Lights()
  lights.add_circle(Circle {
    center: center_of(cell),
    radius: 0.62,
    color: trail.color,
    width: 0.08,
    glow: 0.2,
  })

  lights.draw(edit pass, view)
}

fn empty_grid(at: Vec2, view: View) -> Rgb {
  within = at.map(shading.fract) - 0.5
  background + rgb(0.003, 0.004, 0.01) * view.cover(outside_box(within, vec2(0.36, 0.36)) - 0.08)
}

// A tile that's on its way is a small square of the color that it has in the sky.
fn Slot.promise(self, at: Vec2, view: View) -> shading.Rgba {
  @color.with_alpha(view.cover(outside_box(at - @center, vec2(0.08, 0.08)) - 0.03) * 0.7)
}

// A tile that has landed flashes, and grows to fill its place.
fn Slot.develop(self, at: Vec2, picture: Rgb, view: View, opacity: F32) -> shading.Rgba {
  half = 0.15 + (0.35 + view.pixel) * smoothstep(0, 1.2, @age)
  flash = (@color + 0.3) * (exp(-@age * 1.1) * 0.8)
  (picture + flash).with_alpha(view.cover(outside_box(at - @center, vec2(half, half))) * opacity)
}

// A band of light sweeps across a panorama when it's finished.
fn gleam(at: Vec2, admired: F32) -> F32 {
  1 + 1.5 * exp(-(at.x + at.y * 0.6 + 12 - admired * 14).powi(2) * 0.12)
}
