// Lines and circles of light, which most of the scene is made of. They add to what's behind them.
import gpu
import graphics { RenderPass }
import shading { Quad, Rgb, Vec2, abs, exp, saturate }
import ./geometry { View, from_line }

// `glow` is how far its halo reaches, and `width` is that of its core.
pub data Line { from: Vec2, to: Vec2, color: Rgb, width: F32 = 0.006, glow: F32 = 0 }

// A circle with no radius is a spot.
pub data Circle { center: Vec2, radius: F32, color: Rgb, width: F32 = 0.006, glow: F32 = 0 }

pub type Lights { pub readonly lines: List<Line> = [], pub readonly circles: List<Circle> = [] }

pub fn Lights.new() -> Lights { Lights {} }

pub fn Lights.add_line(edit self, line: Line) {
  if line.from != line.to { @lines.push(line) }
}

pub fn Lights.add_circle(edit self, circle: Circle) { @circles.push(circle) }

pub fn Lights.draw(self, edit pass: RenderPass, view: View) {
  margin = view.pixel * 2
  pass.draw_quads(
    gpu.Buffer.of(@circles),
    :add,
    circle => Quad.square(circle.center, circle.radius + circle.width + circle.glow + margin),
    (pixel, circle) => {
      distance = abs((pixel.position_2d() - circle.center).length() - circle.radius)
      circle.color.with_alpha(brightness(distance, circle.width, circle.glow, view))
    },
  )
  pass.draw_quads(
    gpu.Buffer.of(@lines),
    :add,
    line => Quad.stroke(line.from, line.to, line.width + line.glow + margin),
    (pixel, line) => {
      distance = from_line(pixel.position_2d(), line.from, line.to)
      line.color.with_alpha(brightness(distance, line.width, line.glow, view))
    },
  )
}

// A core that's thinner than a pixel is drawn a pixel wide, and fainter to make up for it.
fn brightness(distance: F32, width: F32, glow: F32, view: View) -> F32 {
  drawn_width = max(width, view.pixel)
  core = view.cover(distance - drawn_width / 2) * width / drawn_width
  nearness = saturate(1 - distance / max(glow, 1e-6))
  saturate(core + nearness.powi(4) * 0.3)
}
