// The planet, seen from above its pole, with day on the left and night on the right.
import graphics { Texture }
import shading {
  Rgb, Rgba, Vec2, direction, exp, noise, rgb, rgba, saturate, smoothstep, sqrt, vec2,
}
import ./clouds { billows }
import ./geometry { View }

// The air glows out to this distance from the center.
pub const glow_radius: F32 = 1.3

// The map's channels are the land's height, its dryness, the clouds and the towns.
pub fn paint_map() -> Texture {
  graphics.create_texture_by_drawing(640, 640, shading.transparent, (edit pass) => {
    pass.fill_with_alpha(:replace, pixel => {
      at = on_globe(pixel.uv * 2 - 1)
      swirl = vec2(noise(at * 2.2 + 9), noise(at * 2.2 + 31)) - 0.5
      height = billows(at * 2.3 + swirl * 0.5 + vec2(12.4, 5.2), 6)
      cloud = billows(at.rotate(direction(at.length() * 0.7)) * 3.4 + swirl * 1.1 + 50, 6)
      towns = smoothstep(0.55, 0.9, noise(at * 75)) * smoothstep(0.45, 0.8, billows(at * 9, 2))
      rgba(height, billows(at * 3 + 80, 3), cloud, towns)
    })
  })
}

// Stretches the map toward the rim, where the ground curves away from the viewer.
fn on_globe(at: Vec2) -> Vec2 { at.normalize_or_zero() * min(at.length(), 1).asin() }

// The result is premultiplied, so that the air adds light to what's behind it. `spin` is how far
// the ground has turned, and `drift` is the same for the clouds.
pub fn color_at(at: Vec2, map: Texture, view: View, spin: F32, drift: F32) -> Rgba {
  ground = map.sample(at.rotate(direction(-spin)) * 0.497 + 0.5)
  cloud = smoothstep(0.53, 0.74, map.sample(at.rotate(direction(-drift)) * 0.497 + 0.5).b)
  solid = view.cover(at.length() - 1)
  (surface(at, ground, cloud) * solid + air(at)).with_alpha(solid)
}

fn surface(at: Vec2, ground: Rgba, cloud: F32) -> Rgb {
  land = smoothstep(0.56, 0.568, ground.r)
  sea = rgb(0.006, 0.04, 0.16).mix(rgb(0.02, 0.24, 0.34), smoothstep(0.5, 0.58, ground.r))
  soil = rgb(0.05, 0.17, 0.05).mix(rgb(0.45, 0.31, 0.13), smoothstep(0.42, 0.66, ground.g))
  ice = smoothstep(0.16, 0.04, at.length() + (ground.b - 0.5) * 0.6) * 0.7
  color = sea.mix(soil, land).mix(rgb(0.62, 0.72, 0.82), ice).mix(shading.gray(0.9), cloud * 0.85)
  night = smoothstep(0.02, 0.25, at.x)
  lamps = rgb(1.1, 0.55, 0.18) * (ground.a * land * night * (1 - ice) * (1 - cloud * 0.8))
  color * daylight(-at.x) + lamps + twilight(at.x * 1.5) * 0.05
}

// The light on the ground when the sun is this high, from -1.0 at midnight to 1.0 at noon.
fn daylight(sun: F32) -> Rgb {
  sunlight = rgb(1.5, 0.45, 0.2).mix(rgb(1.5, 1.42, 1.3), smoothstep(0, 0.45, sun))
  sunlight * (smoothstep(-0.14, 0.3, sun) * sqrt(saturate(sun + 0.25))) + rgb(0.022, 0.034, 0.075)
}

fn twilight(x: F32) -> Rgb { rgb(1, 0.26, 0.1) * exp(-x * x * 45) }

// The air is blue by day and red at twilight, and is thickest at the rim.
fn air(at: Vec2) -> Rgb {
  height = at.length() - 1
  thickness = if height > 0 { exp(-height * 24) } else { exp(height * 11) * 0.7 }
  blue = rgb(0.13, 0.4, 1) * (smoothstep(0.2, -0.6, at.x) + 0.05)
  dusk = smoothstep(0.3, -0.3, at.y)
  (blue + twilight(at.x * 0.6) * (0.35 + dusk * 1.1))
    * (thickness * smoothstep(glow_radius - 1, 0.1, height))
}
