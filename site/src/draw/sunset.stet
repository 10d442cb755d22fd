// The sunsets that the cameras photograph. Each is a formula, which gives a color for any place in
// a picture that's 1.0 high.
import shading {
  Rgb, Vec2, abs, exp, fract, mix, noise, rgb, saturate, sin, smoothstep, srgb, vec2,
}
import ../album { Cell }
import ./clouds { billows }

pub const width = F32(album.columns) / F32(album.rows)

// The water meets the sky this far down the picture.
const waterline: F32 = 0.66

// The colors of the sky, from the top down to the horizon, and of the clouds that catch the light.
data Palette { zenith: Rgb, high: Rgb, low: Rgb, glow: Rgb, cloud: Rgb }

fn palette(zenith: u32, high: u32, low: u32, glow: u32, cloud: u32) -> Palette {
  Palette {
    zenith: srgb(zenith),
    high: srgb(high),
    low: srgb(low),
    glow: srgb(glow),
    cloud: srgb(cloud),
  }
}

const palettes = [
  palette(0x1b2a72, 0x9440a0, 0xff5f4a, 0xffc04a, 0xff7a6b),
  palette(0x04306b, 0x1673b8, 0xff7a3d, 0xffd24f, 0xff7a3a),
  palette(0x251259, 0x6a2fb8, 0xf5428c, 0xff9a52, 0xff5fa8),
  palette(0x10307f, 0x5560d8, 0xff6f9a, 0xffc98a, 0xff8fa8),
  palette(0x2a1040, 0xa8204a, 0xff5a1f, 0xffb62e, 0xff5a36),
]

// `seed` moves the noise, so that each sunset has its own clouds and hills.
pub data Sunset { colors: Palette, sun: Vec2, seed: F32 }

pub fn Sunset.new(number: Int) -> Sunset {
  sun = vec2(
    width / 2 + sin(F32(number) * 2.4) * 0.7,
    waterline - 0.07 - shading.random(number) * 0.07,
  )
  Sunset { colors: palettes[number % palettes.size], sun, seed: F32(number % 97) * 17.3 + 4 }
}

pub fn Sunset.color_at(self, at: Vec2) -> Rgb {
  far = if at.y < waterline { @above_water(at) } else { @water(at) }
  light = far.mix(@colors.zenith * 0.07, @shore(at))
  light.map(amount => 1 - exp(amount * -1.5))
}

// The color that stands for a tile while it's in the sky: that of its part of the sunset, made
// bright enough to see. A tile of water has the color of the sky that it reflects.
pub fn tile_color(cell: Cell) -> Rgb {
  at = vec2(F32(cell.column) + 0.5, F32(cell.row) + 0.5) / F32(album.rows)
  color = Sunset(cell.sunset).clear_sky(if at.y < waterline { at } else { reflected(at) })
  color / max(color.r, max(color.g, color.b))
}

// ## The sky

fn Sunset.clear_sky(self, at: Vec2) -> Rgb {
  from_sun = abs(at.x - @sun.x)
  height = (waterline - at.y) / waterline + from_sun * 0.085
  @colors.glow
      .mix(@colors.low, smoothstep(0.04, 0.38, height))
      .mix(@colors.high, smoothstep(0.3, 0.72, height))
      .mix(@colors.zenith, smoothstep(0.62, 1.1, height))
    * (0.45 + 0.55 * exp(-from_sun * 0.5))
}

fn Sunset.sky(self, at: Vec2) -> Rgb {
  distance = (at - @sun).length()
  halo = @colors.glow * (exp(-distance * 4.5) * 1.2)
    + rgb(5, 4, 2.6) * smoothstep(0.062, 0.056, distance)
  clear = @clear_sky(at)

  // A cloud is lit where it thins out toward the sun, which is below it.
  density = @cloud_density(at)
  lit = saturate((density - @cloud_density(at + vec2(0, 0.016))) * 7 + 0.3)
  shade = clear.mix(@colors.zenith, 0.6) * 0.6
  bright =
    @colors.cloud.mix(@colors.glow, exp(-distance * 1.3)) * (0.35 + 1.5 * exp(-distance * 0.6))
  (clear + halo).mix(shade.mix(bright, lit) + halo * 0.3, smoothstep(0.5, 0.66, density) * 0.9)
}

// Clouds are a flat layer, so they crowd together toward the horizon.
fn Sunset.cloud_density(self, at: Vec2) -> F32 {
  distance = 1 / (waterline + 0.3 - at.y)
  overhead = vec2((at.x - @sun.x) * (0.7 + distance * 0.45), distance * 4.2)
  billows(overhead + @seed, 6) - 0.2 * smoothstep(waterline - 0.25, waterline, at.y)
}

// ## The land and the water

// Three ranges of hills, which part to let the sun through. The farther ones are hazier.
fn Sunset.above_water(self, at: Vec2) -> Rgb {
  var color = @sky(at)
  haze = @clear_sky(vec2(at.x, waterline - 0.2))
  for range in 0..3 {
    nearness = F32(range) / 2
    valley = smoothstep(0.05 + nearness * 0.5, 1.5 + nearness, abs(at.x - @sun.x))
    peaks = billows(vec2(at.x * (1.5 + nearness * 0.5), @seed + nearness * 23), 5)
    top = waterline - (peaks - 0.2) * (valley * (0.62 - nearness * 0.34) + 0.05 - nearness * 0.07)
    mist = smoothstep(top, waterline + 0.1, at.y) * 0.22
    rock = (@colors.zenith * 0.25).mix(haze.mix(@colors.high, 0.6), 0.36 - nearness * 0.33 + mist)
    color = color.mix(rock, smoothstep(-0.002, 0.002, at.y - top))
  }

  color
}

fn reflected(at: Vec2) -> Vec2 { vec2(at.x, waterline - (at.y - waterline) * 1.35) }

fn Sunset.water(self, at: Vec2) -> Rgb {
  nearness = (at.y - waterline) / (1 - waterline)
  ripple = billows(vec2(at.x * 9, 26) / (nearness + 0.45) + @seed, 3) - 0.5
  mirrored = @above_water(reflected(at) + vec2(ripple * 0.1, ripple * -0.13) * (nearness + 0.06))
  path = exp(-((at.x - @sun.x) / (0.05 + nearness * 0.16)).powi(2))
  glitter = @colors.glow * (path * smoothstep(0.02, 0.22, ripple) * 2.2)
  mirrored * (0.62 - nearness * 0.25) + glitter
}

// How much of this place is hidden by the near shore and its pines, at the two ends.
fn Sunset.shore(self, at: Vec2) -> F32 {
  var hidden = smoothstep(-0.002, 0.002, at.y - @bank(at.x))
  for spacing in [F32(0.11), 0.173] {
    trunk = (shading.floor(at.x / spacing) + 0.5) * spacing
    tall = (1.02 - @bank(trunk)) * mix(0.3, 2.4, noise(vec2(trunk * 31, @seed)))
    below_tip = at.y - @bank(trunk) + tall
    boughs = min(below_tip * 0.17, spacing * 0.48) * (0.5 + 0.5 * fract(below_tip * 34))
    if tall > 0.03 {
      hidden = max(hidden, smoothstep(0.002, -0.002, abs(at.x - trunk) - boughs))
    }
  }

  hidden
}

fn Sunset.bank(self, x: F32) -> F32 {
  1.06 - smoothstep(1.5, 3, abs(x - width / 2)) * (0.12 + 0.2 * noise(vec2(x * 2.3, @seed)))
}
