// What's behind everything: the stars, the sun's glare, the planet's shadow and the fan of dusk.
import shading { Rgb, Vec2, abs, exp, floor, noise, rgb, sin, smoothstep, vec2 }
import ../cameras
import ../orbits
import ./geometry { View }

const dusk_reach = F32(orbits.radians(cameras.dusk_reach))

pub fn color_at(at: Vec2, view: View, seconds: F32) -> Rgb {
  // The sun is far off to the left, so the shadow runs straight to the right.
  shadow = smoothstep(1.02, 0.9 - at.x * 0.08, abs(at.y)) * smoothstep(-0.2, 0.4, at.x)
  sunlit = rgb(0.002, 0.0035, 0.011) * (1 - shadow * 0.75) * exp(-max(at.x, 0) * 0.2)
  rgb(0.0008, 0.0012, 0.004)
    + sunlit
    + glare(at)
    + nebula(at)
    + stars(at, view, seconds)
    + dusk_fan(at)
}

fn glare(at: Vec2) -> Rgb {
  distance = (at - vec2(-8, 0)).length()
  rgb(0.3, 0.07, 0.12) * exp(-distance * 0.9) + rgb(0.012, 0.012, 0.06) * exp(-distance * 0.4)
}

fn nebula(at: Vec2) -> Rgb {
  band = exp(-(at.y + at.x * 0.45 - 1.3).powi(2) * 0.45)
  dust = noise(at * 0.9 + 4) * 0.65 + noise(at.rotate(vec2(2.2, 1.5))) * 0.35
  rgb(0.005, 0.006, 0.02) * (band * dust * dust)
}

// Each square of a grid has one star somewhere in it, and most are too faint to see.
fn stars(at: Vec2, view: View, seconds: F32) -> Rgb {
  square = (at * 8).map(floor)
  seed = (square.x * 3 + square.y * 1931).to_int_clamped(-999_999, 999_999)
  star = (square + vec2(shading.random(seed), shading.random(seed + 1)) * 0.7 + 0.15) / 8
  size = shading.random(seed + 2)
  twinkle = 0.8 + 0.2 * sin(seconds * 1.7 + size * 400)
  spread = max(view.pixel * 0.75, 0.005)
  tint = rgb(0.6, 0.75, 1).mix(rgb(1, 0.8, 0.6), shading.fract(size * 91))

  // The stars are fainter at the sides, where there are words over them.
  clear = 0.12 + 0.6 * smoothstep(4.2, 2.6, abs(at.x))
  tint * (size.powi(20) * twinkle * clear * exp(-(at - star).length_squared() / (spread * spread)))
}

// The part of the sky from which a camera can see the sunset.
fn dusk_fan(at: Vec2) -> Rgb {
  from_top = at.x.atan2(-at.y)
  height = at.length() - 1
  inside = smoothstep(dusk_reach + 0.008, dusk_reach - 0.008, abs(from_top))
  rays =
    0.75 + 0.25 * noise(vec2(from_top * 22, 3)) + 0.5 * smoothstep(0.55, dusk_reach, abs(from_top))
  tint =
    rgb(1, 0.3, 0.06).mix(rgb(0.55, 0.12, 0.36), smoothstep(-0.3, 1.2, height + from_top * 0.7))
  tint * (inside * rays * 0.1 * exp(-height * 1.5) * smoothstep(1.7, 1.2, height))
}
