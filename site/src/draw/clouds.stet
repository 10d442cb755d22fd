// Noise for coasts, clouds and hills.
import shading { Vec2, noise, vec2 }

// Noise from 0.0 to 1.0, with finer bumps on its bumps. Each layer is turned, which hides the grid.
pub fn billows(at: Vec2, layers: Int) -> F32 {
  var sum: F32 = 0, total: F32 = 0, weight: F32 = 1, place = at
  for _ in 0..layers {
    sum += noise(place) * weight
    total += weight
    weight *= 0.52
    place = place.rotate(vec2(1.7, 1.1)) + 7.3
  }

  sum / total
}
