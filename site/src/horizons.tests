test "at every height, the horizon is just short of where a tangent touches the ground" {
  for radius in planet_radius..=orbits.highest_orbit {
    real = (6000.0 / F64(radius)).acos().to_degrees()
    expect 0.0 <= real - F64(from_radius(radius)) / 1e6 < 0.002
  }
}

test "the cosine is never more than the real one, and never far below it" {
  for angle in 0..=widest by 9973 {
    expect 0.0 <= orbits.radians(angle).cos() - F64(cosine(angle)) / 1e9 < 4e-7
  }
}

test "the ground sees no farther than its own spot" { expect from_radius(planet_radius) == 0 }
