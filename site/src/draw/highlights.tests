import random
import test_tabs
import vectors
import ../testing/probe { Probe, polar }

with test_tabs

// Which of these points get brighter when something is added at `place`, and selected.
fn lit_from(probe: Probe, place: vectors.Vec2<F64>, points: [vectors.Vec2<F64>]) -> List<Bool> {
  probe.tap(place)
  probe.draw()
  selected = points.map(at => probe.brightness(at))
  probe.tap(polar(3.0, 0.0))
  probe.draw()
  List.filled_by(points.size, k => selected[k] > probe.brightness(points[k]))
}

test "the lit sky stops 6 degrees short of plain sight, for a station and for a relay" {
  set_time_limit(5m)
  probe = Probe.paused(:bare)
  orbit = 7700.0 / 6000.0
  for (height, lit, dark) in [(0.6, 30.0, 36.0), (orbit, 68.0, 75.0)] {
    points = [lit, -lit, dark, -dark].map(degrees => polar(orbit, 120.0 + degrees))
    expect lit_from(probe, polar(height, 120.0), points) == [true, true, false, false]
  }
}

// The least that a link between two places has to spare, by README.md's rule. It's in degrees of
// sight or in hundreds of kilometers of range, and is negative if there'd be no link.
fn margin(height: F64, other_height: F64, degrees_apart: F64) -> F64 {
  if other_height < 1.0 { return (other_height - 1.0) * 60.0 }
  sight = ((1.0 / height).acos() + (1.0 / other_height).acos()).to_degrees() - degrees_apart.abs()
  distance = (polar(height, 0.0) - polar(other_height, degrees_apart)).length() * 6000.0
  min(sight - 6.0, (10_500.0 - distance) / 100.0)
}

test "whatever is selected, a point is lit just when a satellite there would have a link to it" {
  set_time_limit(5m)
  probe = Probe.paused(:bare)
  var dice = random.new(1)
  for height in [1.0, 1.2, 1.45, 1.9, 2.45] {
    // This is away from dusk, and from what's already in the sky.
    degrees = 115.0 + dice.float() * 40.0
    var points = List<vectors.Vec2<F64>>(), expected = List<Bool>()
    while points.size < 80 {
      (radius, apart) = (0.5 + dice.float() * 2.1, dice.float() * 360.0 - 180.0)
      (spare, at) = (margin(height, radius, apart), polar(radius, degrees + apart))

      // A pixel on the edge is partly lit, and the selection has a ring round it.
      if spare.abs() < 0.8 or (at - polar(height, degrees)).length() < 0.4 { continue }
      if points.size >= 20 and spare.abs() > 3.0 { continue }
      points.push(at)
      expected.push(spare > 0.0)
    }

    expect lit_from(probe, polar(height, degrees), points) == expected
    for button in ["Bare", "Start again"] { probe.tab.click(button) }
  }
}
