import test_tabs
import vectors
import ../probe { Probe, polar }

with test_tabs

// The sky that has the least else in it, paused.
fn bare_sky() -> Probe {
  probe = Probe()
  for button in ["Pause", "Bare"] { probe.tab.click(button) }
  probe
}

// Which of these points get brighter when something is added at `place`, and selected.
fn lit_from(probe: Probe, place: vectors.Vec2<F64>, points: [vectors.Vec2<F64>]) -> List<Bool> {
  probe.tap(place)
  probe.draw()
  selected = points.map(at => probe.brightness(at))
  probe.tap(polar(3.0, 0.0))
  probe.draw()
  List.filled_by(points.size, k => selected[k] > probe.brightness(points[k]) + 1)
}

test "the lit sky stops 6 degrees short of plain sight, for a station and for a relay" {
  set_time_limit(2m)
  probe = bare_sky()
  orbit = 7700.0 / 6000.0
  for (height, lit, dark) in [(0.6, 30.0, 36.0), (orbit, 68.0, 75.0)] {
    points = [lit, -lit, dark, -dark].map(degrees => polar(orbit, 120.0 + degrees))
    expect lit_from(probe, polar(height, 120.0), points) == [true, true, false, false]
  }
}
