// The world that's on the page.
import ./constellations { Constellation }
import ./orbits { moments_per_beat }
import ./world { World, beat_seconds }

// A world has run for this long before it's seen, so that the first picture is a busy one.
const head_start_beats = 40

pub var world = started(:loom)

pub fn started(constellation: Constellation) -> World {
  var fresh = World(constellation.sky())
  fresh.pass(head_start_beats * moments_per_beat)
  fresh
}

pub fn pass(seconds: F64) {
  @world.pass((seconds / beat_seconds * F64(moments_per_beat)).round().to_int_clamped())
}
