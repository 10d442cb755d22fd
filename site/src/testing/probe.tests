// Looking at the page's pictures, and pointing at them.
import test_tabs { BrowserTab, TestColor, css, open_blank_tab, wait }
import vectors { Vec2, vec2 }
import ../album
import ../constellations { Constellation }
import ../fleet { Node }
import ../orbits { Instant, Orbit }
import ../world { World }
import ./worlds { fresh }

// The page, and a twin of its world that says what the page should be showing.
pub data Probe { tab: BrowserTab, twin: World, sky_size: Vec2<F64>, frame_moments: Size = 250 }

// There are ten frames a second, and so four in a beat. Only the frames that are looked at are
// drawn, since the GPU is a slow one.
pub fn Probe.new(width: Int = 1200, height: Int = 700) -> Probe {
  tab = open_blank_tab()
  tab.add_gpu()
  tab.resize(width, height)
  tab.set_frame_rate(10)
  tab.visit("/")
  tab.set_gpu_drawing(false)
  box = tab.bounding_box(css("#sky"))
  Probe { tab, twin: fresh(:loom), sky_size: vec2(box.width, box.height) }
}

// Pauses, and then starts again from this constellation.
pub fn Probe.paused(constellation: Constellation) -> Probe {
  probe = Probe()
  for button in ["Pause", constellation.label] { probe.tab.click(button) }
  Probe { ..probe, twin: fresh(constellation) }
}

pub fn Probe.play(edit self, frames: Size) {
  wait(100ms * (frames - 1))
  @draw()
  @twin.pass(frames * @frame_moments)
}

// The same without drawing, for a test that only reads words.
pub fn Probe.skip(edit self, frames: Size) {
  wait(100ms * frames)
  @twin.pass(frames * @frame_moments)
}

pub fn Probe.speed_up(edit self) {
  @tab.click("Fast")
  @frame_moments = 750
}

// Draws one frame, and leaves the twin as it is.
pub fn Probe.draw(self) {
  @tab.set_gpu_drawing(true)
  wait(100ms)
  @tab.set_gpu_drawing(false)
}

// A place that's this many planet radii from the center, and this many degrees clockwise from the
// right.
pub fn polar(radius: F64, degrees: F64) -> Vec2<F64> {
  vec2(degrees.to_radians().cos(), degrees.to_radians().sin()) * radius
}

// Where a node should be. A station's dish stands a little above the ground.
pub fn Probe.place(self, node: Node) -> Vec2<F64> {
  orbit = @twin.network.sky.orbit(node) else panic("there's no such node")
  place_at(orbit, @twin.moment())
}

pub fn place_at(orbit: Orbit, moment: Instant) -> Vec2<F64> {
  polar(max(F64(orbit.radius) / 6000.0, 1.075), F64(orbit.angle_at(moment)) / 1e6)
}

pub fn Probe.pixel(self, at: Vec2<F64>) -> Vec2<F64> {
  @sky_size / 2.0 + at * (min(@sky_size.x, @sky_size.y) / 5.36)
}

pub fn Probe.color(self, at: Vec2<F64>) -> TestColor {
  pixel = @pixel(at)
  @tab.color_at(css("#sky"), pixel.x, pixel.y)
}

// The sum of the red, green and blue there, from 0 to 765.
pub fn Probe.brightness(self, at: Vec2<F64>) -> Int {
  color = @color(at)
  color.r + color.g + color.b
}

// The brightness of the brightest pixel near there, which finds a line that's a pixel wide.
pub fn Probe.brightest(self, at: Vec2<F64>) -> Int {
  nudges = [
    vec2(0.0, 0.0), vec2(0.006, 0.0), vec2(-0.006, 0.0), vec2(0.0, 0.006), vec2(0.0, -0.006),
  ]
  nudges.map(nudge => @brightness(at + nudge)).max() else 0
}

// The color of a place in the panorama, which is given in tiles from its top left corner.
pub fn Probe.ground_color(self, column: F64, row: F64) -> TestColor {
  side = @tab.bounding_box(css("#panorama")).width / 48.0
  @tab.color_at(css("#panorama"), column * side, row * side)
}

pub fn Probe.point(self, at: Vec2<F64>) { @tab.point_at(css("#sky"), @pixel(at).x, @pixel(at).y) }

pub fn Probe.tap(self, at: Vec2<F64>) {
  @point(at)
  @tab.pointer_down()
  @tab.pointer_up()
}

// Taps a tile's place in the panorama.
pub fn Probe.tap_tile(self, tile: Size) {
  (cell, side) = (album.cell_of(tile), @tab.bounding_box(css("#panorama")).width / 48.0)
  @tab.point_at(css("#panorama"), (F64(cell.column) + 0.5) * side, (F64(cell.row) + 0.5) * side)
  @tab.pointer_down()
  @tab.pointer_up()
}

// Presses at one place and drags to another, without letting go.
pub fn Probe.drag(self, from: Vec2<F64>, to: Vec2<F64>) {
  @point(from)
  @tab.pointer_down()
  @point(to)
}

// Whether there's something there in a station's green, or in a relay's pale blue.
pub fn Probe.has_station(self, at: Vec2<F64>) -> Bool {
  color = @color(at)
  color.g > 180 and color.g > color.r + 30
}

pub fn Probe.has_relay(self, at: Vec2<F64>) -> Bool {
  color = @color(at)
  color.b > 170 and color.b >= color.r > 150
}
