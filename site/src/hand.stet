// The pointer in the sky. A tap selects or adds something, and a drag moves it.
import shading { Vec2, vec2 }
import extra/gestures
import widgets/toasts
import ./builder
import ./draw/geometry { View }
import ./draw/highlights { Ghost }
import ./fleet { Role }
import ./orbits { Angle }
import ./session
import ./targets { Target, angle_at, radius_at }

// The kind of satellite that a tap in the sky launches.
pub var launching = Role.relay

var pointers = gestures.Pointers.new()
var place: Vec2? = none
var pressed: Target? = none
var is_dragging = false

// What's held, or else what the pointer is over.
pub live target =
  @pressed else (@place.map(at => targets.target_at(session.world, at)) else Target.nothing)

pub live cursor: Literal = match @target {
  :node(_) | :ring(_) => if @is_dragging { "grabbing" } else { "grab" }
  :ground | :space => "copy"
  :nothing => "default"
}

// Whether what's pressed is something that can be dragged.
pub live has_grip = @pressed is some(:node(_) | :ring(_))

// The world is only held from a drag's first frame, and only while what's dragged is in the sky.
// This is true for the whole drag.
live is_carrying = @is_dragging and @has_grip

// An undo could bring what was retired back under the pointer, so it waits for the whole drag.
pub live can_undo = session.can_undo and not @is_carrying

// Whether there's a change to take back, or one that's being made.
pub fn has_work_to_lose() -> Bool { session.can_undo or @is_carrying }

pub fn undo() {
  if @can_undo { session.undo() }
}

pub fn choose(role: Role) { @launching = role }

fn follow(event: PointerEvent) {
  view = View(F32(event.width), F32(event.height))
  @place = view.camera.top_left + vec2(F32(event.x), F32(event.y)) * view.pixel
}

pub fn press(event: PointerEvent) {
  if event.button != 0 or @pointers.count() > 0 { return }
  @pointers.press(event)
  follow(event)
  @pressed = @target
  if @target is :node(node) { session.select(node) }
}

// A second finger is ignored while the first is down.
pub fn move(event: PointerEvent) {
  if @pointers.move(event) is not none {
    @is_dragging = true
    follow(event)
  } else if @pressed is none {
    follow(event)
  }
}

pub fn lift(event: PointerEvent) {
  if @pointers.lift(event) { tap() }
  if @pointers.count() > 0 { return }
  carry(is_held: false)
  let_go()
  if event.touch { leave() }
}

pub fn cancel(event: PointerEvent) {
  @pointers.cancel(event)
  if @pointers.count() == 0 {
    let_go()
    leave()
  }
}

pub fn leave() {
  if @pressed is none { @place = none }
}

// Lets go of whatever is held, and ignores the pointers that are down until they're pressed again.
pub fn forget() {
  @pointers = gestures.Pointers.new()
  let_go()
}

fn let_go() {
  (@pressed, @is_dragging) = (none, false)
  session.set_held([])
}

// Keeps what's held under the pointer. It's called on each frame, or a satellite would fly away.
pub fn carry(is_held: Bool = true) {
  at = @place else return
  if not @is_dragging { return }
  session.set_held(@target.nodes_in(session.world.network.sky))
  match @target {
    :node(node) => session.move(node, radius_at(at), angle_at(at), is_held: is_held)
    :ring(ring) => session.resize(ring, radius_at(at))
    else => {}
  }
}

fn role_to_add(target: Target) -> Role? {
  match target {
    :ground => Role.station
    :ring(_) | :space => @launching
    :node(_) | :nothing => none
  }
}

fn tap() {
  at = @place else return
  if @target is :nothing { session.select(none) }
  role = role_to_add(@target) else return
  add(role, radius_at(at), angle_at(at))
}

pub fn add(role: Role, radius: Int, angle: Angle) {
  if not session.add(role, radius, angle) {
    toasts.show("Every {role.name} is in use. Retire one to add another.")
  }
}

// What a tap would add.
pub fn ghost() -> Ghost? {
  at = try @place
  role = try role_to_add(@target)
  node = try session.world.network.sky.spare(role)
  if @is_dragging { return none }
  Ghost { role, orbit: builder.orbit_for(session.world, node, radius_at(at), angle_at(at)) }
}

// The ring that a drag would resize, or is resizing, by one of its satellites.
pub fn lit_ring() -> fleet.Node? {
  match @target {
    :ring(ring) => ring.nodes.first()
    else => none
  }
}
