// The pointer in the sky. A tap selects or adds something, and a drag moves it.
import shading { Vec2, vec2 }
import extra/gestures
import widgets/toasts
import ./builder { Placing }
import ./draw/geometry { View }
import ./draw/highlights { Ghost }
import ./fleet { Node, Role }
import ./orbits { Angle }
import ./selection
import ./session
import ./targets { Target, angle_at, radius_at }

// The kind of satellite that a tap in the sky launches.
pub var launching = Role.relay

// A press may still be a tap. Once it moves, it's a drag if it began on a node or a ring. Otherwise
// it has strayed, and does nothing.
type Gesture = hovering | pressing(Target) | dragging(Target) | straying(Target)

var pointers = gestures.Pointers.new()
var place: Vec2? = none
var gesture = Gesture.hovering

// What was pressed, or else what the pointer is over.
live target = match @gesture {
  :pressing(pressed) | :dragging(pressed) | :straying(pressed) => pressed
  :hovering => @place.map(at => targets.target_at(session.world, at)) else Target.nothing
}

// A drag lasts until the pointer is lifted. The world is held for less than that: from the drag's
// first frame, and only while what's dragged is still in the sky.
live is_dragging = @gesture is :dragging(_)

pub live cursor: Literal = match @target {
  :node(_) | :ring(_) => if @is_dragging { "grabbing" } else { "grab" }
  :ground | :space => "copy"
  :nothing => "default"
}

// A finger that could drag nothing is left to scroll the page.
pub fn lets_page_scroll() -> Bool { @gesture is :hovering or not @target.can_be_dragged() }

// An undo could bring what was retired back under the pointer, so it waits for the whole drag.
pub live can_undo = not session.changes.is_empty() and not @is_dragging

// Whether there's a change to take back, or one that's being made.
pub fn has_work_to_lose() -> Bool { not session.changes.is_empty() or @is_dragging }

pub fn undo() {
  if @can_undo { session.undo() }
}

pub fn choose(role: Role) { @launching = role }

fn follow(event: PointerEvent) {
  view = View(F32(event.width), F32(event.height))
  @place = view.camera.top_left + vec2(F32(event.x), F32(event.y)) * view.pixel
}

pub fn press(event: PointerEvent) {
  if event.button != 0 or @pointers.count() > 0 { return }
  @pointers.press(event)
  follow(event)
  @gesture = :pressing(@target)
  if @target is :node(node) { selection.select(node) }
}

// A second finger is ignored while the first is down.
pub fn move(event: PointerEvent) {
  has_moved = @pointers.move(event) is not none
  if has_moved or @gesture is :hovering { follow(event) }
  if has_moved and @gesture is :pressing(pressed) {
    @gesture = if pressed.can_be_dragged() { :dragging(pressed) } else { :straying(pressed) }
  }
}

pub fn lift(event: PointerEvent) {
  if @pointers.lift(event) { tap() }
  if @pointers.count() > 0 { return }
  carry(:for_good)
  let_go()
  if event.touch { leave() }
}

pub fn cancel(event: PointerEvent) {
  @pointers.cancel(event)
  if @pointers.count() == 0 {
    let_go()
    leave()
  }
}

pub fn leave() {
  if @gesture is :hovering { @place = none }
}

// Ends any drag, and ignores the pointers that are down until they're pressed again.
pub fn forget() {
  @pointers = gestures.Pointers.new()
  let_go()
}

fn let_go() {
  @gesture = :hovering
  session.let_go()
}

// This is called on each frame, or a satellite would fly out from under the pointer.
pub fn keep_up() { carry(:in_passing) }

// Brings whatever is being dragged to the pointer.
fn carry(placing: Placing) {
  if not @is_dragging { return }
  at = @place else return

  // What's dragged may have been retired meanwhile, and mustn't be brought back.
  nodes = @target.nodes_in(session.world.network.sky)
  if nodes.is_empty() { return session.let_go() }
  session.hold(nodes)
  (radius, angle) = (radius_at(at), angle_at(at))
  if @target is :node(node) {
    session.change((edit it) => builder.put(edit it, node, radius, angle, placing: placing))
  } else {
    session.change((edit it) => builder.resize(edit it, nodes, radius))
  }
}

fn role_to_add(target: Target) -> Role? {
  match target {
    :ground => Role.station
    :ring(_) | :space => @launching
    :node(_) | :nothing => none
  }
}

fn tap() {
  at = @place else return
  if @target is :nothing { selection.select(none) }
  role = role_to_add(@target) else return
  add(role, radius_at(at), angle_at(at))
}

pub fn add(role: Role, radius: Int, angle: Angle) {
  var added: Node? = none
  session.change((edit it) => added = builder.add(edit it, role, radius, angle))
  if added is not none {
    selection.select(added)
  } else {
    toasts.show("Every {role.name} is in use. Retire one to add another.")
  }
}

// What a tap would add.
pub fn ghost() -> Ghost? {
  if @gesture is :dragging(_) | :straying(_) { return none }
  at = try @place
  role = try role_to_add(@target)
  node = try session.world.network.sky.spare(role)
  Ghost { role, orbit: builder.orbit_for(session.world, node, radius_at(at), angle_at(at)) }
}

// The ring that a drag would resize, or is resizing, by one of its satellites.
pub fn lit_ring() -> Node? {
  match @target {
    :ring(ring) => ring.nodes.first()
    else => none
  }
}
