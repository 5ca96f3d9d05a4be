// All the rules of a press on the field, from when it goes down until it's let go. It answers each
// event with Effects, and pointer.stet carries those out.
import shading { Vec2 }
import extra/gestures { Motion }
import ./camera { Camera }
import ./gesture { Gesture, position_of }
import ./tool { Tool }

// The two fingers of a pinch come down within this time of each other.
const pinch_spread = 200ms

const main_button = 0

// What a press is doing. An idle one can only move the view, and a tapping one has Tree, Bush or
// Rain. A finger that has the fox waits before it leads, in case it's the first of a pinch. One
// that was down as the viewer paused still leads if they play again, but it can't act, which is to
// end a pause or to use its tool as it's let go.
table Role           | has_fox: Bool | is_leading: Bool | can_act: Bool {
  idle               | false         | false            | false
  tapping            | false         | false            | true
  waiting            | true          | false            | true
  leading            | true          | true             | true
  waiting_past_pause | true          | false            | false
  leading_past_pause | true          | true             | false
}

// What can happen to a press while it's down, apart from what its pointer does.
pub type News = wait_over | paused | tool_changed | raid_ended

table role_after(role: Role, news: News) -> Role {
  :waiting            | :wait_over                   => :leading
  :waiting_past_pause | :wait_over                   => :leading_past_pause
  :tapping            | :paused                      => :idle
  :waiting            | :paused                      => :waiting_past_pause
  :leading            | :paused                      => :leading_past_pause
  _                   | :tool_changed or :raid_ended => :idle
  _                   | _                            => role
}

// After a `wait`, the press has to hear that the wait is over.
pub type Effect =
  | lead_fox(to: Vec2)
  | stop_fox
  | use_tool(at: Vec2)
  | end_pause
  | drag_view(Motion)
  | wait(Duration)

// `ground` is the place that was under the pointer as it went down. Once it's dragging the fox,
// `dragged_to` is where it is in the window's pixels.
pub type Press {
  role: Role = :idle,
  ground: Vec2 = Vec2.zero(),
  dragged_to: Vec2? = none,
  gesture: Gesture = Gesture(),
}

pub fn Press.new() -> Press { Press {} }

// There's no tool once a raid has ended.
pub fn Press.go_down(edit self, event: PointerEvent, tool: Tool?, camera: Camera) -> List<Effect> {
  @gesture.press(event, camera.zoom)

  // A second finger means a pinch, so if the first has set the fox going, that wasn't meant.
  var effects: List<Effect> = if @role.is_leading { [:stop_fox] } else { [] }
  (@ground, @dragged_to) = (camera.ground_at(position_of(event)), none)
  @role = match tool {
    _ if @gesture.pointers_down() != 1 or event.button != main_button => :idle
    none => :idle
    some(:fox) => if event.touch { :waiting } else { :leading }
    some(_) => :tapping
  }

  if @role == :waiting { effects.push(:wait(pinch_spread)) }
  if @role == :leading { effects.push(:end_pause) }
  effects
}

pub fn Press.hear(edit self, news: News) -> List<Effect> {
  before = replace(edit @role, role_after(@role, news))
  if before == :waiting and @role == :leading { [:end_pause] } else { [] }
}

// This is asked before each step of the world.
pub fn Press.step(self, camera: Camera) -> List<Effect> {
  if @role.is_leading { [:lead_fox(@place(camera))] } else { [] }
}

pub fn Press.move(edit self, event: PointerEvent, camera: Camera) -> List<Effect> {
  motion = @gesture.move(event, camera.zoom) else return []
  if not @role.has_fox { return [:drag_view(motion)] }
  @dragged_to = position_of(event)
  []
}

// A drag with the fox counts too, since it may be over before the next step.
pub fn Press.lift(edit self, event: PointerEvent, camera: Camera) -> List<Effect> {
  is_tap = @gesture.lift(event, camera.zoom) and event.button == main_button
  if @gesture.pointers_down() > 0 { return [] }
  role = replace(edit @role, :idle)
  if role.can_act and (is_tap or role.has_fox) { [:use_tool(@place(camera))] } else { [] }
}

pub fn Press.cancel(edit self, event: PointerEvent, camera: Camera) {
  @gesture.cancel(event, camera.zoom)
  @role = :idle
}

// The view may slide under a press, which mustn't change its place unless it's being dragged.
fn Press.place(self, camera: Camera) -> Vec2 {
  if @dragged_to is some(pointer) { camera.ground_at(pointer) } else { @ground }
}
