// The field that's being played, the tool that's chosen, and whether it's paused.
import shading { Vec2, vec2 }
import extra/gestures
import ../game { Game }
import ../life/land
import ../order { Order }
import ./arrows
import ./camera { Camera }
import ./notices
import ./pinch { Pinch }
import ./steering
import ./tool { Tool }

// The two fingers of a pinch come down within this time of each other.
const pinch_spread = 200ms

pub var game = Game(u32.wrap(Clock.now().ms()))
pub var tool = Tool.fox
pub var is_paused = Window.matches_media("(prefers-reduced-motion: reduce)")

// How the viewer had set the page up, which a raid gives back along with their field.
data Setup { tool: Tool, is_paused: Bool, camera: Camera }

var own_setup: Setup? = none

var pointers = gestures.Pointers.new()
var fingers = Pinch()

// `ground` is the place that was under the pointer as it went down. Once it's dragging the fox,
// `dragged_to` is where it is in the window's pixels.
data Press { ground: Vec2, dragged_to: Vec2? = none, has_met_pause: Bool = false }

// A lone pointer that's down on the field, and went down with the present tool.
var held: Press? = none

pub fn step() {
  if @held is some(held) and @tool == :fox and not take_up_leash.running {
    lead_fox(held.place(steering.camera))
  }

  arrows.lead_fox()
  @game.step()
  if @game.is_over() {
    @held = none
    arrows.drop_aim()
  }
}

pub fn choose(chosen: Tool) {
  if chosen != @tool { (@tool, @held) = (chosen, none) }
}

// A press that's already down can't end the pause, but it goes on leading if something else does.
pub fn toggle_pause() {
  @is_paused = not @is_paused
  if @is_paused and edit @held is some(held) { held.has_met_pause = true }
}

pub fn end_pause() { @is_paused = false }

// ## Raids

pub fn start_raid() {
  if @game.raid is not none and not @game.is_over() { return }
  if @game.raid is none {
    @own_setup = Setup { tool: @tool, is_paused: @is_paused, camera: steering.camera }
  }

  @game.start_raid()
  set_up(Setup { tool: :fox, is_paused: false, camera: steering.camera.reopened(land.den) })
}

pub fn leave_raid() {
  setup = @own_setup.take() else return
  @game.leave_raid()
  set_up(setup)
}

// A finger or a key that's still down was meant for the other field.
fn set_up(setup: Setup) {
  (@tool, @is_paused) = (setup.tool, setup.is_paused)
  (@pointers, @fingers) = (gestures.Pointers.new(), Pinch())
  @held = none
  arrows.release()
  arrows.drop_aim()
  steering.switch_to(setup.camera)
}

// ## The pointer

fn position_of(event: PointerEvent) -> Vec2 { vec2(F32(event.x), F32(event.y)) }

// The view may slide under a press, which mustn't change its place unless it's being dragged.
fn Press.place(self, camera: Camera) -> Vec2 {
  if @dragged_to is some(pointer) { camera.ground_at(pointer) } else { @ground }
}

fn is_leading() -> Bool { @held is not none and @tool == :fox }

pub fn press(event: PointerEvent) {
  @pointers.press(event)
  @fingers.press(event.id, position_of(event), steering.camera.zoom)
  arrows.drop_aim()

  // A second finger means a pinch, so if the first has set the fox going, that wasn't meant.
  if is_leading() and not take_up_leash.running { give(:lead_fox(@game.world().hunt.fox.at)) }
  @held = if @pointers.count() == 1 and event.button == 0 and not @game.is_over() {
    Press { ground: steering.camera.ground_at(position_of(event)) }
  } else {
    none
  }

  if is_leading() { take_up_leash(event.touch) }
}

// A finger may be the first of a pinch, so it leads only once a second has had time to come.
action take_up_leash(is_finger: Bool) {
  restart if running

  if is_finger { await sleep(pinch_spread) }
  if @held is some(held) and @tool == :fox and not held.has_met_pause { @is_paused = false }
}

pub fn move(event: PointerEvent) {
  @fingers.move(event.id, position_of(event))
  motion = @pointers.move(event) else return
  if @tool == :fox and edit @held is some(held) {
    held.dragged_to = position_of(event)
  } else if motion.pointer_count > 1 {
    move_camera(gestures.Motion { ..motion, scale: F64(@fingers.zoom() / steering.camera.zoom) })
  } else {
    move_camera(motion)
  }
}

pub fn turn_wheel(event: PointerEvent) { move_camera(gestures.wheel(event, always_zooms: true)) }

fn move_camera(motion: gestures.Motion) {
  steering.drag(motion)
  arrows.drop_aim()
}

pub fn lift(event: PointerEvent) {
  is_tap = @pointers.lift(event) and event.button == 0
  @fingers.lift(event.id, steering.camera.zoom)
  if @pointers.count() > 0 { return }
  lifted = @held.take() else return
  if (is_tap or @tool == :fox) and not lifted.has_met_pause {
    use_tool(lifted.place(steering.camera))
  }
}

pub fn cancel(event: PointerEvent) {
  @held = none
  @pointers.cancel(event)
  @fingers.lift(event.id, steering.camera.zoom)
}

pub fn lead_fox(to: Vec2) { give(:lead_fox(to)) }

// In a raid a refused tap costs nothing, so it doesn't start the clock again.
pub fn use_tool(at: Vec2) {
  is_obeyed = give(@tool.order_at(@game.world(), at))
  if is_obeyed or @game.raid is none { @is_paused = false }
}

// Returns false if the order is refused, and tells the viewer why.
fn give(order: Order) -> ignorable Bool {
  @game.obey(order) catch refusal {
    notices.show(refusal)
    return false
  }

  true
}
