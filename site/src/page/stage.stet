// The page's state, and the loop that steps the world and draws it. The world is kept on the CPU,
// so it outlasts the loss of the GPU.
import browser
import gpu
import graphics
import page
import shading { Vec2, vec2 }
import extra/gestures
import ../art/scene
import ../game { Game }
import ../life/land
import ../order { Order }
import ../world { step_seconds }
import ./camera { Camera }
import ./commands
import ./notices
import ./pinch { Pinch }
import ./steering
import ./tool { Tool }

// In paces. It's short enough that the aim can land on the smallest bush.
const aim_step: F32 = 1.5

// The two fingers of a pinch come down within this time of each other.
const pinch_spread = 200ms

pub var has_gpu: Bool? = none
pub var game = Game(u32.wrap(Clock.now().ms()))
pub var tool = Tool.fox
pub var is_paused = Window.matches_media("(prefers-reduced-motion: reduce)")

// The help stops a raid, though the viewer's own field goes on behind it.
live is_still = @is_paused or @game.is_over() or (@game.raid is not none and commands.shows_help)

// How the viewer had set the page up, which a raid gives back along with their field.
data Setup { tool: Tool, is_paused: Bool, camera: Camera }

var own_setup: Setup? = none

var pointers = gestures.Pointers.new()
var fingers = Pinch()

// `ground` is the place that was under the pointer as it went down. Once it's dragging the fox,
// `dragged_to` is where it is in the window's pixels.
data Press { ground: Vec2, dragged_to: Vec2? = none, has_met_pause: Bool = false }

// A lone pointer that's down on the field, and went down with the present tool.
var held: Press? = none

// The directions of the arrow keys that are held.
var arrows: List<Vec2> = []

// The place on the field that the keyboard has aimed at, until the pointer or the fox takes over.
var aim: Vec2? = none

// A browser may take its GPU away, as after a long sleep, and then have none for a while.
task find_gpu {
  loop {
    @has_gpu = await gpu.start()
    if @has_gpu == true {
      await gpu.lost()
      @has_gpu = none
    }

    await sleep(2s)
  }
}

pub fn play(canvas: HTMLCanvasElement) {
  var last_frame = await Window.next_frame(), unspent = step_seconds / 4, has_opened = false
  loop {
    now = await Window.next_frame()

    // Steps are all the same length. A hidden tab gets no frames, so the gap is limited.
    seconds = min(F32(now - last_frame) / 1000, 6 * step_seconds)
    last_frame = now
    if @has_gpu != true { continue }

    // A scroll while the canvas was still blank mustn't decide what it opens on.
    if not has_opened {
      steering.reset()
      has_opened = true
    }

    graphics.resize_to_display(canvas, most_pixels: 3_000_000)
    toolbar = page.rect(".toolbar") else continue
    steering.resize(vec2(F32(canvas.client_width), F32(canvas.client_height)), F32(toolbar.height))
    if not @is_still { unspent += seconds }
    while unspent >= step_seconds {
      step()
      unspent -= step_seconds
    }

    steering.steer(@game.world(), @aim, seconds, is_still: @is_still)
    scene.draw(@game.world(), @aim, steering.camera.view(), canvas)
  }
}

fn step() {
  if @held is some(held) and @tool == :fox and not take_up_leash.running {
    give(:lead_fox(held.place(steering.camera)))
  }

  var heading = Vec2.zero()
  for arrow in @arrows { heading += arrow }
  if heading != Vec2.zero() {
    give(:lead_fox(@game.world().hunt.fox.at + heading.normalize_or_zero() * 2.5))
  }

  @game.step()
  if @game.is_over() { (@held, @aim) = (none, none) }
}

pub fn choose(chosen: Tool) {
  if chosen != @tool { (@tool, @held) = (chosen, none) }
}

// A press that's already down can't end the pause, but it goes on leading if something else does.
pub fn toggle_pause() {
  @is_paused = not @is_paused
  if @is_paused and edit @held is some(held) { held.has_met_pause = true }
}

// ## Raids

pub fn start_raid() {
  if @game.raid is not none and not @game.is_over() { return }
  if @game.raid is none {
    @own_setup = Setup { tool: @tool, is_paused: @is_paused, camera: steering.camera }
  }

  @game.start_raid()
  set_up(Setup { tool: :fox, is_paused: false, camera: steering.camera.reopened(land.den) })
}

pub fn leave_raid() {
  setup = @own_setup.take() else return
  @game.leave_raid()
  set_up(setup)
}

// A finger or a key that's still down was meant for the other field.
fn set_up(setup: Setup) {
  (@tool, @is_paused) = (setup.tool, setup.is_paused)
  (@pointers, @fingers) = (gestures.Pointers.new(), Pinch())
  (@held, @arrows, @aim) = (none, [], none)
  steering.switch_to(setup.camera)
}

// ## The pointer

fn position_of(event: PointerEvent) -> Vec2 { vec2(F32(event.x), F32(event.y)) }

// The view may slide under a press, which mustn't change its place unless it's being dragged.
fn Press.place(self, camera: Camera) -> Vec2 {
  if @dragged_to is some(pointer) { camera.ground_at(pointer) } else { @ground }
}

fn is_leading() -> Bool { @held is not none and @tool == :fox }

pub fn press(event: PointerEvent) {
  @pointers.press(event)
  @fingers.press(event.id, position_of(event), steering.camera.zoom)
  @aim = none

  // A second finger means a pinch, so if the first has set the fox going, that wasn't meant.
  if is_leading() and not take_up_leash.running { give(:lead_fox(@game.world().hunt.fox.at)) }
  @held = if @pointers.count() == 1 and event.button == 0 and not @game.is_over() {
    Press { ground: steering.camera.ground_at(position_of(event)) }
  } else {
    none
  }

  if is_leading() { take_up_leash(event.touch) }
}

// A finger may be the first of a pinch, so it leads only once a second has had time to come.
action take_up_leash(is_finger: Bool) {
  restart if running

  if is_finger { await sleep(pinch_spread) }
  if @held is some(held) and @tool == :fox and not held.has_met_pause { @is_paused = false }
}

pub fn move(event: PointerEvent) {
  @fingers.move(event.id, position_of(event))
  motion = @pointers.move(event) else return
  if @tool == :fox and edit @held is some(held) {
    held.dragged_to = position_of(event)
  } else if motion.pointer_count > 1 {
    move_camera(gestures.Motion { ..motion, scale: F64(@fingers.zoom() / steering.camera.zoom) })
  } else {
    move_camera(motion)
  }
}

pub fn turn_wheel(event: PointerEvent) { move_camera(gestures.wheel(event, always_zooms: true)) }

fn move_camera(motion: gestures.Motion) {
  steering.drag(motion)
  @aim = none
}

pub fn lift(event: PointerEvent) {
  is_tap = @pointers.lift(event) and event.button == 0
  @fingers.lift(event.id, steering.camera.zoom)
  if @pointers.count() > 0 { return }
  lifted = @held.take() else return
  if (is_tap or @tool == :fox) and not lifted.has_met_pause {
    use_tool(lifted.place(steering.camera))
  }
}

pub fn cancel(event: PointerEvent) {
  @held = none
  @pointers.cancel(event)
  @fingers.lift(event.id, steering.camera.zoom)
}

// In a raid a refused tap costs nothing, so it doesn't start the clock again.
fn use_tool(at: Vec2) {
  is_obeyed = give(@tool.order_at(@game.world(), at))
  if is_obeyed or @game.raid is none { @is_paused = false }
}

// Returns false if the order is refused, and tells the viewer why.
fn give(order: Order) -> ignorable Bool {
  @game.obey(order) catch refusal {
    notices.show(refusal)
    return false
  }

  true
}

// ## The keyboard

pub fn hold_arrow(event: KeyEvent, is_down: Bool) {
  // These make the browser's own shortcuts, and a Mac reports no key coming up under Command.
  if event.ctrl or event.alt or event.meta { return release_arrows() }
  if @game.is_over() { return }
  arrow = match event.key {
    "ArrowLeft" => vec2(-1, 0)
    "ArrowRight" => vec2(1, 0)
    "ArrowUp" => vec2(0, -1)
    "ArrowDown" => vec2(0, 1)
    else => return
  }

  // Shift may be let go a moment before the arrow that was aiming, which mustn't then lead the fox.
  if event.repeat and not event.shift { return }
  @arrows.retain(held => held != arrow)
  if not is_down { return }
  if event.shift {
    @aim = land.keep_inside(aimed_at() + arrow * aim_step)
  } else {
    @arrows.push(arrow)
    (@aim, @is_paused) = (none, false)
  }
}

pub fn release_arrows() { @arrows = [] }

// A key that's let go in another window is never reported.
task release_arrows_on_blur {
  loop {
    await Window.wait_for(["blur"])
    release_arrows()
  }
}

fn aimed_at() -> Vec2 {
  fox = @game.world().hunt.fox
  @aim else (fox.at + vec2(fox.facing * 4, 0))
}

pub fn use_tool_at_aim() { use_tool(aimed_at()) }
