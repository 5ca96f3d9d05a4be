// The page's state, and the loop that steps the world and draws it. The world is kept on the CPU,
// so it outlasts the loss of the GPU.
import browser
import gpu
import graphics
import page
import shading { Vec2, vec2 }
import extra/gestures
import widgets/toasts
import ../art/scene
import ../life/land
import ../world { Refusal, World, step_seconds }
import ./camera { Camera }
import ./tool { Tool }

const camera_patience: F32 = 10

// In paces. It's short enough that the aim can land on the smallest bush.
const aim_step: F32 = 1.5

// The two fingers of a pinch come down within this time of each other.
const pinch_spread = 200ms

pub var has_gpu: Bool? = none
pub var world = World.opening()
pub var tool = Tool.fox
pub var is_paused = Window.matches_media("(prefers-reduced-motion: reduce)")

pub var camera = Camera()

// The camera stays where the viewer has put it for this many more seconds.
var camera_rest: F32 = 0
var pointers = gestures.Pointers.new()

// Where the pointer is while it's held down to lead the fox, in the window's pixels.
var leash: Vec2? = none

// The directions of the arrow keys that are held.
var arrows: List<Vec2> = []

// The place on the field that the keyboard has aimed at, until the pointer or the fox takes over.
var aim: Vec2? = none

// A browser may take its GPU away, as after a long sleep, and then have none for a while.
task find_gpu {
  loop {
    @has_gpu = await gpu.start()
    if @has_gpu == true {
      await gpu.lost()
      @has_gpu = none
    }

    await sleep(2s)
  }
}

pub fn play(canvas: HTMLCanvasElement) {
  var last_frame = await Window.next_frame(), unspent = step_seconds / 4, has_opened = false
  loop {
    now = await Window.next_frame()

    // Steps are all the same length. A hidden tab gets no frames, so the gap is limited.
    seconds = min(F32(now - last_frame) / 1000, 6 * step_seconds)
    last_frame = now
    if @has_gpu != true { continue }

    // A scroll while the canvas was still blank mustn't decide what it opens on.
    if not has_opened { (@camera, has_opened) = (Camera(), true) }
    graphics.resize_to_display(canvas, most_pixels: 3_000_000)
    toolbar = page.rect(".toolbar") else continue
    @camera.resize(vec2(F32(canvas.client_width), F32(canvas.client_height)), F32(toolbar.height))
    if not @is_paused { unspent += seconds }
    while unspent >= step_seconds {
      step()
      unspent -= step_seconds
    }

    aim_camera(seconds)
    @camera.track_fox(@world.hunt.fox.at)
    scene.draw(@world, @aim, @camera.view(), canvas)
  }
}

fn step() {
  if @leash is some(pointer) and not take_up_leash.running {
    @world.lead_fox(@camera.ground_at(pointer))
  }

  var heading = Vec2.zero()
  for arrow in @arrows { heading += arrow }
  if heading != Vec2.zero() {
    @world.lead_fox(@world.hunt.fox.at + heading.normalize_or_zero() * 2.5)
  }

  @world.step()
}

// A window that can't show the whole field follows the keyboard's aim, or the fox while it's led.
// Otherwise it follows the flock, as far as it can without losing the fox.
fn aim_camera(seconds: F32) {
  @camera_rest = max(@camera_rest - seconds, 0)
  if @aim is some(at) { return @camera.bring_into_view(at) }
  if @is_paused { return }
  (fox, flock) = (@world.hunt.fox.at, @world.flock.pasture.center)
  if @world.hunt.stalker.viewers_destination() is not none {
    @camera.follow_fox(fox, seconds)
    @camera_rest = camera_patience
  } else if @camera_rest == 0 and @camera.zoom == 1 {
    @camera.follow_flock(flock, fox, seconds)
  }
}

pub fn zoom_by(scale: F32) { @camera.zoom_by(scale) }

pub fn choose(chosen: Tool) { (@tool, @leash) = (chosen, none) }

pub fn toggle_pause() { @is_paused = not @is_paused }

// ## The pointer

fn position_of(event: PointerEvent) -> Vec2 { vec2(F32(event.x), F32(event.y)) }

pub fn press(event: PointerEvent) {
  @pointers.press(event)
  @aim = none

  // A second finger means a pinch, so if the first has set the fox going, that wasn't meant.
  if @leash is not none and not take_up_leash.running { @world.lead_fox(@world.hunt.fox.at) }
  is_leading = @tool == :fox and @pointers.count() == 1 and event.button == 0
  @leash = if is_leading { position_of(event) } else { none }
  if is_leading { take_up_leash(event.touch) }
}

// A finger may be the first of a pinch, so it leads only once a second has had time to come.
action take_up_leash(is_finger: Bool) {
  restart if running

  if is_finger { await sleep(pinch_spread) }
  if @leash is not none { @is_paused = false }
}

pub fn move(event: PointerEvent) {
  motion = @pointers.move(event)
  if @leash is not none {
    @leash = position_of(event)
  } else if motion is some(drag) {
    move_camera(drag)
  }
}

pub fn turn_wheel(event: PointerEvent) { move_camera(gestures.wheel(event, always_zooms: true)) }

fn move_camera(motion: gestures.Motion) {
  (pointer, moved) = (vec2(F32(motion.x), F32(motion.y)), vec2(F32(motion.dx), F32(motion.dy)))
  @camera.drag(pointer, moved, F32(motion.scale))
  (@camera_rest, @aim) = (camera_patience, none)
}

pub fn lift(event: PointerEvent) {
  is_tap = @pointers.lift(event) and event.button == 0
  is_flick = @leash is not none and take_up_leash.running
  @leash = none
  if is_tap or is_flick { use_tool(@camera.ground_at(position_of(event))) }
}

pub fn cancel(event: PointerEvent) {
  @leash = none
  @pointers.cancel(event)
}

fn use_tool(at: Vec2) {
  @is_paused = false
  _ = @tool.order_at(@world, at).carry_out(edit @world) catch refusal {
    toasts.show(explain(refusal), kind: :warning, duration: 3s)
  }
}

table explain(refusal: Refusal) -> Str {
  :off_the_field => "That's outside the field."
  :no_room       => "There's no room for it there."
  :too_many      => "The field can't take any more. Tap one to remove it."
  :no_clouds     => "The clouds are spent. Wait for a shower to pass."
  :no_felling    => "No tree can be felled in a raid."
  :no_clearing   => "No bush can be cleared in a raid."
  :no_uses       => "This raid's three uses are spent."
}

// ## The keyboard

pub fn hold_arrow(event: KeyEvent, is_down: Bool) {
  // These make the browser's own shortcuts, and a Mac reports no key coming up under Command.
  if event.ctrl or event.alt or event.meta { return release_arrows() }
  arrow = match event.key {
    "ArrowLeft" => vec2(-1, 0)
    "ArrowRight" => vec2(1, 0)
    "ArrowUp" => vec2(0, -1)
    "ArrowDown" => vec2(0, 1)
    else => return
  }

  // Shift may be let go a moment before the arrow that was aiming, which mustn't then lead the fox.
  if event.repeat and not event.shift { return }
  @arrows.retain(held => held != arrow)
  if not is_down { return }
  if event.shift {
    @aim = land.keep_inside(aimed_at() + arrow * aim_step)
  } else {
    @arrows.push(arrow)
    (@aim, @is_paused) = (none, false)
  }
}

pub fn release_arrows() { @arrows = [] }

// A key that's let go in another window is never reported.
task release_arrows_on_blur {
  loop {
    await Window.wait_for(["blur"])
    release_arrows()
  }
}

fn aimed_at() -> Vec2 {
  @aim else (@world.hunt.fox.at + vec2(@world.hunt.fox.facing * 4, 0))
}

pub fn use_tool_at_aim() { use_tool(aimed_at()) }
