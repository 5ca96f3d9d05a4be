// The arrow keys, which lead the fox, and with Shift aim the tool.
import shading { Vec2, vec2 }
import ../life/land
import ./stage

// In paces. It's short enough that the aim can land on the smallest bush.
const aim_step: F32 = 1.5

// The directions of the arrow keys that are held.
var held: List<Vec2> = []

// The place on the field that the keyboard has aimed at, until the pointer or the fox takes over.
pub var aim: Vec2? = none

pub fn hold(event: KeyEvent, is_down: Bool) {
  // These make the browser's own shortcuts, and a Mac reports no key coming up under Command.
  if event.ctrl or event.alt or event.meta { return release() }
  if stage.game.is_over() { return }
  arrow = match event.key {
    "ArrowLeft" => vec2(-1, 0)
    "ArrowRight" => vec2(1, 0)
    "ArrowUp" => vec2(0, -1)
    "ArrowDown" => vec2(0, 1)
    else => return
  }

  // Shift may be let go a moment before the arrow that was aiming, which mustn't then lead the fox.
  if event.repeat and not event.shift { return }
  @held.retain(other => other != arrow)
  if not is_down { return }
  if event.shift {
    @aim = land.keep_inside(aimed_at() + arrow * aim_step)
  } else {
    @held.push(arrow)
    drop_aim()
    stage.end_pause()
  }
}

pub fn release() { @held = [] }

// A key that's let go in another window is never reported.
task release_on_blur {
  loop {
    await Window.wait_for(["blur"])
    release()
  }
}

// Held arrows lead the fox afresh before each step of the world.
pub fn step() {
  var heading = Vec2.zero()
  for arrow in @held { heading += arrow }
  if heading != Vec2.zero() {
    stage.lead_fox(stage.game.world().hunt.fox.at + heading.normalize_or_zero() * 2.5)
  }
}

pub fn aimed_at() -> Vec2 {
  fox = stage.game.world().hunt.fox
  @aim else (fox.at + vec2(fox.facing * 4, 0))
}

pub fn drop_aim() { @aim = none }
