// The field that's being played, the tool that's chosen, and whether it's paused.
import shading { Vec2 }
import ../game { Game }
import ../life/land
import ../order { Order }
import ./arrows
import ./camera { Camera }
import ./notices
import ./pointer
import ./steering
import ./tool { Tool }

pub var game = Game(u32.wrap(Clock.now().ms()))
pub var tool = Tool.fox
pub var is_paused = Window.matches_media("(prefers-reduced-motion: reduce)")

// How the viewer had set the page up, which a raid gives back along with their field.
data Setup { tool: Tool, is_paused: Bool, camera: Camera }

var own_setup: Setup? = none

pub fn step() {
  pointer.step()
  arrows.step()
  @game.step()
  if @game.is_over() {
    pointer.tell(:raid_ended)
    arrows.drop_aim()
  }
}

pub fn choose(chosen: Tool) {
  if chosen == @tool { return }
  @tool = chosen
  pointer.tell(:tool_changed)
}

pub fn toggle_pause() {
  @is_paused = not @is_paused
  if @is_paused { pointer.tell(:paused) }
}

pub fn end_pause() { @is_paused = false }

// ## Orders

pub fn lead_fox(to: Vec2) { give(:lead_fox(to)) }

// In a raid a refused tap costs nothing, so it doesn't start the clock again.
pub fn use_tool(at: Vec2) {
  is_obeyed = give(@tool.order_at(@game.world(), at))
  if is_obeyed or @game.raid is none { end_pause() }
}

// Returns false if the order is refused, and tells the viewer why.
fn give(order: Order) -> ignorable Bool {
  @game.obey(order) catch refusal {
    notices.show(refusal)
    return false
  }

  true
}

// ## Raids

pub fn start_raid() {
  if @game.raid is not none and not @game.is_over() { return }
  if @game.raid is none {
    @own_setup = Setup { tool: @tool, is_paused: @is_paused, camera: steering.camera }
  }

  @game.start_raid()
  set_up(Setup { tool: :fox, is_paused: false, camera: steering.camera.reopened(land.den) })
}

pub fn leave_raid() {
  setup = @own_setup.take() else return
  @game.leave_raid()
  set_up(setup)
}

fn set_up(setup: Setup) {
  (@tool, @is_paused) = (setup.tool, setup.is_paused)
  steering.switch_to(setup.camera)

  // A finger or a key that's still down was meant for the other field.
  pointer.reset()
  arrows.release()
  arrows.drop_aim()
}
