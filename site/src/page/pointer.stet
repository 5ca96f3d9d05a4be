// Passes the pointer's events to the press, and does as it says. The rules are in press.stet.
import extra/gestures
import ./arrows
import ./press { Effect, News, Press }
import ./stage
import ./steering

var current = Press()

pub fn go_down(event: PointerEvent) {
  arrows.drop_aim()
  tool = if stage.game.is_over() { none } else { stage.tool }
  carry_out(@current.go_down(event, tool, steering.camera))
}

pub fn move(event: PointerEvent) { carry_out(@current.move(event, steering.camera)) }

pub fn lift(event: PointerEvent) { carry_out(@current.lift(event, steering.camera)) }

pub fn cancel(event: PointerEvent) { @current.cancel(event, steering.camera) }

pub fn turn_wheel(event: PointerEvent) { drag_view(gestures.wheel(event, always_zooms: true)) }

pub fn step() { carry_out(@current.step(steering.camera)) }

pub fn tell(news: News) { carry_out(@current.hear(news)) }

pub fn reset() { @current = Press() }

fn carry_out(effects: [Effect]) {
  for effect in effects {
    match effect {
      :lead_fox(to) => stage.lead_fox(to)
      :stop_fox => stage.lead_fox(stage.game.world().hunt.fox.at)
      :use_tool(at) => stage.use_tool(at)
      :end_pause => stage.end_pause()
      :drag_view(motion) => drag_view(motion)
      :wait(time) => wait(time)
    }
  }
}

fn drag_view(motion: gestures.Motion) {
  steering.drag(motion)
  arrows.drop_aim()
}

action wait(time: Duration) {
  restart if running

  await sleep(time)
  tell(:wait_over)
}
