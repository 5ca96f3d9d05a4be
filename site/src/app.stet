// The page: a canvas on which the world plays, with its controls laid over it.
import browser
import widgets/tooltips
import ./page/arrows
import ./page/commands
import ./page/controls { Masthead, Toolbar }
import ./page/frames
import ./page/help { Help }
import ./page/pointer
import ./page/raiding { WayHome }
import ./page/steering

view Page() {
  <main
    class="dark"
    on.keydown={commands.key_down(event)}
    on.keyup={arrows.hold(event, is_down: false)}
  >
    <canvas
      role="img"
      aria-label="White cockatoos feed on a red field while sentries watch from dead trees. The ground that they can see is gold, and a fox keeps to the shadows."
      on.mount={await frames.play(element)}
      on.pointerdown={pointer.go_down(event)}
      on.pointermove={pointer.move(event)}
      on.pointerup={pointer.lift(event)}
      on.pointercancel={pointer.cancel(event)}
      on.wheel.prevent={pointer.turn_wheel(event)}
    ></canvas>
    if steering.way_home is some(signpost) { <WayHome signpost={signpost}/> }
    <Masthead/>
    if frames.has_gpu == false {
      <p class="alert no-gpu">"This page needs WebGPU."</p>
    } else {
      <Toolbar/>
    }
    if commands.shows_help { <Help/> }
    <tooltips.Tooltips/>
  </main>
}
