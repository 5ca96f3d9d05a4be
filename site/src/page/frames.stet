// Finds the GPU, and runs the loop that steps the world and draws it. The world is kept on the CPU,
// so it outlasts the loss of the GPU.
import browser
import gpu
import graphics
import page
import shading { vec2 }
import ../art/scene
import ../world { step_seconds }
import ./arrows
import ./commands
import ./stage
import ./steering

// At 60 or 120 frames a second, a clock that began at zero would end frames just as steps fell due,
// and the least jitter would give one frame an extra step and the next none. This keeps it clear.
const head_start = step_seconds / 4

pub var has_gpu: Bool? = none

// The help stops a raid, though the viewer's own field goes on behind it.
live is_still =
  stage.is_paused or stage.game.is_over() or (stage.game.raid is not none and commands.shows_help)

// A browser may take its GPU away, as after a long sleep, and then have none for a while.
task find_gpu {
  loop {
    @has_gpu = await gpu.start()
    if @has_gpu == true {
      await gpu.lost()
      @has_gpu = none
    }

    await sleep(2s)
  }
}

pub fn play(canvas: HTMLCanvasElement) {
  var last_frame = await Window.next_frame(), unspent = head_start, has_opened = false
  loop {
    now = await Window.next_frame()

    // Steps are all the same length. A hidden tab gets no frames, so the gap is limited.
    seconds = min(F32(now - last_frame) / 1000, 6 * step_seconds)
    last_frame = now
    if @has_gpu != true { continue }

    // A scroll while the canvas was still blank mustn't decide what it opens on.
    if not has_opened {
      steering.reset()
      has_opened = true
    }

    graphics.resize_to_display(canvas, most_pixels: 3_000_000)
    toolbar = page.rect(".toolbar") else continue
    steering.resize(vec2(F32(canvas.client_width), F32(canvas.client_height)), F32(toolbar.height))
    if not @is_still { unspent += seconds }
    while unspent >= step_seconds {
      stage.step()
      unspent -= step_seconds
    }

    steering.steer(stage.game.world(), arrows.aim, seconds, is_still: @is_still)
    scene.draw(stage.game.world(), arrows.aim, steering.camera.view(), canvas)
  }
}
