// The page: a canvas on which the world plays.
import browser
import gpu
import graphics
import shading { Vec2, vec2 }
import ./art/scene
import ./camera { Camera }
import ./world { World, step_seconds }

var screen: HTMLCanvasElement? = none
var has_gpu: Bool? = none

// Where the pointer is while it's held down, in the window's pixels.
var pointer: Vec2? = none

// A browser may take its GPU away, as after a long sleep, and then have none for a while.
task find_gpu {
  loop {
    @has_gpu = await gpu.start()
    if @has_gpu == true {
      await gpu.lost()
      @has_gpu = none
    }

    await sleep(2s)
  }
}

task play {
  run while @has_gpu == true and @screen is some(canvas)

  var world = World.opening(), camera = Camera()
  var last_frame = await Window.next_frame(), unspent = step_seconds / 4
  loop {
    now = await Window.next_frame()

    // Steps are all the same length. A hidden tab gets no frames, so the gap is limited.
    unspent = min(unspent + F32(now - last_frame) / 1000, 6.25 * step_seconds)
    last_frame = now
    while unspent >= step_seconds {
      world.step(@pointer.map(at => camera.ground_at(at)))
      unspent -= step_seconds
    }

    graphics.resize_to_display(canvas)
    camera.resize(vec2(F32(canvas.client_width), F32(canvas.client_height)))
    scene.draw(world, camera.view(), canvas)
  }
}

view Page() {
  <main>
    <canvas
      role="img"
      aria-label="A red field"
      on.mount={@screen = element}
      on.pointerdown={@pointer = vec2(F32(event.x), F32(event.y))}
      on.pointermove={if @pointer is not none { @pointer = vec2(F32(event.x), F32(event.y)) }}
      on.pointerup={@pointer = none}
      on.pointercancel={@pointer = none}
    ></canvas>
    if @has_gpu == false { <p>"This page needs WebGPU."</p> }
  </main>
}
