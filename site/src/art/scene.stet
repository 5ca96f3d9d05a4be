// Draws one frame of the world.
import browser
import gpu
import graphics { Frame, Grid }
import shading { Camera2d, black }
import ../life/land
import ../world { World }
import ./ground
import ./light { Light }
import ./picture
import ./sky

pub fn draw(world: World, view: Camera2d, canvas: HTMLCanvasElement) {
  frame = Frame.new(canvas)
  light = Light.new(F32(world.time), view.size.y / F32(frame.height))
  seeds = seed_grid(world)
  frame.render_to_screen(black, (edit pass) => {
    pass.camera = view
    pass.fill(pixel => {
      point = pixel.position_2d()
      if point.y < picture.horizon { return sky.color_at(point, light) }
      sky.hazed(ground.color_at(point, seeds, light) * light.sun, point, light)
    })
  })
}

fn seed_grid(world: World) -> Grid<F32> {
  var grid = Grid.filled(land.columns, land.rows, F32(0))
  grid.cells = gpu.Buffer.of(world.ledger.patches.map(seeds => F32(seeds)))
  grid
}
