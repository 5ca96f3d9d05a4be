// Draws one frame of the world.
import browser
import gpu
import graphics { Frame, Grid, RenderPass }
import shading { Camera2d, Vec2, black, rgb, rgba, transparent, white }
import ../life/land
import ../life/weather { Shower }
import ../world { World }
import ./figure { Figure, figures_of }
import ./mauve
import ./gold
import ./ground { Patch }
import ./light { Light }
import ./picture
import ./rain
import ./shadow { Shadow }
import ./signs { Sign, signs_in_air, signs_on_ground }
import ./sky

const shade = rgb(0.42, 0.38, 0.55)

// `aim` is the place on the field that the keyboard has aimed at.
pub fn draw(world: World, aim: Vec2?, view: Camera2d, canvas: HTMLCanvasElement) {
  var frame = Frame.new(canvas)
  light = Light.new(world.time, view.size.y / F32(frame.height))
  patches = patch_grid(world)
  figures = figures_of(world)

  // What falls on the ground is gathered first, so that shadows which overlap are no darker.
  marks = frame.render_to_texture(frame.width, frame.height, transparent, (edit pass) => {
    pass.camera = view
    gold.mark(edit pass, world, light)
    draw_shadows(edit pass, figures, light)
  })

  feeders_views = mauve.mark(edit frame, world, view)
  frame.render_to_screen(black, (edit pass) => {
    pass.camera = view
    pass.fill(pixel => {
      (point, mark) = (pixel.position_2d(), marks.load(pixel.column(), pixel.row()))
      if point.y < picture.horizon { return sky.color_at(point, light) }
      lit = gold.wash(ground.color_at(point, patches, light), mark, light)
      sky.hazed(lit * white.mix(shade, mark.b * light.shadow_strength), point, light)
    })

    if feeders_views is some(seen) { mauve.wash(edit pass, seen, light) }
    draw_signs(edit pass, signs_on_ground(world), light)
    draw_figures(edit pass, figures, light)
    draw_rain(edit pass, world.weather.showers, light)
    draw_signs(edit pass, signs_in_air(world), light)
    if aim is some(at) { draw_signs(edit pass, [Sign.aim(at)], light) }
  })
}

fn patch_grid(world: World) -> Grid<Patch> {
  var grid = Grid.filled(land.columns, land.rows, Patch {})
  grid.cells = gpu.Buffer.of(List.filled_by(land.patch_count, patch => {
    soil = world.weather.soil[patch]
    Patch { seeds: F32(world.ledger.patches[patch]), damp: soil.damp, bloom: soil.bloom }
  }))

  grid
}

fn draw_shadows(edit pass: RenderPass, figures: [Figure], light: Light) {
  pass.draw_quads(
    gpu.Buffer.of(figures.filter_map(figure => Shadow.of(figure, light))),
    :max,
    shadow => shadow.quad(),
    (pixel, shadow) => rgba(0, 0, shadow.darkness_at(pixel.position_2d()), 0),
  )
}

fn draw_figures(edit pass: RenderPass, figures: [Figure], light: Light) {
  pass.draw_quads(
    gpu.Buffer.of(figures),
    :premultiplied,
    figure => figure.quad(light),
    (pixel, figure) => figure.color_at(pixel.position_2d(), light),
  )
}

fn draw_signs(edit pass: RenderPass, signs: [Sign], light: Light) {
  pass.draw_quads(
    gpu.Buffer.of(signs),
    :premultiplied,
    sign => sign.quad(),
    (pixel, sign) => sign.color_at(pixel.position_2d(), light),
  )
}

fn draw_rain(edit pass: RenderPass, showers: [Shower], light: Light) {
  pass.draw_quads(
    gpu.Buffer.of(showers),
    :premultiplied,
    shower => rain.quad(shower),
    (pixel, shower) => rain.color_at(shower, pixel.position_2d(), light),
  )
}
