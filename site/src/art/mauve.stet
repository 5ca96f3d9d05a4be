// The wash of mauve on the ground that's seen by the feeders near the fox, in a raid. Their gazes
// are joined into one shape with one outline, so a crowd is no brighter or busier than one bird.
import gpu
import graphics { Frame, RenderPass, Texture }
import shading { Camera2d, Rgba, Vec2, rgba, saturate, smoothstep, srgb, transparent }
import ../life/hunt { feeders_looking_up }
import ../world { World }
import ./gaze { Circle, Gaze }
import ./light { Light }
import ./picture

const farthest_shown: F32 = 15

// It makes mauve over the red earth.
const pale_blue = srgb(0xa8dcff)

fn gazes_in(world: World, edit bushes: List<Circle>) -> List<Gaze> {
  if not world.hunt.is_raid { return [] }
  feeders_looking_up(world.flock, world.hunt.fox.at, farthest_shown)
    .map(feeder => Gaze.of(feeder.eye, world.scrub, edit bushes))
}

// Its one channel says how far inside any view each pixel is, up to a pace.
pub fn mark(edit frame: Frame, world: World, view: Camera2d) -> Texture? {
  var bushes = List<Circle>()
  gazes = gazes_in(world, edit bushes)
  if gazes.is_empty() { return none }
  frame.render_to_texture(frame.width, frame.height, transparent, (edit pass) => {
    pass.camera = view
    pass.draw_quads(
      gpu.Buffer.of(gazes),
      :max,
      gaze => gaze.quad(),
      (pixel, gaze) => {
        rgba(
          saturate(try gaze.depth_at(picture.ground_under(pixel.position_2d()), bushes)),
          0,
          0,
          0,
        )
      },
    )
  }, format: :r8)
}

pub fn wash(edit pass: RenderPass, marks: Texture, light: Light) {
  pass.fill_with_alpha(:premultiplied, pixel => {
    color_at(pixel.position_2d(), marks.load(pixel.column(), pixel.row()).r, light)
  })
}

fn color_at(point: Vec2, depth: F32, light: Light) -> Rgba {
  if point.y < picture.horizon { return transparent }
  outline = smoothstep(light.pixel * 2.5, light.pixel, depth)
  pale_blue.opaque() * (saturate(depth / light.pixel) * (0.07 + outline * 0.4))
}
