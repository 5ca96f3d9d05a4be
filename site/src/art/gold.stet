// The wash of gold on watched ground. It's traced from the same eyes and the same cover as the
// rules use, so a fox that's outside the gold is out of the sentries' sight.
import gpu
import graphics { RenderPass }
import shading { Rgb, Rgba, Vec2, noise, rgba, saturate, smoothstep, srgb, white }
import ../world { World }
import ./brush { coverage }
import ./gaze { Circle, Gaze }
import ./light { Light }
import ./picture

const leaf = srgb(0xffb822)
const glint = srgb(0xffe070)

// What one sentry sees.
data Lookout { gaze: Gaze, strength: F32 }

// Marks watched ground in the red channel, more strongly where views overlap. The outline of each
// view goes in the green, and the glow around its tree in the alpha.
pub fn mark(edit pass: RenderPass, world: World, light: Light) {
  var lookouts = List<Lookout>(), bushes = List<Circle>()
  for k, sentry in world.watch.sentries + world.watch.departed {
    gaze = Gaze.of(world.watch.eye_of(sentry), world.scrub, edit bushes)
    strength = if k < world.watch.sentries.size { 1 } else { sentry.openness }
    lookouts.push(Lookout { gaze, strength })
  }

  pass.draw_quads(
    gpu.Buffer.of(lookouts),
    :screen,
    lookout => lookout.gaze.quad(),
    (pixel, lookout) => lookout.mark_at(picture.ground_under(pixel.position_2d()), bushes, light),
  )
}

fn Lookout.mark_at(self, at: Vec2, bushes: [Circle], light: Light) -> Rgba? {
  inside = try @gaze.depth_at(at, bushes)
  line = at - @gaze.reach.center
  seen = coverage(-inside, light.pixel) * @strength
  outline = smoothstep(light.pixel * 2 + 0.05, light.pixel * 0.5, inside) * 0.75
    + smoothstep(1.6, 0, inside) * 0.25
  nearness = saturate(1 - line.length() / max(@gaze.reach.radius, 1))
  bearing = line.normalize_or_zero() + @gaze.reach.center
  rays = noise(bearing * 9 + light.time * 0.25) * 0.6 + noise(bearing * 27 - light.time * 0.3) * 0.4
  rgba(0.36 + nearness * 0.42 + rays * 0.2, outline, 0, nearness * nearness * (0.3 + rays)) * seen
}

// Lights the ground and lays the gold over it. It's a glaze, so the grain and the seeds show
// through, and it keeps its own light at night.
pub fn wash(ground: Rgb, marks: Rgba, light: Light) -> Rgb {
  lit = ground * light.sun + light.zenith * (light.darkness * 0.9)
  if marks.r < 0.002 { return lit }
  own_light = white.mix(light.sun, 0.3 * (1 - light.darkness)) * (1 + light.darkness * 0.15)
  glazed = leaf * (0.66 + ground.r * 0.6 + ground.g * 1.2) * own_light
  lit.mix(glazed, marks.r * 0.62).mix(glint * own_light, marks.g * 0.42 + marks.a * 0.45)
}
