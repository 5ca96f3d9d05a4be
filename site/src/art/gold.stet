// The wash of gold on watched ground. It's traced from the same eyes and the same cover as the
// rules use, so a fox that's outside the gold is out of the sentries' sight.
import gpu
import graphics { RenderPass }
import shading { Quad, Rgb, Rgba, Vec2, noise, rgba, saturate, smoothstep, srgb, vec2, white }
import ../life/land
import ../rules/sight { Cover }
import ../world { World }
import ./brush { coverage }
import ./light { Light }
import ./picture

const leaf = srgb(0xffb822)
const glint = srgb(0xffe070)

data Circle { center: Vec2, radius: F32 }

// What one sentry sees. The scrub within its reach is the part of a shared list from `first_bush`
// up to `end_bush`.
data Gaze { reach: Circle, strength: F32, first_bush: u16, end_bush: u16 }

// Marks watched ground in the red channel, more strongly where views overlap. The outline of each
// view goes in the green, and the glow around its tree in the alpha.
pub fn mark(edit pass: RenderPass, world: World, light: Light) {
  var gazes = List<Gaze>(), bushes = List<Circle>()
  for k, sentry in world.watch.sentries + world.watch.departed {
    eye = world.watch.eye_of(sentry)
    reach = Circle { center: land.from_point(eye.at), radius: land.from_distance(eye.reach) }
    first_bush = u16(bushes.size)
    bushes.extend(world.scrub.cover.map(circle_of).filter(bush => bush.touches(reach)))
    strength = if k < world.watch.sentries.size { 1 } else { sentry.openness }
    gazes.push(Gaze { reach, strength, first_bush, end_bush: u16(bushes.size) })
  }

  pass.draw_quads(
    gpu.Buffer.of(gazes),
    :screen,
    gaze => Quad.rectangle(
      picture.place(gaze.reach.center),
      picture.place(vec2(2, 2) * (gaze.reach.radius + 0.5)),
      0,
    ),
    (pixel, gaze) => gaze.mark_at(picture.ground_under(pixel.position_2d()), bushes, light),
  )
}

fn circle_of(cover: Cover) -> Circle {
  Circle { center: land.from_point(cover.center), radius: land.from_distance(cover.radius) }
}

fn Circle.touches(self, other: Circle) -> Bool {
  (@center - other.center).length() < @radius + other.radius
}

fn Gaze.mark_at(self, at: Vec2, bushes: [Circle], light: Light) -> Rgba? {
  line = at - @reach.center
  var inside = @reach.radius - line.length()
  if inside < -0.5 { return none }
  for k in @first_bush..@end_bush {
    if bushes.get(k) is some(bush) {
      inside = min(inside, clearance(line, bush.center - @reach.center, bush.radius))
    }
  }

  seen = coverage(-inside, light.pixel) * @strength
  outline = smoothstep(light.pixel * 2 + 0.05, light.pixel * 0.5, inside) * 0.75
    + smoothstep(1.6, 0, inside) * 0.25
  nearness = saturate(1 - line.length() / max(@reach.radius, 1))
  bearing = line.normalize_or_zero() + @reach.center
  rays = noise(bearing * 9 + light.time * 0.25) * 0.6 + noise(bearing * 27 - light.time * 0.3) * 0.4
  rgba(0.36 + nearness * 0.42 + rays * 0.2, outline, 0, nearness * nearness * (0.3 + rays)) * seen
}

// How far the end of a line of sight is from a bush's shadow. It's negative inside the shadow.
fn clearance(line: Vec2, center: Vec2, radius: F32) -> F32 {
  along = saturate(line.dot(center) / max(line.length_squared(), 1e-4))
  ((line * along - center).length() - radius) / max(along, 0.05)
}

// Lights the ground and lays the gold over it. It's a glaze, so the grain and the seeds show
// through, and it keeps its own light at night.
pub fn wash(ground: Rgb, marks: Rgba, light: Light) -> Rgb {
  lit = ground * light.sun + light.zenith * (light.darkness * 0.9)
  if marks.r < 0.002 { return lit }
  own_light = white.mix(light.sun, 0.3 * (1 - light.darkness)) * (1 + light.darkness * 0.15)
  glazed = leaf * (0.66 + ground.r * 0.6 + ground.g * 1.2) * own_light
  lit.mix(glazed, marks.r * 0.62).mix(glint * own_light, marks.g * 0.42 + marks.a * 0.45)
}
