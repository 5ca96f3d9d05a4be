// What a shower looks like, and the grass and flowers that come up after it.
import shading {
  Quad, Rgb, Rgba, Vec2, direction, floor, fract, noise, sin, smoothstep, srgb, vec2,
}
import ../life/weather { Shower, shower_radius }
import ./brush { Brush, coverage, disc, scatter, stroke }
import ./light { Light }
import ./picture

const water = srgb(0xe6f4ff)
const grass = srgb(0x7fae45)
const violet = srgb(0xb98af0)
const pink = srgb(0xff8fc0)

const fall_height: F32 = 24
const plant_spacing: F32 = 1.25

pub fn quad(shower: Shower) -> Quad {
  Quad.rectangle(
    picture.place(shower.at, fall_height / 2),
    vec2(shower_radius * 3, fall_height + shower_radius * 1.6),
    0,
  )
}

// A slanting curtain of streaks, which fades out overhead.
pub fn color_at(shower: Shower, point: Vec2, light: Light) -> Rgba {
  from_center = point - picture.place(shower.at)
  at = from_center - vec2(from_center.y * 0.18, 0)
  over_ground = vec2(at.x, max(at.y, 0) / picture.squash).length() / shower_radius
  density =
    shower.strength() * smoothstep(1.1, 0.6, over_ground) * smoothstep(-fall_height - 8, -2, at.y)
  lane = floor(at.x * 2.6)
  fall = at.y * 0.16 - light.time * (3 + scatter(vec2(lane, 1))) + scatter(vec2(lane, 2)) * 9
  streak = coverage((fract(at.x * 2.6) - 0.5).abs() / 2.6 - 0.03, light.pixel)
    * smoothstep(0.55, 1, fract(fall))
  veil = noise(vec2(at.x * 0.4, at.y * 0.04 - light.time * 0.5)) * 0.035
  (water * light.sun).opaque() * ((streak * 0.6 + veil) * density)
}

// Each square of a grid may have a tuft of grass, and some of the tufts a flower.
pub fn paint_plants(ground: Rgb, place: Vec2, bloom: F32, light: Light) -> Rgb {
  if bloom < 0.02 { return ground }

  // Each row is shifted, so that the grid doesn't show.
  at = place + vec2(scatter(vec2(0, floor(place.y / plant_spacing))) * 40, 0)
  square = (at / plant_spacing).map(floor)
  size = smoothstep(0, 0.3, bloom - scatter(square, 4) * 0.85)
  if size < 0.1 { return ground }

  root = (square + vec2(0.3 + scatter(square, 5) * 0.4, 0.78 + scatter(square, 6) * 0.15))
    * plant_spacing
  sway = sin(light.time * 1.7 + at.x * 0.3) * 0.1
  var brush = Brush { pixel: light.pixel, paint: ground.opaque() }
  for blade in -1..=1 {
    tip = root + direction(F32(blade) * 0.5 + sway - 1.57) * (size * 0.66)
    brush.fill(stroke(at, root, tip, 0.07, 0.02), grass)
  }

  kind = scatter(square, 7)
  if kind > 0.45 {
    brush.fill(
      disc(at, root + vec2(sway, -0.7) * size, 0.22 * size),
      if kind > 0.75 { pink } else { violet },
    )
  }

  brush.paint.rgb()
}
