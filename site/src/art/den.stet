// The fox's burrow in a raid: a bank of sand with a hole in it, and the feathers that have been won
// stuck in its top.
import math { pi }
import shading { Quad, Rgba, Vec2, direction, noise, smoothstep, srgb, vec2, white }
import ../life/land
import ../raid { feathers_to_win }
import ./brush { Brush, blend, oval }
import ./light { Light }
import ./picture
import ./plume

const sand = srgb(0xdca070)
const damp_sand = srgb(0x8e4a2c)
const dark = srgb(0x1a0b0c)

// The hole is over the den's own spot, so a tap anywhere on it leads the fox home.
const foot = picture.place(land.den, -1.2)

pub fn quad() -> Quad { Quad.square(foot - vec2(0, 2.8), 5) }

pub fn color_at(feathers: u8, point: Vec2, light: Light) -> Rgba {
  at = point - foot
  var brush = Brush { pixel: light.pixel }
  for k in 0..feathers_to_win {
    side = F32(k - 1)
    if k < feathers {
      plume.paint(
        edit brush,
        at - vec2(side * 1.3, -3.3 + side.abs() * 0.3),
        direction(side * 0.45 - pi / 2),
      )
    }
  }

  grain = noise(at * 2.3) - 0.5
  dome = max(oval(at, vec2(0, -0.6), vec2(3.5, 3)), at.y + 0.2)
  bank = blend(dome, oval(at, vec2(0, -0.1), vec2(4, 1.4)), 0.6) + grain * 0.22
  shade = smoothstep(-3.5, 3.5, at.x * light.slant.x + at.y + 1) * 0.55 + grain * 0.25
  brush.fill(bank - 0.1, damp_sand * 0.4, 0.8)
  brush.fill(bank, sand.mix(damp_sand, shading.saturate(shade)))
  hole = max(oval(at, vec2(0, -0.9), vec2(1.7, 1.8)), oval(at, vec2(0, -2.2), vec2(3.2, 2)))
  brush.fill(hole - 0.25 + grain * 0.15, damp_sand * 0.6)
  brush.fill(hole + grain * 0.15, dark)
  brush.lit_by(light.sun.mix(white, 0.35))
}
