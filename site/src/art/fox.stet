// A red fox, seen from the side. Like the cockatoo, it's drawn facing right with its feet at (0,
// 0).
import math { pi }
import shading { Quad, Rgba, Vec2, cos, direction, mix, sin, smoothstep, srgb, vec2, white }
import ../life/fox { Fox }
import ./brush { Brush, blend, disc, oval, stroke }
import ./light { Light }
import ./picture

const size: F32 = 1.35
const russet = srgb(0xe8641a)
const ginger = srgb(0xff9a3a)
const cream = srgb(0xfff3e0)
const soot = srgb(0x24120f)
const sulphur = srgb(0xffe02e)

pub fn quad(fox: Fox) -> Quad {
  Quad.rectangle(picture.place(fox.at, fox.height + size * 0.8), vec2(5.6, 3.6) * size, 0)
}

// `stand` runs from 0 when it's lying flat to 1 when it's up on its legs.
data Skeleton { hip: Vec2, shoulder: Vec2, head: Vec2, stand: F32 }

fn skeleton(fox: Fox) -> Skeleton {
  stand = smoothstep(0, 0.6, fox.pace())
  back = mix(-0.42, -0.88, stand)
  bounce = sin(fox.stride * 2) * 0.04 * stand
  shoulder = vec2(0.5, back + 0.04 - bounce)
  head = shoulder + vec2(0.56, mix(-0.3, -0.16, stand))
  Skeleton { hip: vec2(-0.55, back + bounce), shoulder, head, stand }
}

pub fn mouth_of(fox: Fox) -> Vec2 {
  picture.place(fox.at, fox.height)
    + (skeleton(fox).head + vec2(0.45, 0.25)) * vec2(fox.facing, 1) * size
}

pub fn color_at(fox: Fox, has_feather: Bool, point: Vec2, light: Light) -> Rgba {
  // It rises nose up, and comes down nose first.
  pitch = if fox.gait == :leaping { 0.5 - fox.gait_seconds * 2.4 } else { 0 }
  level = (point - picture.place(fox.at, fox.height)) * vec2(fox.facing, 1) / size
  at = (level + vec2(0, 0.8)).rotate(direction(pitch)) - vec2(0, 0.8)
  bones = skeleton(fox)
  var brush = Brush { pixel: light.pixel / size }
  paint_legs(edit brush, at, bones, fox)
  paint_coat(edit brush, at, bones, light.time)
  paint_face(edit brush, at - bones.head, has_feather)
  brush.lit_by(light.sun.mix(white, 0.5))
}

// Diagonal legs swing together, and all four stretch out in a leap.
fn paint_legs(edit brush: Brush, at: Vec2, bones: Skeleton, fox: Fox) {
  for leg in 0..4 {
    (top, outward): (Vec2, F32) = if leg < 2 { (bones.shoulder, 1) } else { (bones.hip, -1) }
    phase = fox.stride + (if leg == 0 or leg == 3 { 0 } else { pi })
    step = vec2(sin(phase) * 0.45, min(cos(phase), 0) * 0.22) * bones.stand
    tucked = vec2((0.55 + F32(leg % 2) * 0.15) * (1 - bones.stand), -0.06)
    paw = if fox.gait == :leaping {
      top + vec2(outward * 0.9, 0.4 + F32(leg % 2) * 0.15)
    } else {
      vec2(top.x, 0) + step + tucked
    }

    knee = top.mix(paw, 0.5) + vec2(-0.12, 0.08)
    shape = min(stroke(at, top, knee, 0.2, 0.09), stroke(at, knee, paw, 0.085, 0.07))
    brush.fill(shape, russet.mix(soot, smoothstep(0.2, 0.5, (at - top).length())))
  }
}

fn paint_coat(edit brush: Brush, at: Vec2, bones: Skeleton, time: F32) {
  Skeleton { hip, shoulder, head, .. } = bones
  swish = sin(time * 2.6) * 0.13
  (tail_middle, tail_tip) = (hip + vec2(-1.05, swish * 0.55), hip + vec2(-1.8, swish))
  tail = blend(
    oval((at - tail_middle).rotate(direction(swish * -0.5)), Vec2.zero(), vec2(0.68, 0.3)),
    stroke(at, hip, tail_tip, 0.1, 0.03),
    0.16,
  )
  trunk = blend(stroke(at, hip, shoulder, 0.32, 0.36), stroke(at, shoulder, head, 0.3, 0.24), 0.1)
  face = blend(
    disc(at, head, 0.3),
    stroke(at, head + vec2(0.1, 0.05), head + vec2(0.66, 0.16), 0.19, 0.05),
    0.08,
  )
  ears = min(
    stroke(at, head + vec2(-0.14, -0.18), head + vec2(-0.24, -0.66), 0.15, 0.02),
    stroke(at, head + vec2(0.06, -0.2), head + vec2(0.08, -0.68), 0.15, 0.02),
  )

  coat = min(blend(min(trunk, face), tail, 0.1), ears)
  bib = smoothstep(0, 0.06, at.y - head.y - 0.11 - max(head.x - at.x, 0) * 0.75)
    * smoothstep(0.35, 0.5, at.x)
  tip = smoothstep(0.52, 0.44, (at - tail_tip).length() + sin(at.y * 30) * 0.04)
  fur = ginger.mix(russet, smoothstep(-0.35, 0.15, at.y - hip.y))
  brush.fill(coat - 0.07, soot, 0.92)
  brush.fill(coat, fur.mix(cream, max(bib, tip)).mix(soot, smoothstep(-0.42, -0.56, at.y - head.y)))
}

fn paint_face(edit brush: Brush, on_head: Vec2, has_feather: Bool) {
  eye = stroke(on_head, vec2(0.12, -0.07), vec2(0.22, -0.02), 0.045, 0.025)
  brush.fill(min(eye, disc(on_head, vec2(0.67, 0.14), 0.065)), soot)
  if has_feather {
    feather = stroke(on_head, vec2(0.42, 0.22), vec2(0.95, 0.7), 0.03, 0.13)
    brush.fill(feather, sulphur.mix(cream, smoothstep(0.5, 0.7, on_head.x)))
  }
}
