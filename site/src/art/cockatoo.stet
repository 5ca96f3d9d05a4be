// A sulphur-crested cockatoo, seen from the side. It's drawn facing right, with its feet at (0, 0)
// and y running down, and is then mirrored if it faces left.
import shading {
  Quad, Rgb, Rgba, Vec2, cos, direction, mix, sin, smoothstep, srgb, transparent, vec2, white,
}
import ../life/bird { Bird, Pose }
import ./brush { Brush, blend, disc, stroke }
import ./light { Light }
import ./picture

const plumage = srgb(0xfffdf7)
const underside = srgb(0xc9b4b8)
const outline = srgb(0x5a2a2c)
const sulphur = srgb(0xffe02e)
const lemon = srgb(0xf7eaa8)
const slate = srgb(0x26222a)

// `quirk` runs from 0 to 1, and keeps the birds from moving in step.
pub data Cockatoo { at: Vec2, height: F32, size: F32, quirk: F32, pose: Pose }

pub fn Cockatoo.of(bird: Bird, id: Int) -> Cockatoo {
  quirk = shading.random(id)
  size = 0.88 + quirk * 0.14 + bird.height * 0.055
  Cockatoo { at: bird.at, height: bird.height, size, quirk, pose: bird.pose }
}

pub fn Cockatoo.quad(self) -> Quad {
  Quad.square(picture.place(@at, @height + @size * 0.85), @size * (1.3 + @pose.spread * 0.4))
}

// Where the parts are in this pose. `forward` points from the tail to the chest, and `gaze` along
// the beak.
data Skeleton { hip: Vec2, forward: Vec2, head: Vec2, gaze: Vec2 }

fn Cockatoo.skeleton(self, time: F32) -> Skeleton {
  peck = smoothstep(-0.4, 0.9, sin(time * (6 + @quirk * 3) + @quirk * 90)) * @pose.bow
  pitch = mix(mix(-1.05, peck * 0.36 - 0.14, @pose.bow), -0.12, @pose.spread)
  forward = direction(pitch)
  hip = vec2(-0.08, -0.5 + cos(@pose.beat) * @pose.spread * 0.06)
  neck = direction(pitch + mix(-0.3, 0.1 + peck * 0.55, @pose.bow) * (1 - @pose.spread))
  head = hip + forward * 0.34 + neck * 0.32
  Skeleton { hip, forward, head, gaze: direction(@pose.bow * (0.45 + peck * 0.4)) }
}

pub fn Cockatoo.color_at(self, point: Vec2, light: Light) -> Rgba {
  at = (point - picture.place(@at, @height)) * vec2(@pose.facing, 1) / @size
  if (at - vec2(0, -0.8)).length() > 1.3 + @pose.spread * 0.5 { return transparent }
  bones = @skeleton(light.time)
  var brush = Brush { pixel: light.pixel / @size }
  if @pose.spread > 0.05 { paint_wing(edit brush, at, bones, @pose, is_near: false) }
  paint_legs(edit brush, at, bones, @pose)
  paint_crest(edit brush, at, bones, @pose.crest)
  paint_body(edit brush, at, bones, @pose)
  paint_face(edit brush, at, bones)
  if @pose.spread > 0.05 { paint_wing(edit brush, at, bones, @pose, is_near: true) }

  // White feathers catch whatever light there is.
  brush.lit_by(light.sun.mix(white, 0.6))
}

fn paint_legs(edit brush: Brush, at: Vec2, bones: Skeleton, pose: Pose) {
  stride = vec2(sin(pose.beat) * 0.12, 0)
  legs =
    min(stroke(at, bones.hip, stride, 0.05, 0.035), stroke(at, bones.hip, -stride, 0.05, 0.035))
  brush.fill(legs, slate, 1 - pose.spread)
}

// The crest lies along the back of the head, and fans forward when it's raised.
fn paint_crest(edit brush: Brush, at: Vec2, bones: Skeleton, raised: F32) {
  root = bones.head + bones.gaze.rotate(vec2(0.02, -0.17))
  for feather in 0..4 {
    lift =
      bones.gaze.rotate(direction(-2.95 + F32(feather) * mix(0.06, 0.42, raised) + raised * 0.25))
    bend = root + lift * mix(0.28, 0.3, raised)
    tip = bend + lift.rotate(direction(0.6)) * mix(0.16, 0.26, raised)
    brush.fill(min(stroke(at, root, bend, 0.05, 0.06), stroke(at, bend, tip, 0.06, 0.015)), sulphur)
  }
}

fn paint_body(edit brush: Brush, at: Vec2, bones: Skeleton, pose: Pose) {
  Skeleton { hip, forward, head, .. } = bones
  down = forward.perpendicular()
  tail_tip = hip
    - forward.rotate(direction((1 - pose.bow) * (1 - pose.spread) * 0.35)) * mix(
      0.25,
      0.76,
      pose.tail,
    )
  tail = stroke(at, hip, tail_tip, 0.17, 0.095)
  trunk = stroke(at, hip - forward * 0.12, hip + forward * 0.17, 0.24, 0.31)
  body = blend(blend(trunk, tail, 0.1), disc(at, head, 0.235), 0.1)
  belly =
    smoothstep(-0.08, 0.32, (at - hip).dot(down)) * smoothstep(0.15, 0.35, (at - head).length())

  // A faint outline tells a bird from the one behind it.
  brush.fill(body - 0.04, outline, 0.55)
  brush.fill(body, plumage.mix(underside, belly * 0.85))

  // The folded wing shows only by the shadow under its edge.
  wing =
    stroke(at, hip + forward * 0.18 - down * 0.05, hip - forward * 0.46 - down * 0.08, 0.2, 0.04)
  edge = smoothstep(0.07, 0, wing) * smoothstep(-0.1, 0.08, (at - hip).dot(down))
  brush.fill(max(body, -wing), underside * 0.8, edge * 0.6 * (1 - pose.spread))
}

fn paint_face(edit brush: Brush, at: Vec2, bones: Skeleton) {
  on_head = (at - bones.head).rotate(bones.gaze * vec2(1, -1))
  brush.fill(disc(on_head, vec2(-0.02, 0.06), 0.075), lemon, 0.6)
  beak = min(
    disc(on_head, vec2(0.2, 0.03), 0.09),
    stroke(on_head, vec2(0.24, 0.03), vec2(0.23, 0.19), 0.07, 0.015),
  )
  brush.fill(min(beak, disc(on_head, vec2(0.06, -0.05), 0.036)), slate)
}

// A wing is an arm and a fan of long feathers, which lags behind the arm as it beats.
fn paint_wing(edit brush: Brush, at: Vec2, bones: Skeleton, pose: Pose, is_near: Bool) {
  (lift, lag) = (sin(pose.beat), sin(pose.beat - 0.7))
  (lean, droop): (F32, F32) = if is_near { (0, 0.08) } else { (0.24, -0.14) }
  shoulder = bones.hip + bones.forward * 0.14
  wrist = shoulder + vec2(0.08 + lean * 0.5, droop - lift * 0.55) * pose.spread
  var wing = stroke(at, shoulder - vec2(0.06, 0), wrist - vec2(0.06, 0), 0.22, 0.22)
  for feather in 0..4 {
    back = F32(feather)
    tip = wrist
      + vec2(lean - 0.08 - back * 0.15, (droop - lag * 0.72) * (1 - back * 0.17)) * pose.spread
    wing = min(wing, stroke(at, wrist - vec2(back * 0.04, 0), tip, 0.17, 0.06))
  }

  // A raised wing shows its yellow lining.
  lining: Rgb = plumage.mix(
    lemon,
    smoothstep(0.9, 0.2, (at - shoulder).length()) * smoothstep(0, 0.6, lift) * 0.6,
  )
  opacity = smoothstep(0.05, 0.4, pose.spread)
  brush.fill(wing - 0.035, outline, opacity * smoothstep(0.25, 0.5, (at - shoulder).length()) * 0.5)
  brush.fill(wing, if is_near { lining } else { plumage.mix(underside, 0.55) }, opacity)
}
