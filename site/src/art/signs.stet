// The signs that tell the story of a hunt: the ring around the fox, the stares of the birds that
// can see it, the spreading alarm, and feathers that are loose or on their way to the den.
import math { tau }
import shading { Quad, Rgba, Vec2, direction, fract, random, sin, smoothstep, srgb, vec2 }
import ../life/flock { alarm_speed }
import ../life/hunt { Witness }
import ../life/land
import ../world { Echo, World }
import ./brush { Brush, oval, stroke }
import ./den
import ./fox as fox_art
import ./light { Light }
import ./picture
import ./plume

const chalk = srgb(0xfff6e6)
const ink = srgb(0x2b1420)
const danger = srgb(0xff2a4d)

const ring_radius: F32 = 4.2
const aim_radius: F32 = 1.3
const echo_seconds: F32 = 1.5
const feather_seconds: F32 = 5

// Rings, targets and the keyboard's aim lie on the ground, and their centers are places on the
// field. The rest are in the picture.
pub type Sign =
  | den(feathers: u8)
  | ring(center: Vec2, suspicion: F32)
  | target(center: Vec2)
  | aim(center: Vec2)
  | stare(from: Vec2, to: Vec2, strength: F32)
  | cry(center: Vec2, radius: F32, strength: F32)
  | feather(center: Vec2, angle: F32, strength: F32)
  | prize(quill: Vec2, heading: Vec2)

pub fn signs_on_ground(world: World) -> List<Sign> {
  hunt = world.hunt
  var signs = List<Sign>()

  // The den comes first, so that it never hides the fox or its ring.
  if hunt.is_raid { signs.push(:den(u8(hunt.feathers_home))) }
  signs.push(:ring(hunt.fox.at, hunt.suspicion))
  if hunt.stalker.viewers_destination() is some(at) { signs.push(:target(at)) }

  signs
}

pub fn signs_in_air(world: World) -> List<Sign> {
  fox = world.hunt.fox
  var signs = List<Sign>()
  for witness in world.hunt.witnesses {
    strength = smoothstep(-0.15, 0.5, world.hunt.suspicion)
    signs.push(:stare(head_of(witness), picture.place(fox.at, 0.8), strength))
  }

  if world.hunt.is_carrying() {
    signs.push(:prize(fox_art.mouth_of(fox), direction(-0.75) * vec2(fox.facing, 1)))
  }

  if world.echo is some(echo) {
    add_cries(edit signs, echo)
    if echo.outcry.cause == :bite { add_feathers(edit signs, echo) }
  }

  signs
}

fn head_of(witness: Witness) -> Vec2 { picture.place(witness.perch, witness.height + 1.4) }

fn add_cries(edit signs: List<Sign>, echo: Echo) {
  for k in 0..3 {
    age = echo.age - F32(k) * 0.16
    if 0 < age < echo_seconds {
      strength = smoothstep(echo_seconds, 0, age) / F32(k + 1)
      signs.push(:cry(head_of(echo.outcry.witness), age * alarm_speed, strength))
    }
  }
}

// They burst upward, and then rock from side to side as they sink.
fn add_feathers(edit signs: List<Sign>, echo: Echo) {
  if echo.age > feather_seconds { return }
  for k in 0..14 {
    burst = 1 - (echo.age * -4).exp()
    rocking = sin(echo.age * (2.2 + random(k)) + F32(k))
    at = land.from_point(echo.outcry.alarm.fox)
      + direction(F32(k) * 2.4) * (burst * (1 + random(k + 20) * 3.5))
    height = max(burst * (2 + random(k + 40) * 3.5) - echo.age * 0.9, 0)
    strength = smoothstep(feather_seconds, feather_seconds - 1, echo.age)
    signs.push(
      :feather(picture.place(at + vec2(rocking * 0.6, 0), height), rocking * -0.7, strength)
    )
  }
}

pub fn Sign.quad(self) -> Quad {
  match self {
    :den(_) => den.quad()
    :ring(center, _) => Quad.square(picture.place(center), ring_radius + 0.8)
    :target(center) => Quad.square(picture.place(center), 0.9)
    :aim(center) => Quad.square(picture.place(center), aim_radius + 0.7)
    :stare(from, to, _) => Quad.stroke(from, to, 0.5)
    :cry(center, radius, _) => Quad.rectangle(center, picture.place(vec2(2, 2) * (radius + 1)), 0)
    :feather(center, _, _) => Quad.square(center, 0.7)
    :prize(quill, _) => Quad.square(quill, plume.length + 0.5)
  }
}

pub fn Sign.color_at(self, point: Vec2, light: Light) -> Rgba {
  var brush = Brush { pixel: light.pixel }
  match self {
    :den(feathers) => return den.color_at(feathers, point, light)
    :ring(center, suspicion) =>
      paint_ring(edit brush, picture.ground_under(point) - center, suspicion)
    :target(center) =>
      brush.fill(((picture.ground_under(point) - center).length() - 0.6).abs() - 0.12, chalk)
    :aim(center) => {
      off_ring = ((picture.ground_under(point) - center).length() - aim_radius).abs()
      brush.fill(off_ring - 0.5, ink)
      brush.fill(off_ring - 0.2, chalk)
    }
    :stare(from, to, strength) => {
      is_dash = fract((point - from).length() * 0.7 - light.time * 3) < 0.62
      line = stroke(point, from, to, 0.06, 0.15)
      if is_dash { brush.fill(line, ink, strength) }
    }
    :cry(center, radius, strength) => {
      behind = radius - picture.ground_under(point - center).length()
      brush.fill(-behind, chalk, smoothstep(1.6, 0, behind).powi(2) * strength * 0.8)
    }
    :feather(center, angle, strength) => {
      at = (point - center).rotate(direction(angle))
      brush.fill(
        oval(at + vec2(0, at.x * at.x * 0.6), vec2(0, 0), vec2(0.55, 0.15)),
        chalk,
        strength,
      )
    }
    :prize(quill, heading) => plume.paint(edit brush, point - quill, heading)
  }

  brush.paint
}

// The ring fills with red from its near side, and closes just as the alarm goes up.
fn paint_ring(edit brush: Brush, from_center: Vec2, suspicion: F32) {
  off_ring = (from_center.length() - ring_radius).abs()
  around = from_center.x.atan2(from_center.y).abs() / (tau / 2)
  brush.fill(off_ring - 0.05 - brush.pixel * 0.3, chalk, 0.55)
  if around < suspicion {
    brush.fill(off_ring - 0.48, ink, 0.9)
    brush.fill(off_ring - 0.28, danger)
  }
}
