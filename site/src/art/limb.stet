// A dead tree is drawn as a few dozen tapering limbs.
import shading { Quad, Rgba, Vec2, direction, mix, noise, saturate, smoothstep, srgb, step, vec2 }
import ../life/dice { Dice }
import ../life/grove { Tree }
import ./brush { Brush, stroke }
import ./light { Light }
import ./picture

const charred = srgb(0x2a1c1e)
const weathered = srgb(0xa79a94)

const trunk_joints = 6

// The ends are measured from the foot of the tree, with y running down.
pub data Limb { foot: Vec2, from: Vec2, to: Vec2, from_radius: F32, to_radius: F32 }

// The trunk zigzags up to the perch, and throws out a bough at each bend.
pub fn limbs_of(tree: Tree) -> List<Limb> {
  var dice = Dice(u32.wrap(tree.id + 40)), limbs = List<Limb>()
  top = vec2(tree.under_perch().x - tree.at.x, -tree.height())
  var below = Limb {
    foot: tree.at,
    from: vec2(0, 0),
    to: vec2(0, 0),
    from_radius: 0,
    to_radius: 0.6,
  }

  for joint in 1..=trunk_joints {
    rise = F32(joint) / trunk_joints
    side: F32 = if (joint + tree.id) % 2 == 0 { 1 } else { -1 }
    bend = if joint == trunk_joints { 0 } else { side * dice.between(0.05, 0.45) }
    below = below.continued_to(top * rise + vec2(bend, 0), mix(0.46, 0.1, rise))
    limbs.push(below)
    if 1 < joint < trunk_joints {
      heading = vec2(side * dice.between(0.7, 1.1), -0.55).normalize_or_zero()
      stub = Limb { ..below, to_radius: below.to_radius * 0.8 }
      add_bough(edit limbs, edit dice, stub, heading * mix(2.3, 0.5, rise), 3)
    }
  }

  limbs.map(limb => limb.scaled(tree.growth()))
}

fn add_bough(edit limbs: List<Limb>, edit dice: Dice, parent: Limb, span: Vec2, forks: Int) {
  limb = parent.continued_to(parent.to + span, max(parent.to_radius * 0.62, 0.035))
  limbs.push(limb)
  if forks == 0 { return }

  // Dead gums reach upward at their ends.
  onward = span.mix(vec2(0, -span.length()), 0.22) * 0.8
  turn = dice.between(-0.55, 0.55)
  add_bough(edit limbs, edit dice, limb, onward.rotate(direction(turn)), forks - 1)
  if dice.chance(0.65) {
    aside = onward.rotate(direction(turn - shading.sign(turn) * 0.95)) * 0.8
    add_bough(edit limbs, edit dice, limb, aside, forks / 2)
  }
}

fn Limb.continued_to(self, to: Vec2, to_radius: F32) -> Limb {
  Limb { foot: @foot, from: @to, to, from_radius: @to_radius, to_radius }
}

fn Limb.scaled(self, scale: F32) -> Limb {
  Limb {
    foot: @foot,
    from: @from * scale,
    to: @to * scale,
    from_radius: @from_radius * scale,
    to_radius: @to_radius * scale,
  }
}

pub fn Limb.quad(self, light: Light) -> Quad {
  foot = picture.place(@foot)
  Quad.stroke(foot + @from, foot + @to, @from_radius + light.pixel)
}

// How far a point of the picture is from the limb. It's negative inside it.
pub fn Limb.gap_to(self, point: Vec2) -> F32 {
  stroke(point - picture.place(@foot), @from, @to, @from_radius, @to_radius)
}

pub fn Limb.color_at(self, point: Vec2, light: Light) -> Rgba {
  (at, shape) = (point - picture.place(@foot), @gap_to(point))

  // It's shaded as an endless cylinder, so that no seam shows where limbs meet.
  along = (@to - @from).normalize_or_zero()
  across = (at - @from).dot(along.perpendicular()) / max(@from_radius, 0.01)
  sunward = across * along.perpendicular().dot(vec2(-shading.clamp(light.slant.x * 2, -1, 1), -0.6))
  grain = noise(vec2(across * 3.5, at.y * 0.9))
  var brush = Brush { pixel: light.pixel }
  bark = charred.mix(
    weathered,
    saturate(smoothstep(-0.3, 1, sunward) * (0.35 + grain * 0.7) + grain * 0.06),
  )

  // The foot of the trunk is cut off where it enters the ground.
  brush.fill(max(shape, at.y - 0.22 + at.x * at.x * 0.3 * step(-1, at.y)), bark)
  brush.lit_by(light.sun)
}
