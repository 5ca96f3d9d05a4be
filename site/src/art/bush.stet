// Saltbush and spinifex. Each stands on just the ground that it hides.
import shading {
  Quad, Rgba, Vec2, direction, floor, fract, mix, noise, saturate, sin, smoothstep, sqrt, srgb,
  vec2,
}
import ../life/scrub { Bush }
import ./brush { Brush, coverage, disc, oval, scatter }
import ./light { Light }
import ./picture { squash }

const leaf_dark = srgb(0x1f3533)
const leaf_mid = srgb(0x587f73)
const leaf_pale = srgb(0xa9c4ad)
const spine_dark = srgb(0x2f3a22)
const spine_pale = srgb(0xb3bb72)

const clumps = 15
const golden_angle: F32 = 2.4

pub fn quad(bush: Bush) -> Quad {
  Quad.square(picture.place(bush.at, bush.radius * 0.3), bush.radius * 1.35)
}

// Whether a point of the picture is inside an oval that holds all of the bush's leaves.
pub fn surrounds(bush: Bush, point: Vec2) -> Bool {
  oval((point - picture.place(bush.at)) / bush.radius, vec2(0, -0.2), vec2(1.28, 1.12)) < 0
}

pub fn color_at(bush: Bush, point: Vec2, light: Light) -> Rgba {
  // From here on, lengths are in the bush's own radius.
  upright = (point - picture.place(bush.at)) / bush.radius
  breeze = sin(light.time * 1.3 + bush.at.x * 0.2) * 0.025
  at = upright + vec2(breeze * min(upright.y, 0), 0)
  var brush = Brush { pixel: light.pixel / bush.radius }
  match bush.species {
    :saltbush => paint_saltbush(edit brush, at, bush, light)
    :spinifex => paint_spinifex(edit brush, at, bush)
  }

  brush.lit_by(light.sun)
}

// It's a heap of leafy clumps, painted from the rim inward so that the middle bulges.
fn paint_saltbush(edit brush: Brush, at: Vec2, bush: Bush, light: Light) {
  leaves = leaves_at(at * bush.grown_radius + bush.at, brush.pixel * bush.grown_radius)
  toward_sun = vec2(-light.slant.x * 0.6, -1).normalize_or_zero()
  brush.fill(oval(at, vec2(0, 0), vec2(0.9, squash * 0.9)) + (leaves - 0.5) * 0.15, leaf_dark)
  for k in 0..clumps {
    outward = direction(F32(k) * golden_angle + bush.at.x) * sqrt(1 - F32(k + 1) / clumps)
    center = outward * vec2(0.72, 0.58) + vec2(0, -0.2)
    radius = 0.3 + fract(F32(k) * 0.37 + bush.at.y * 0.3) * 0.1
    facing = (at - center).dot(toward_sun) / radius * 0.36 + outward.dot(toward_sun) * 0.2
    shade = 0.4 + facing + (leaves - 0.45) * 0.5
    color = leaf_dark
      .mix(leaf_mid, smoothstep(0, 0.55, shade))
      .mix(leaf_pale, smoothstep(0.55, 1.1, shade))
    brush.fill(disc(at, center, radius) + 0.07 - leaves * 0.16, color)
  }
}

// Three layers of small leaves, each on a grid of its own. The result is 0 between leaves, and
// otherwise says how pale the top one is.
fn leaves_at(at: Vec2, pixel: F32) -> F32 {
  var paleness: F32 = 0
  for layer in 0..3 {
    on_grid = at.rotate(direction(F32(layer) * 1.1)) * 2.3
    square = on_grid.map(floor)
    on_leaf = (on_grid - square - 0.5).rotate(direction(scatter(square) * 6))
    leaf = coverage(oval(on_leaf, Vec2.zero(), vec2(0.48, 0.27)), pixel * 2.3)
    paleness = mix(paleness, 0.3 + F32(layer) * 0.17 + scatter(square, 1) * 0.36, leaf)
  }

  paleness
}

// It's three rings of spines, each paler at the tips.
fn paint_spinifex(edit brush: Brush, at: Vec2, bush: Bush) {
  brush.fill(oval(at, vec2(0, 0.05), vec2(0.85, squash * 0.8)), spine_dark)
  for ring in 0..3 {
    from_root = (at - vec2(0, 0.1 + F32(ring) * 0.13)) * vec2(1, if at.y > 0.2 { 1.6 } else { 0.9 })
    angle = from_root.x.atan2(-from_root.y)
    spine = noise(vec2(angle * (17 - F32(ring) * 4), bush.at.x + F32(ring) * 5))
    reach = (1.2 - F32(ring) * 0.25) * mix(0.62, 1, spine)
    tip = saturate(from_root.length() / reach)
    color =
      spine_dark.mix(spine_pale, tip * tip * (0.3 + spine * 0.7) * smoothstep(4, 1, angle.abs()))
    brush.fill((from_root.length() - reach) * 0.5, color)
  }
}
