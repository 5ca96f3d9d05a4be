// The red earth, and the seeds on it. Each pale dot is one seed of the ledger's.
import graphics { Grid }
import shading { Rgb, Vec2, floor, modulo, noise, sin, smoothstep, srgb, vec2 }
import ../life/land
import ./brush { coverage, scatter }
import ./light { Light }
import ./picture
import ./rain
import ./verge

const oxide = srgb(0x741c16)
const ochre = srgb(0xad3a22)
const stubble = srgb(0xb9683f)
const stone = srgb(0x5e2019)
const straw = srgb(0xf0cf9a)

// A patch has a square of four by four spots where a seed can lie.
const spots_across = 4
const spot_width: F32 = 0.5

pub data Patch { seeds: F32 = 0, damp: F32 = 0, bloom: F32 = 0 }
pub Patch is vector

pub fn color_at(point: Vec2, patches: Grid<Patch>, light: Light) -> Rgb {
  at = picture.ground_under(point)
  beyond_field = (at - land.keep_inside(at)).length()
  here = patches.sample(at / vec2(land.width, land.depth), (a, b, t) => a + (b - a) * t)
    * smoothstep(3, 0, beyond_field)
  soil =
    earth(at, light).mix(stubble, smoothstep(2, 14, here.seeds) * 0.16) * (1 - here.damp * 0.45)
  seeded = soil.mix(straw, seed_at(at, patches, light) * 0.6)
  rain.paint_plants(verge.paint(seeded, at, light), at, here.bloom, light)
}

fn earth(at: Vec2, light: Light) -> Rgb {
  broad = noise(at * vec2(0.03, 0.07))
  mottle = noise(at * vec2(0.22, 0.4) + broad * 3)
  grain = noise(at * 3.1)
  ripples = sin(at.y * 4.2 + at.x * 1.1 + mottle * 9) * smoothstep(0.4, 0.8, broad)
  sand = oxide.mix(ochre, broad * 0.65 + mottle * 0.35) * (0.93 + grain * 0.14 + ripples * 0.05)
  sand.mix(stone, pebble_at(at, 1 - broad, light) * 0.7)
}

fn pebble_at(at: Vec2, stoniness: F32, light: Light) -> F32 {
  square = at.map(floor)
  center = square + vec2(scatter(square, 1), scatter(square, 2)) * 0.5 + 0.25
  radius = (scatter(square, 3) - 1 + stoniness * stoniness * 0.22) * 1.1
  if radius < 0.04 { 0 } else { coverage(brush.disc(at, center, radius), light.pixel) }
}

// A patch's spots are ranked in a scrambled order, and it has seeds on the first few of them.
fn seed_at(at: Vec2, patches: Grid<Patch>, light: Light) -> F32 {
  if not land.contains(at) { return 0 }
  (patch, spot) = ((at / land.patch_width).map(floor), (at / spot_width).map(floor))
  place = spot - patch * spots_across
  rank = modulo((place.y * spots_across + place.x) * 7 + floor(scatter(patch) * 16), 16)
  if rank >= patches.at(patch.x.to_int_clamped(), patch.y.to_int_clamped()).seeds { return 0 }

  center = (spot + vec2(scatter(spot, 1), scatter(spot, 2)) * 0.56 + 0.22) * spot_width
  half = shading.direction(scatter(spot, 3) * 6) * 0.04
  coverage(brush.stroke(at, center - half, center + half, 0.06, 0.035), light.pixel)
}
