// The shape of the field. Places on it are in paces, from its far left corner, and y comes toward
// the viewer. For the ledger it's divided into square patches.
import shading { Vec2, noise, smoothstep, vec2 }
import ../rules/ledger { Seeds }
import ../rules/sight { Distance, Point }

pub const width = 128
pub const depth = 80
pub const patch_width = 2
pub const columns = width / patch_width
pub const rows = depth / patch_width
pub const patch_count = columns * rows

// The fox starts here.
pub const den = vec2(27, 63)

// Lines of sight are traced in sixteenths of a pace.
const sight_units = 16

pub fn keep_inside(at: Vec2, border: F32 = 0.5) -> Vec2 {
  at.max(vec2(border, border)).min(vec2(width - border, depth - border))
}

pub fn contains(at: Vec2) -> Bool { 0 <= at.x < width and 0 <= at.y < depth }

// The patch that's under a place, or the nearest one if the place is outside the field.
pub fn patch_at(at: Vec2) -> Size {
  claim result < patch_count
  claim if contains(at) {
    is_in_strip(at.x, result % columns) and is_in_strip(at.y, result / columns)
  }

  column = (at.x / patch_width).to_int_clamped(0, columns - 1)
  row = (at.y / patch_width).to_int_clamped(0, rows - 1)
  prove (row * columns + column) % columns == column and (row * columns + column) / columns == row
  row * columns + column
}

// The thousandth of a pace allows for rounding.
spec fn is_in_strip(paces: F32, strip: Int) -> Bool {
  -0.001 <= F64(paces) - F64(strip) * patch_width <= patch_width + 0.001
}

pub fn patch_center(patch: Size) -> Vec2 {
  vec2(F32(patch % columns) + 0.5, F32(patch / columns) + 0.5) * patch_width
}

// How many seeds a patch ripens without rain. The grass grows in drifts, and thins out at the
// edges.
pub fn fertility(patch: Size) -> Seeds {
  at = patch_center(patch)
  drifts = noise(at * vec2(0.045, 0.08) + 3.7) * 0.7 + noise(at * 0.21) * 0.3
  to_edge = min(min(at.x, width - at.x), min(at.y, depth - at.y))
  ((2.5 + smoothstep(0.25, 0.7, drifts) * 9) * smoothstep(-2, 7, to_edge)).to_int_clamped(0, 11)
}

pub fn to_point(at: Vec2) -> Point {
  claim if contains(at) {
    (F64(result.x) / 16 - F64(at.x)).abs() <= 0.032
      and (F64(result.y) / 16 - F64(at.y)).abs() <= 0.032
  }

  scaled = (at * sight_units).map(shading.round)
  Point { x: scaled.x.to_int_clamped(-4000, 4000), y: scaled.y.to_int_clamped(-4000, 4000) }
}

pub fn from_point(point: Point) -> Vec2 { vec2(F32(point.x), F32(point.y)) / sight_units }

pub fn to_distance(paces: F32) -> Distance {
  claim if 0 <= paces <= width { (F64(result) / 16 - F64(paces)).abs() <= 0.032 }

  (paces * sight_units).round().to_int_clamped(0, 4000)
}

pub fn from_distance(distance: Distance) -> F32 { F32(distance) / sight_units }
