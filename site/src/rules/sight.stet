// Lines of sight, in whole numbers so that they're exact. They're traced along the ground, from the
// foot of a sentry's tree, and only scrub can break them.

pub type Coordinate = Int where -4000 <= it <= 4000
pub type Distance = Int where 0 <= it <= 4000

pub data Point { x: Coordinate, y: Coordinate }

// A round clump of scrub that nobody can see into or through.
pub data Cover { center: Point, radius: Distance }

pub data Eye { at: Point, reach: Distance }

pub fn Eye.sees(self, target: Point, scrub: [Cover]) -> Bool {
  claim result == has_clear_view(self, target, scrub)

  (x, y) = (Int(target.x) - @at.x, Int(target.y) - @at.y)
  x * x + y * y <= Int(@reach) * @reach and not scrub.any(cover => cover.blocks(@at, target))
}

// It's enough to try the point of the line that's nearest to the cover's center.
fn Cover.blocks(self, from: Point, to: Point) -> Bool {
  claim result == passes_through(self, from, to)

  (line_x, line_y) = (Int(to.x) - from.x, Int(to.y) - from.y)
  (center_x, center_y) = (Int(@center.x) - from.x, Int(@center.y) - from.y)
  length = line_x * line_x + line_y * line_y
  along = line_x * center_x + line_y * center_y
  clearance = center_x * center_x + center_y * center_y - Int(@radius) * @radius
  proof nearest_point_decides(self, from, to, length, along, clearance)
  dips_below_zero(length, along, clearance)
}

fn dips_below_zero(length: Int, along: Int, clearance: Int) -> Bool {
  claim result == (parabola(length, along, clearance, lowest_point(length, along)) < 0)

  if along <= 0 { return clearance < 0 }
  if along >= length { return length - 2 * along + clearance < 0 }
  clearance * length < along * along
}

// ## What it means to see

// The target is within reach, and no point on the way to it is inside any cover.
pub spec fn has_clear_view(eye: Eye, target: Point, scrub: [Cover]) -> Bool {
  (x, y) = (Int(target.x) - eye.at.x, Int(target.y) - eye.at.y)
  x * x + y * y <= Int(eye.reach) * eye.reach
    and every cover in scrub { not passes_through(cover, eye.at, target) }
}

spec data Fraction { part: Int, whole: Int }

spec fn passes_through(cover: Cover, from: Point, to: Point) -> Bool {
  opaque
  any way: Fraction {
    0 <= way.part <= way.whole and is_inside(cover, from, to, way)
  }
}

// Whether the point that's this fraction of the way along a line is inside the cover. Lengths are
// multiplied by the fraction's denominator, to keep them whole.
spec fn is_inside(cover: Cover, from: Point, to: Point, way: Fraction) -> Bool {
  x = (Int(to.x) - from.x) * way.part - (Int(cover.center.x) - from.x) * way.whole
  y = (Int(to.y) - from.y) * way.part - (Int(cover.center.y) - from.y) * way.whole
  x * x + y * y < Int(cover.radius) * cover.radius * way.whole * way.whole
}

// ## Why the nearest point decides

// Along a line, the squared distance to the cover's center, less its squared radius, is a parabola.
spec fn parabola(length: Int, along: Int, clearance: Int, way: Fraction) -> Int {
  length * way.part * way.part
    - 2 * along * way.part * way.whole
    + clearance * way.whole * way.whole
}

spec fn lowest_point(length: Int, along: Int) -> Fraction {
  if along <= 0 { return Fraction { part: 0, whole: 1 } }
  if along >= length { return Fraction { part: 1, whole: 1 } }
  Fraction { part: along, whole: length }
}

proof fn nothing_is_lower(length: Int, along: Int, clearance: Int, way: Fraction) {
  require length >= 0 and 0 <= way.part <= way.whole
  require parabola(length, along, clearance, lowest_point(length, along)) >= 0
  claim parabola(length, along, clearance, way) >= 0

  (part, whole) = (way.part, way.whole)
  if along <= 0 {
    // The center is behind the eye, so no term of the parabola is negative.
    prove length * part * part >= 0 and along * part * whole <= 0 and clearance * whole * whole >= 0
  } else if along >= length {
    prove (whole - part) * (2 * along * whole - length * (whole + part)) >= 0
  } else {
    // Completing the square makes `length` times the parabola the sum of the last two of these.
    prove clearance * length - along * along >= 0
    prove (clearance * length - along * along) * whole * whole >= 0
    prove (length * part - along * whole) * (length * part - along * whole) >= 0
  }
}

proof fn nearest_point_decides(
  cover: Cover,
  from: Point,
  to: Point,
  length: Int,
  along: Int,
  clearance: Int,
) {
  spec (line_x, line_y) = (Int(to.x) - from.x, Int(to.y) - from.y)
  spec (center_x, center_y) = (Int(cover.center.x) - from.x, Int(cover.center.y) - from.y)

  require length == line_x * line_x + line_y * line_y
  require along == line_x * center_x + line_y * center_y
  require clearance == center_x * center_x + center_y * center_y - Int(cover.radius) * cover.radius

  claim passes_through(cover, from, to)
    == (parabola(length, along, clearance, lowest_point(length, along)) < 0)

  prove every way: Fraction {
    is_inside(cover, from, to, way) == (parabola(length, along, clearance, way) < 0)
  }

  nearest = lowest_point(length, along)
  if parabola(length, along, clearance, nearest) >= 0 {
    prove every way: Fraction {
      if 0 <= way.part <= way.whole { parabola(length, along, clearance, way) >= 0 }
    } by {
      nothing_is_lower(length, along, clearance, way)
    }
  }
}
