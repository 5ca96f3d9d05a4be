// Finds the point that's clearest of some circles. It's exact, so it misses no gap between them,
// however thin.
import ./sight { Distance, Point }

pub data Circle { center: Point, radius: Distance }

// A rectangle, with its edges.
pub data Area { low: Point, high: Point } where low.x <= high.x and low.y <= high.y

pub spec fn Area.has(self, point: Point) -> Bool {
  @low.x <= point.x <= @high.x and @low.y <= point.y <= @high.y
}

pub fn squared_distance(a: Point, b: Point) -> Int {
  (x, y) = (Int(a.x) - b.x, Int(a.y) - b.y)
  x * x + y * y
}

// This is positive just outside all of the circles. If they're all one size, it grows with the
// distance from the nearest.
pub fn clearance(point: Point, circles: [Circle]) -> Int {
  circles.map(circle => circle.clearance(point)).min() else Int.max_value()
}

fn Circle.clearance(self, point: Point) -> Int {
  squared_distance(point, @center) - Int(@radius) * @radius
}

pub fn Area.clearest(self, circles: [Circle]) -> Point {
  claim @has(result)
  claim every point: Point {
    if @has(point) { clearance(point, circles) <= clearance(result, circles) }
  }

  @improve_on(@low, circles)
}

// It halves the area again and again, and skips any part that has nothing better than `best`.
fn Area.improve_on(self, best: Point, circles: [Circle]) -> Point {
  claim result == best or @has(result)
  claim clearance(best, circles) <= clearance(result, circles)
  claim every point: Point {
    if @has(point) { clearance(point, circles) <= clearance(result, circles) }
  }

  if @most_clearance(circles) <= clearance(best, circles) { return best }
  if @low == @high { return @low }
  (a, b) = @halves()
  (likelier, other) = if a.most_clearance(circles) >= b.most_clearance(circles) {
    (a, b)
  } else {
    (b, a)
  }

  other.improve_on(likelier.improve_on(best, circles), circles)
}

fn Area.most_clearance(self, circles: [Circle]) -> Int {
  claim every point: Point {
    if @has(point) { clearance(point, circles) <= result }
  }

  claim if @low == @high { result == clearance(@low, circles) }

  circles.map(circle => circle.clearance(@farthest_from(circle.center))).min() else Int.max_value()
}

fn Area.farthest_from(self, from: Point) -> Point {
  claim @has(result)
  claim every point: Point {
    if @has(point) {
      squared_distance(point, from) <= squared_distance(result, from)
    }
  }

  Point {
    x: if Int(from.x) - @low.x > Int(@high.x) - from.x { @low.x } else { @high.x },
    y: if Int(from.y) - @low.y > Int(@high.y) - from.y { @low.y } else { @high.y },
  }
}

fn Area.halves(self) -> (Area, Area) {
  proved require @low != @high

  (width, depth) = (Int(@high.x) - @low.x, Int(@high.y) - @low.y)
  if width >= depth {
    x = @low.x + width / 2
    (Area { ..self, high: Point { ..@high, x } }, Area { ..self, low: Point { ..@low, x: x + 1 } })
  } else {
    y = @low.y + depth / 2
    (Area { ..self, high: Point { ..@high, y } }, Area { ..self, low: Point { ..@low, y: y + 1 } })
  }
}
