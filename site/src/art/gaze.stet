// The shape of the ground that one bird can see, traced from the same eye and the same cover as the
// rules use. This paints nothing: gold.stet colors the sentries' gazes, and mauve.stet the
// feeders'.
import shading { Quad, Vec2, saturate, vec2 }
import ../life/land
import ../life/scrub { Scrub }
import ../rules/sight { Cover, Eye }
import ./picture

pub data Circle { center: Vec2, radius: F32 }

// The scrub within its reach is the part of a shared list from `first_bush` up to `end_bush`.
pub data Gaze { reach: Circle, first_bush: u16, end_bush: u16 }

pub fn Gaze.of(eye: Eye, scrub: Scrub, edit bushes: List<Circle>) -> Gaze {
  reach = Circle { center: land.from_point(eye.at), radius: land.from_distance(eye.reach) }
  first_bush = u16(bushes.size)
  bushes.extend(scrub.cover.map(circle_of).filter(bush => bush.touches(reach)))
  Gaze { reach, first_bush, end_bush: u16(bushes.size) }
}

fn circle_of(cover: Cover) -> Circle {
  Circle { center: land.from_point(cover.center), radius: land.from_distance(cover.radius) }
}

fn Circle.touches(self, other: Circle) -> Bool {
  (@center - other.center).length() < @radius + other.radius
}

pub fn Gaze.quad(self) -> Quad {
  Quad.rectangle(picture.place(@reach.center), picture.place(vec2(2, 2) * (@reach.radius + 0.5)), 0)
}

// How far inside the view a place is. It's negative in a shadow, and none well out of reach.
pub fn Gaze.depth_at(self, at: Vec2, bushes: [Circle]) -> F32? {
  line = at - @reach.center
  var inside = @reach.radius - line.length()
  if inside < -0.5 { return none }
  for k in @first_bush..@end_bush {
    if bushes.get(k) is some(bush) {
      inside = min(inside, clearance(line, bush.center - @reach.center, bush.radius))
    }
  }

  inside
}

// How far the end of a line of sight is from a bush's shadow. It's negative inside the shadow.
fn clearance(line: Vec2, center: Vec2, radius: F32) -> F32 {
  along = saturate(line.dot(center) / max(line.length_squared(), 1e-4))
  ((line * along - center).length() - radius) / max(along, 0.05)
}
