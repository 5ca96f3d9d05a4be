// The bushes, which are all that a fox has to hide behind.
import shading { Vec2, vec2 }
import ../rules/sight { Cover }
import ./land

pub type Species = saltbush | spinifex

pub data Bush { at: Vec2, radius: F32, species: Species }

pub fn Bush.cover(self) -> Cover {
  Cover { center: land.to_point(@at), radius: land.to_distance(@radius) }
}

// `cover` has the same bushes, as lines of sight meet them.
pub type Scrub { pub readonly bushes: List<Bush> = [], pub readonly cover: List<Cover> = [] }

// Each is an x, a y and a radius. They're laid out to leave lanes of shadow from the edges inward.
const first_bushes: [(F32, F32, F32); _] = [
  (9, 12, 2.6), (13, 15, 1.6), (30, 7, 2), (47, 15, 2.4), (51, 12, 1.4), (70, 6, 1.8),
  (83, 19, 2.7), (87, 22, 1.5), (108, 8, 2.2), (121, 22, 2.5), (6, 40, 2), (28, 33, 2.8),
  (32, 36, 1.5), (57, 34, 1.7), (71, 41, 2.3), (97, 39, 1.9), (116, 47, 2.9), (112, 50, 1.5),
  (15, 63, 3), (20, 66, 1.7), (37, 54, 1.9), (53, 60, 2.6), (57, 62, 1.4), (84, 60, 1.8),
  (39, 75, 2.3), (72, 74, 2.1), (97, 72, 2.8), (102, 74, 1.6), (122, 69, 1.9),
]

pub fn Scrub.new() -> Scrub {
  var scrub = Scrub {}
  for (x, y, radius) in first_bushes { scrub.add(vec2(x, y), radius) }
  scrub
}

fn Scrub.add(edit self, at: Vec2, radius: F32) {
  bush = Bush { at, radius, species: if radius < 1.85 { :spinifex } else { :saltbush } }
  @bushes.push(bush)
  @cover.push(bush.cover())
}

// Whether a place is inside a bush, or within `gap` of one.
pub fn Scrub.is_near(self, at: Vec2, gap: F32) -> Bool {
  @bushes.any(bush => (bush.at - at).length_squared() < (bush.radius + gap).powi(2))
}
