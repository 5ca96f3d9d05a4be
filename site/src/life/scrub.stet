// The bushes, which are all that a fox has to hide behind.
import shading { Vec2, vec2 }
import ../rules/sight { Cover }
import ./land

const growing_speed: F32 = 6

pub type Species = saltbush | spinifex

pub data Bush { at: Vec2, radius: F32, grown_radius: F32, species: Species }

pub fn Bush.cover(self) -> Cover {
  Cover { center: land.to_point(@at), radius: land.to_distance(@radius) }
}

pub type Scrub { pub readonly bushes: List<Bush> = [], pub readonly cover: List<Cover> = [] }
  // Lines of sight meet every bush and nothing else, where it stands and at the size it has now.
  claim @cover.size == @bushes.size and every k, bush in @bushes {
    @cover[k] == Cover { center: land.to_point(bush.at), radius: land.to_distance(bush.radius) }
  }

// Each is an x, a y and a radius. They're laid out to leave lanes of shadow from the edges inward.
const first_bushes: [(F32, F32, F32); _] = [
  (9, 12, 2.6), (5, 15, 1.6), (30, 7, 2), (47, 15, 2.4), (51, 12, 1.4), (70, 7, 1.8),
  (76, 19, 2.7), (80, 22, 1.5), (102, 12, 2.2), (120, 22, 2.5), (9, 37, 2), (29, 32, 2.8),
  (33, 35, 1.5), (60, 30, 1.9), (72, 44, 2.3), (99, 38, 2.1), (116, 45, 2.9), (112, 48, 1.5),
  (12, 62, 3), (8, 65, 1.7), (35, 53, 1.9), (50, 56, 2.6), (54, 58, 1.4), (83, 61, 1.7),
  (37, 75, 2.3), (68, 73, 2.1), (99, 71, 2.8), (104, 73, 1.6), (122, 67, 1.9), (51, 42, 1.3),
  (94, 54, 1.5), (79, 36, 1.2), (49, 31, 1.2),
]

pub fn Scrub.new() -> Scrub {
  var scrub = Scrub {}
  for (x, y, radius) in first_bushes { scrub.add(vec2(x, y), radius) }
  scrub.step(1)
  scrub
}

pub fn Scrub.add(edit self, at: Vec2, grown_radius: F32) {
  bush = Bush {
    at,
    radius: 0.3,
    grown_radius,
    species: if grown_radius < 1.85 { :spinifex } else { :saltbush },
  }

  @bushes.push(bush)
  @cover.push(bush.cover())
}

pub fn Scrub.remove(edit self, index: Size) {
  _ = @bushes.remove(index)
  _ = @cover.remove(index)
}

pub fn Scrub.step(edit self, seconds: F32) {
  for index in 0..@bushes.size {
    edit bush = @bushes[index]
    if bush.radius == bush.grown_radius { continue }
    bush.radius = min(bush.radius + growing_speed * seconds, bush.grown_radius)
    @cover[index] = bush.cover()
  }
}

// Whether a place is inside a bush, or within `gap` of one.
pub fn Scrub.is_near(self, at: Vec2, gap: F32) -> Bool {
  @bushes.any(bush => (bush.at - at).length_squared() < (bush.radius + gap).powi(2))
}
