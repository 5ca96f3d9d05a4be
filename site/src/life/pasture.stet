// The part of the field that the flock is working. It creeps toward richer ground, and the birds
// that it leaves on bare earth fly over the others to its front, so the whole flock rolls along.
import shading { Vec2, smoothstep, vec2 }
import ../rules/ledger { Seeds }
import ./dice { Dice }
import ./grove { Grove }
import ./land

pub const radius: F32 = 28
const border: F32 = 20
const creeping_speed: F32 = 0.9
const fleeing_speed: F32 = 11
const seconds_between_surveys: F32 = 3

pub type Pasture {
  pub readonly center: Vec2,
  goal: Vec2,
  speed: F32 = creeping_speed,
  wait: F32 = 0,
}

pub fn Pasture.new(center: Vec2) -> Pasture { Pasture { center, goal: center } }

pub fn Pasture.step(edit self, seconds: F32, patches: [Seeds], grove: Grove) {
  @center += (@goal - @center).normalize_or_zero()
    * min(@speed * seconds, (@goal - @center).length())
  @wait -= seconds
  if @wait > 0 { return }
  (@speed, @wait) = (creeping_speed, seconds_between_surveys)
  @goal = best_ground(patches, at => appeal_of_trees(grove, at) - (at - @center).length() * 0.05)
}

pub fn Pasture.flee(edit self, fox: Vec2, patches: [Seeds], grove: Grove) {
  (@speed, @wait) = (fleeing_speed, 6)
  @goal = best_ground(patches, at => {
    safety = min((at - fox).length(), 48) * 0.4
    safety + appeal_of_trees(grove, at) - (at - @center).length() * 0.08
  })
}

// The flock would rather feed where there's a tree to watch from.
fn appeal_of_trees(grove: Grove, at: Vec2) -> F32 {
  nearest = grove.trees.map(tree => (tree.at - at).length()).min() else return 0
  smoothstep(30, 10, nearest) * 2
}

// The place with the most seeds around it, once `preference` has been added.
fn best_ground(patches: [Seeds], preference: fn(Vec2) -> F32) -> Vec2 {
  (columns, rows) = (13, 7)
  span = vec2(land.width, land.depth) - border * 2
  places = List.filled_by(columns * rows, k => {
    vec2(F32(k % columns) / F32(columns - 1), F32(k / columns) / F32(rows - 1)) * span + border
  })

  places.max_by(at => richness(patches, at) + preference(at)) else panic("there are always places")
}

// The average number of seeds in a patch around a place.
fn richness(patches: [Seeds], at: Vec2) -> F32 {
  var total = 0
  for k in 0..49 {
    total += patches[land.patch_at(at + vec2(F32(k % 7 - 3), F32(k / 7 - 3)) * 4.2)]
  }

  F32(total) / 49
}

pub fn Pasture.any_spot(self, edit dice: Dice) -> Vec2 {
  offset = dice.near(Vec2.zero(), radius * 0.8) + dice.near(Vec2.zero(), radius * 0.3)
  @center + offset * vec2(1.2, 0.9)
}

pub fn Pasture.has_left_behind(self, at: Vec2) -> Bool { (at - @center).length() > radius * 1.45 }
