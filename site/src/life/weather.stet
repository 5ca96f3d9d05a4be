// Passing showers. Ground that's been rained on flowers and sets seed, which draws the flock.
import shading { Vec2, mix, saturate, smoothstep, vec2 }
import ../rules/ledger { Ledger }
import ./dice { Dice }
import ./land

pub const shower_radius: F32 = 13
const shower_seconds: F32 = 9
const seconds_to_dry: F32 = 60
const seconds_between_showers: F32 = 85
const wind = vec2(0.7, 0.1)

pub data Shower { at: Vec2, age: F32 = 0 }

// How hard it's raining, from 0 to 1.
pub fn Shower.strength(self) -> F32 {
  smoothstep(0, 0.8, @age) * smoothstep(shower_seconds, shower_seconds - 2, @age)
}

// Both of these run from 0 to 1, and the bloom follows the damp.
pub data Soil { damp: F32 = 0, bloom: F32 = 0 }

// `soil` has an item for each patch. `wait` is the seconds until a shower comes by itself.
pub type Weather {
  pub readonly showers: List<Shower> = [],
  pub readonly soil: List<Soil> = List.filled(land.patch_count, Soil {}),
  wait: F32 = 30,
  next_row: Size = 0,
  dice: Dice,
}

pub fn Weather.new(seed: u32) -> Weather { Weather { dice: Dice(seed) } }

pub fn Weather.start_shower(edit self, at: Vec2) {
  @showers.push(Shower { at })
  @wait = seconds_between_showers
}

pub fn Weather.step(edit self, seconds: F32, edit ledger: Ledger) {
  claim ledger.has_only_ripened(old ledger)

  @wait -= seconds
  if @wait <= 0 {
    @start_shower(vec2(@dice.between(10, land.width - 20), @dice.between(15, land.depth - 15)))
  }

  for edit shower in @showers {
    shower.at += wind * seconds
    shower.age += seconds
  }

  @showers.retain(shower => shower.age < shower_seconds)

  // Soil changes slowly, so the rows take turns.
  for column in 0..land.columns {
    @tend(@next_row * land.columns + column, seconds * land.rows, edit ledger)
  }

  @next_row = (@next_row + 1) % land.rows
}

fn Weather.tend(edit self, patch: Size, seconds: F32, edit ledger: Ledger) {
  rain = @showers.sum(shower => {
    shower.strength() * smoothstep(
      shower_radius * 1.15,
      shower_radius * 0.5,
      (shower.at - land.patch_center(patch)).length(),
    )
  })

  edit soil = @soil[patch]
  soil.damp = saturate(soil.damp + (rain * 0.25 - 1 / seconds_to_dry) * seconds)
  soil.bloom = mix(soil.bloom, soil.damp, saturate(seconds * 0.2))
  if @dice.chance(soil.bloom * seconds) { ledger.ripen(patch) }
}
