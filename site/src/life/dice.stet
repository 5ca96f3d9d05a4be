// Chance, in the shapes that the animals need it. The same seed always gives the same world.
import math { tau }
import shading { Vec2, direction, mix, sqrt }

pub type Dice { rolls: u32 }

pub fn Dice.new(seed: u32) -> Dice { Dice { rolls: seed *% 7_368_787 } }

fn Dice.roll(edit self) -> F32 {
  @rolls = @rolls +% 1
  shading.random(@rolls)
}

pub fn Dice.chance(edit self, probability: F32) -> Bool { @roll() < probability }

pub fn Dice.between(edit self, low: F32, high: F32) -> F32 { mix(low, high, @roll()) }

pub fn Dice.below(edit self, count: Size) -> Size {
  require count > 0

  (@roll() * F32(count)).to_int_clamped(0, count - 1)
}

pub fn Dice.near(edit self, center: Vec2, radius: F32) -> Vec2 {
  center + direction(@roll() * tau) * (sqrt(@roll()) * radius)
}
