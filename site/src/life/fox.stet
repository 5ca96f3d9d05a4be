// The fox's body: how it creeps, leaps and runs away.
import math { pi, tau }
import shading { Vec2, saturate, sign, sin }
import ./land

const trotting_speed: F32 = 7.5
const bolting_speed: F32 = 14
const falling_speed: F32 = 9
const leap_seconds: F32 = 0.45

pub type Gait = prowling | leaping | bolting

// `gait_seconds` is how long it has had this gait. `goal` is where it's leaping or bolting to, and
// a bolt ends within `leeway` of there. `stride` is the angle that its legs have reached in their
// cycle, and `facing` is -1 or 1.
pub data Fox {
  at: Vec2,
  height: F32 = 0,
  velocity: Vec2 = Vec2.zero(),
  gait: Gait = :prowling,
  gait_seconds: F32 = 0,
  goal: Vec2 = Vec2.zero(),
  leeway: F32 = 0,
  stride: F32 = 0,
  facing: F32 = 1,
}

pub fn Fox.leap_at(edit self, prey: Vec2) {
  (@gait, @gait_seconds, @goal) = (:leaping, 0, prey)
  @velocity = (prey - @at) / leap_seconds
}

pub fn Fox.has_landed(self) -> Bool { @gait == :leaping and @gait_seconds >= leap_seconds }

pub fn Fox.halt(edit self) {
  (@gait, @gait_seconds, @velocity) = (:prowling, 0, Vec2.zero())
}

pub fn Fox.bolt_to(edit self, refuge: Vec2, leeway: F32) {
  (@gait, @gait_seconds, @goal, @leeway) = (:bolting, 0, land.keep_inside(refuge), leeway)
}

// A prowling fox goes where it's led, and lies still if it isn't.
pub fn Fox.move(edit self, seconds: F32, lead: Vec2?) {
  @gait_seconds += seconds

  // An alarm may have cut a leap short.
  @height = max(@height - falling_speed * seconds, 0)
  match @gait {
    :prowling => @head_for(lead else @at, trotting_speed, seconds)
    :leaping => @height = sin(saturate(@gait_seconds / leap_seconds) * pi) * 1.7
    :bolting => @head_for(@goal, bolting_speed, seconds)
  }

  @at = land.keep_inside(@at + @velocity * seconds)
  @stride = (@stride + min(@velocity.length() * 2.2, 20) * seconds) % tau
  if @velocity.x.abs() > 0.4 { @facing = sign(@velocity.x) }
  if @gait == :bolting and (@goal - @at).length() < @leeway {
    (@gait, @gait_seconds) = (:prowling, 0)
  }
}

fn Fox.head_for(edit self, goal: Vec2, top_speed: F32, seconds: F32) {
  way = goal - @at
  @velocity =
    @velocity.mix(way.normalize_or_zero() * min(way.length() * 3, top_speed), seconds * 11)
}

// How fast it's going, from 0 when it's still to 1 at a full trot.
pub fn Fox.pace(self) -> F32 { saturate(@velocity.length() / trotting_speed) }
