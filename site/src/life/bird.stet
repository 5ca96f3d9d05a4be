// One cockatoo's body: how it walks, flies and holds itself. What it chooses to do is up to the
// flock.
import math { tau }
import shading { Vec2, mix, saturate, sign }
import ./grove { Tree }

const walking_speed: F32 = 1.1
const flying_speed: F32 = 13
const wheeling_speed: F32 = 20
const seconds_to_regrow_tail: F32 = 90

// A startled bird has an alarm on its way to it, and then wheels overhead with the rest.
pub type Activity = feeding | flying | volunteering | watching | startled | wheeling

// How a bird holds itself. `facing` runs from -1 (left) to 1 (right). `beat` is the angle that its
// wings or legs have reached in their cycle. The rest run from 0 to 1.
pub data Pose {
  facing: F32 = 1,
  bow: F32 = 1,
  crest: F32 = 0,
  spread: F32 = 0,
  beat: F32 = 0,
  tail: F32 = 1,
}

// `wait` is the seconds until its next decision, and `hunger` is how much of its next seed it has
// digested. It's relaxed if it could see a sentry when it last looked.
pub data Bird {
  at: Vec2,
  height: F32 = 0,
  velocity: Vec2 = Vec2.zero(),
  goal: Vec2,
  goal_height: F32 = 0,
  activity: Activity = :feeding,
  wait: F32 = 0,
  hunger: F32 = 0,
  is_looking_up: Bool = false,
  is_relaxed: Bool = false,
  pose: Pose = Pose {},
}

// It's on a perch, or on its way up to one. It's only on watch once it has landed.
pub spec fn Bird.is_on_duty(self) -> Bool { @activity is :volunteering | :watching }

pub spec fn Bird.is_frightened(self) -> Bool { @activity is :startled | :wheeling }

pub fn Bird.fly_to(edit self, goal: Vec2) { (@activity, @goal, @goal_height) = (:flying, goal, 0) }

pub fn Bird.fly_to_top_of(edit self, tree: Tree) {
  (@activity, @goal, @goal_height) = (:volunteering, tree.under_perch(), tree.height())
}

pub fn Bird.has_arrived(self) -> Bool {
  (@goal - @at).length_squared() < 0.01 and (@goal_height - @height).abs() < 0.25
}

pub fn Bird.land(edit self, activity: Activity) {
  (@activity, @at, @height, @velocity) = (activity, @goal, @goal_height, Vec2.zero())
}

pub fn Bird.move(edit self, seconds: F32) {
  claim @activity == old @activity

  match @activity {
    :feeding => @walk()
    :flying | :volunteering => @fly(flying_speed, seconds)
    :wheeling => @fly(wheeling_speed, seconds)
    :watching | :startled => @velocity = Vec2.zero()
  }

  @at += @velocity * seconds
  @hold_pose(seconds)
}

fn Bird.walk(edit self) {
  way = @goal - @at
  is_still = @is_looking_up or way.length_squared() < 0.01
  @velocity = if is_still { Vec2.zero() } else { way * (walking_speed / way.length()) }
}

// It climbs while it has far to go, and slows and sinks as it gets there.
fn Bird.fly(edit self, top_speed: F32, seconds: F32) {
  way = @goal - @at
  distance = way.length()
  wanted = way * (min(top_speed, distance * 2 + 0.6) / max(distance, 0.01))
  @velocity = @velocity.mix(wanted, seconds * 5)
  @height =
    mix(@height, @goal_height + min(distance * 0.4, 4.5 - @goal_height * 0.3), seconds * 3.5)
}

fn Bird.hold_pose(edit self, seconds: F32) {
  is_flying = @activity is :flying | :volunteering | :wheeling
  is_bowed = @activity == :feeding and not @is_looking_up
  edit pose = @pose
  if @velocity.x.abs() > 0.3 { pose.facing = sign(@velocity.x) }
  pose.bow = ease(pose.bow, is_bowed, seconds * 9)
  pose.crest = ease(pose.crest, not is_flying and not is_bowed, seconds * 6)
  pose.spread = ease(pose.spread, is_flying, seconds * 10)
  pose.tail = saturate(pose.tail + seconds / seconds_to_regrow_tail)
  pose.beat = (pose.beat + seconds * (if is_flying { 19 } else { @velocity.length() * 11 })) % tau
}

fn ease(amount: F32, is_wanted: Bool, rate: F32) -> F32 {
  mix(amount, if is_wanted { 1 } else { 0 }, saturate(rate))
}
