// The game between the fox and the flock: who can see it, when they cry out, and what it gets away
// with. It never gets more than a tail feather.
import shading { Vec2, mix, saturate }
import ../rules/alarm { Alarm }
import ../rules/sight { Eye, Point }
import ./bird { Bird }
import ./flock { Flock }
import ./fox { Fox }
import ./land
import ./refuge { Duty }
import ./scrub { Scrub }
import ./stalker { Stalker }
import ./watch { Watch }

const leaping_distance: F32 = 3.4
const biting_distance: F32 = 1.3
const feeder_sight: F32 = 8.5
const den_radius: F32 = 2

// These are how much suspicion rises or falls in a second.
const sentry_keenness: F32 = 1.9
const feeder_keenness: F32 = 0.7
const forgetting: F32 = 0.5

// A whole crowd is no keener than one sentry and one feeder. Without this limit it would close the
// ring at once, and no glimpse of the fox could go unremarked.
const most_keenness: F32 = 2.6

// A bird that's looking out for danger. `perch` and `height` say where its head is.
pub data Witness { eye: Eye, perch: Vec2, height: F32, keenness: F32 }

// A bird cries out because it has seen the fox, or because it has been bitten.
pub type Cause = sighting | bite

pub data Outcry { alarm: Alarm, witness: Witness, cause: Cause }

// What the fox has in its mouth. On the viewer's own field a feather is a trophy, which it runs off
// with and drops. In a raid it's cargo, which has to be carried home.
pub type Mouth = empty | trophy | cargo

// `witnesses` can see the fox now. One of them cries out when `suspicion` reaches 1, so a quick
// dash across the gold can go unremarked. `feathers` counts all that have been taken, and in a raid
// `feathers_lost` counts those that an alarm has cost the fox.
pub type Hunt {
  pub readonly fox: Fox,
  pub readonly is_raid: Bool,
  pub readonly mouth: Mouth = :empty,
  pub readonly stalker: Stalker = Stalker(),
  pub readonly witnesses: List<Witness> = [],
  pub readonly suspicion: F32 = 0,
  pub readonly feathers: Int = 0,
  pub readonly feathers_home: Int = 0,
  pub readonly feathers_lost: Int = 0,
  pub readonly times_foiled: Int = 0,
  pub readonly alarms: Int = 0,
}
  claim @mouth != (if @is_raid { :trophy } else { :cargo })
  // Every feather that's taken in a raid is in the fox's mouth, in the den, or lost.
  claim if @is_raid {
    @feathers == (if @mouth == :cargo { 1 } else { 0 }) + @feathers_home + @feathers_lost
  }
  // A fox that's carrying one is neither pouncing nor running away unseen.
  claim if @is_carrying() { @fox.gait == :prowling }
  claim every method { @is_raid == old @is_raid }
  claim every pub method except [step] { @has_same_score_as(old self) }

pub fn Hunt.new(at: Vec2, is_raid: Bool = false) -> Hunt { Hunt { fox: Fox { at }, is_raid } }

pub fn Hunt.has_feather(self) -> Bool { @mouth != :empty }

pub fn Hunt.is_carrying(self) -> Bool { @mouth == :cargo }

// A fox that's leaping or bolting takes no orders.
pub fn Hunt.lead_fox(edit self, to: Vec2) {
  if @fox.gait == :prowling { @stalker = Stalker.sent_to(to) }
}

pub fn Hunt.step(
  edit self,
  seconds: F32,
  edit flock: Flock,
  watch: Watch,
  scrub: Scrub,
  duty: Duty,
) -> Outcry? {
  claim if result is some(outcry) { is_justified(outcry, @fox.at, old flock.birds, watch, scrub) }
  claim @fox.gait == :bolting or are_all_who_see(@witnesses, @fox.at, old flock.birds, watch, scrub)

  // A bite sends a feeder flying, and the hunt does nothing else to any bird.
  claim flock.birds.size == old flock.birds.size and every id, before in old flock.birds {
    identical(flock.birds[id], before)
      or (before.activity == :feeding
        and flock.birds[id].activity == :flying
        and identical(flock.birds[id].at, before.at))
  }

  claim never uses Fox.bolt_to except [Hunt.retreat]

  // No outcry is lost on its way to the flock.
  claim (result is not none) == (Hunt.bite returned some(_) or Hunt.be_spotted returned some(_))

  // Whatever the fox is doing, a ring that closes on it is answered in the same step.
  claim if @suspicion == 1 { @witnesses.is_empty() }

  claim @alarms == old @alarms + (if result is none { 0 } else { 1 })
  claim if @is_raid { @is_fair_raid_step_from(old self) }
  claim if @is_raid and result is some(outcry) and outcry.cause == :bite {
    is_seen_by_sentry(@fox.at, watch, scrub)
  }

  @stalker.stop_on_arrival(@fox.at)
  if not @is_raid { @stalker.hunt_if_idle(seconds, @fox.at, flock, watch, scrub) }
  @fox.move(seconds, @stalker.destination)
  if @mouth == :trophy and @fox.gait != :bolting { @mouth = :empty }
  @look_for_fox(seconds, flock, watch, scrub)
  outcry = match @fox.gait {
    _ if @suspicion == 1 => @be_spotted(flock, scrub, duty)
    :prowling => {
      if @stalker.destination is not none
          and not @is_carrying()
          and flock.feeder_near(@fox.at, leaping_distance) is some(prey) {
        @fox.leap_at(flock.birds[prey].at)
      }

      none
    }
    :leaping if @fox.has_landed() => @bite(edit flock, watch, scrub, duty)
    :leaping | :bolting => none
  }

  // An alarm comes first, and by now it has lost the fox any feather that it had.
  if outcry is not none { @alarms += 1 }
  @deliver_cargo()
  outcry
}

fn Hunt.look_for_fox(edit self, seconds: F32, flock: Flock, watch: Watch, scrub: Scrub) {
  claim @fox.gait == :bolting or are_all_who_see(@witnesses, @fox.at, flock.birds, watch, scrub)
  claim identical(@fox, old @fox) and @mouth == old @mouth

  fox = land.to_point(@fox.at)
  @witnesses = if @fox.gait == :bolting {
    []
  } else {
    lookers(flock, watch, @fox.at).filter(witness => witness.eye.sees(fox, scrub.cover))
  }

  // A fox that lies still is harder to make out.
  keenness =
    min(@witnesses.sum(witness => witness.keenness), most_keenness) * mix(0.55, 1, @fox.pace())
  @suspicion =
    saturate(@suspicion + (if @witnesses.is_empty() { -forgetting } else { keenness }) * seconds)
}

// The sentries, and then the feeders near a place that have their heads up.
fn lookers(flock: Flock, watch: Watch, near: Vec2) -> List<Witness> {
  claim every eye: Eye {
    has_eye(result, eye) == is_looking_out(eye, near, flock.birds, watch)
  }

  sentries = watch.sentries.map(sentry => Witness {
    eye: watch.eye_of(sentry),
    perch: sentry.tree.under_perch(),
    height: sentry.tree.height(),
    keenness: sentry_keenness,
  })

  sentries + feeders_looking_up(flock, near, feeder_sight)
}

pub fn feeders_looking_up(flock: Flock, near: Vec2, distance: F32) -> List<Witness> {
  feeders = flock.birds.filter(bird => {
    bird.activity == :feeding and bird.is_looking_up and (bird.at - near).length() < distance
  })

  feeders.map(bird => feeder_at(bird.at))
}

fn feeder_at(at: Vec2) -> Witness {
  eye = Eye { at: land.to_point(at), reach: land.to_distance(feeder_sight) }
  Witness { eye, perch: at, height: 0, keenness: feeder_keenness }
}

fn Hunt.be_spotted(edit self, flock: Flock, scrub: Scrub, duty: Duty) -> Outcry? {
  claim (result is not none)
    == (old @witnesses.first() is some(first) and sees_fox(first.eye, @fox.at, scrub))

  witness = try copy @witnesses.first()
  alarm = try Alarm.raise(witness.eye, land.to_point(@fox.at), scrub.cover)
  @times_foiled += 1
  @lose_cargo()
  @retreat(flock, scrub, duty)
  Outcry { alarm, witness, cause: :sighting }
}

// A pounce has ended. In a raid, a bitten bird's cry only counts if a sentry sees the fox too.
fn Hunt.bite(edit self, edit flock: Flock, watch: Watch, scrub: Scrub, duty: Duty) -> Outcry? {
  // A bite empties the ring, so it mustn't take the place of the alarm that a closed one raises.
  proved require @suspicion != 1
  proved require not @is_carrying()

  // In a raid it misses and runs, or bites quietly and stays, or loses the feather to an alarm.
  claim if @is_raid {
    is_quiet = @feathers == old @feathers + 1 and result is none
    (@feathers == old @feathers + 1 or (@feathers == old @feathers and result is none))
      and @is_carrying() == is_quiet
      and @fox.gait == (if is_quiet { :prowling } else { :bolting })
      and @feathers_lost == old @feathers_lost + (if result is none { 0 } else { 1 })
      and @feathers_home == old @feathers_home
      and @alarms == old @alarms
      and @suspicion == 0
      and @stalker.destination is none
  }

  claim (result is not none)
    == (old flock.feeder_near(@fox.at, biting_distance) is some(bitten)
      and sees_fox(eye_on_ground(old flock.birds[bitten]), @fox.at, scrub)
      and (not @is_raid or is_seen_by_sentry(@fox.at, watch, scrub)))

  prey = flock.feeder_near(@fox.at, biting_distance) else {
    @retreat(flock, scrub, duty)
    return none
  }

  flock.pluck(prey)
  cry = cry_of_bitten(flock.birds[prey], @fox.at, scrub)
  if not @is_raid {
    @run_off_with_trophy(flock, scrub, duty)
    return cry
  }

  if cry is not none and watch.covers(@fox.at, scrub) {
    @run_off_without_cargo(flock, scrub, duty)
    return cry
  }

  @take_cargo()
  none
}

// Even a bird that's bitten can only cry out if it can see what bit it.
fn cry_of_bitten(bird: Bird, fox: Vec2, scrub: Scrub) -> Outcry? {
  witness = feeder_at(bird.at)
  alarm = try Alarm.raise(witness.eye, land.to_point(fox), scrub.cover)
  Outcry { alarm, witness, cause: :bite }
}

fn Hunt.run_off_with_trophy(edit self, flock: Flock, scrub: Scrub, duty: Duty) {
  proved require not @is_raid

  @retreat(flock, scrub, duty)
  @feathers += 1
  (@mouth, @stalker) = (:trophy, Stalker(is_cocky: true))
}

fn Hunt.retreat(edit self, flock: Flock, scrub: Scrub, duty: Duty) {
  proved require not @is_carrying()
  claim if scrub.bushes.is_empty() {
    any spot: Point {
      refuge.is_refuge(spot, land.to_point(@fox.at), duty.posts())
        and identical(@fox.goal, land.keep_inside(land.from_point(spot)))
    }
  }

  chosen = refuge.choose(@fox.at, flock.pasture.center, scrub, duty)
  @fox.bolt_to(chosen.at, chosen.leeway)
  (@suspicion, @stalker) = (0, Stalker())
}

// ## A raid's cargo

// The bite was quiet, so the fox stays where it is, and waits to be led home.
fn Hunt.take_cargo(edit self) {
  proved require @is_raid and not @is_carrying()

  @fox.halt()
  @feathers += 1
  (@mouth, @suspicion, @stalker) = (:cargo, 0, Stalker())
}

// The bite raised the alarm, so the feather is lost as soon as it's taken.
fn Hunt.run_off_without_cargo(edit self, flock: Flock, scrub: Scrub, duty: Duty) {
  proved require not @is_carrying()

  @retreat(flock, scrub, duty)
  @feathers += 1
  @feathers_lost += 1
}

fn Hunt.lose_cargo(edit self) {
  if not @is_carrying() { return }
  @mouth = :empty
  @feathers_lost += 1
}

fn Hunt.deliver_cargo(edit self) {
  if @is_carrying() and (@fox.at - land.den).length() <= den_radius {
    @mouth = :empty
    @feathers_home += 1
  }
}

// ## What a step of a raid may do

pub spec fn Hunt.is_fair_raid_step_from(self, before: Hunt) -> Bool {
  (is_alarm, is_bite) = (@alarms == before.alarms + 1, @feathers == before.feathers + 1)
  has_had_feather = before.mouth != :empty or is_bite
  is_at_den = (@fox.at - land.den).length() <= 2
  (is_alarm or @alarms == before.alarms)
    // It takes one feather at most, with an empty mouth and at the end of a pounce.
    and (@feathers == before.feathers
      or (is_bite and before.mouth == :empty and before.fox.gait == :leaping))
    // An alarm loses it and sends the fox running. Nothing else loses it.
    and @feathers_lost == before.feathers_lost + (if has_had_feather and is_alarm { 1 } else { 0 })
    and (if is_alarm { @fox.gait == :bolting })
    // It's home just when it reaches the den with no alarm.
    and @feathers_home
      == before.feathers_home + (if has_had_feather and not is_alarm and is_at_den { 1 } else { 0 })
    // A quiet bite empties the ring, and leaves the fox waiting to be led.
    and (if is_bite and not is_alarm {
      @suspicion == 0 and @fox.gait == :prowling and @stalker.destination is none
    })
    // It never chooses where to go, or pounces without being led.
    and (@stalker.destination is none
      or identical(@stalker.destination, before.stalker.destination))
    and (if @fox.gait == :leaping {
      before.fox.gait == :leaping or before.stalker.destination is not none
    })
}

// The fox hasn't been led, and so it has taken nothing.
pub spec fn Hunt.is_unplayed(self) -> Bool {
  @stalker.destination is none
    and @fox.gait != :leaping
    and @mouth == :empty
    and @feathers == 0
    and @feathers_home == 0
}

pub spec fn Hunt.has_same_score_as(self, before: Hunt) -> Bool {
  @is_raid == before.is_raid
    and @mouth == before.mouth
    and @feathers_home == before.feathers_home
    and @feathers_lost == before.feathers_lost
    and @alarms == before.alarms
}

// ## Who may cry out

// The caller is on the lookout or has just been bitten, and has a clear view of where the fox is.
pub spec fn is_justified(
  outcry: Outcry,
  fox: Vec2,
  birds: [Bird],
  watch: Watch,
  scrub: Scrub,
) -> Bool {
  eye = outcry.witness.eye
  outcry.alarm.caller == eye.at
    and outcry.alarm.fox == land.to_point(fox)
    and sees_fox(eye, fox, scrub)
    and if outcry.cause == :bite {
      any bird in birds { can_be_bitten(bird, fox) and eye == eye_on_ground(bird) }
    } else {
      is_looking_out(eye, fox, birds, watch)
    }
}

spec fn are_all_who_see(
  witnesses: [Witness],
  fox: Vec2,
  birds: [Bird],
  watch: Watch,
  scrub: Scrub,
) -> Bool {
  every eye: Eye {
    has_eye(witnesses, eye)
      == (is_looking_out(eye, fox, birds, watch) and sees_fox(eye, fox, scrub))
  }
}

spec fn has_eye(witnesses: [Witness], eye: Eye) -> Bool {
  any witness in witnesses { witness.eye == eye }
}

// The eye is a sentry's that hasn't departed, or a nearby feeder's that has its head up.
spec fn is_looking_out(eye: Eye, fox: Vec2, birds: [Bird], watch: Watch) -> Bool {
  (any sentry in watch.sentries { eye == watch.eye_of(sentry) }) or any bird in birds {
    bird.activity == :feeding
      and bird.is_looking_up
      and (bird.at - fox).length() < feeder_sight
      and eye == eye_on_ground(bird)
  }
}

pub spec fn is_seen_by_sentry(fox: Vec2, watch: Watch, scrub: Scrub) -> Bool {
  any sentry in watch.sentries { sees_fox(watch.eye_of(sentry), fox, scrub) }
}

spec fn can_be_bitten(bird: Bird, fox: Vec2) -> Bool {
  bird.activity == :feeding and (bird.at - fox).length_squared() < biting_distance * biting_distance
}

pub spec fn eye_on_ground(bird: Bird) -> Eye {
  Eye { at: land.to_point(bird.at), reach: land.to_distance(feeder_sight) }
}

pub spec fn sees_fox(eye: Eye, fox: Vec2, scrub: Scrub) -> Bool {
  sight.has_clear_view(eye, land.to_point(fox), scrub.cover)
}
