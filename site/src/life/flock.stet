// The flock, and what each bird decides to do. A bird has the same number here as in the ledger,
// which has the last word on whether it may eat or volunteer.
import shading { Vec2, direction, mix, random, vec2 }
import ../rules/alarm { Alarm }
import ../rules/ledger { Account, Ledger, are_same_except, crop_size, full_crop }
import ./bird { Bird }
import ./dice { Dice }
import ./grove { Grove, Tree }
import ./land
import ./pasture { Pasture }
import ./scrub { Scrub }
import ./watch { Watch }

const seconds_per_seed: F32 = 7
const seconds_per_seed_on_watch: F32 = 2.7
const farthest_perch: F32 = 20

// In paces a second.
pub const alarm_speed: F32 = 42

// These chances come up about once a second for each feeder.
const chance_to_look_up_at_ease: F32 = 0.02
const chance_to_look_up_unguarded: F32 = 0.6
const chance_to_volunteer: F32 = 0.007
const chance_to_leave_it_to_others: F32 = 0.92

pub data Surroundings { scrub: read Scrub, grove: read Grove, watch: read Watch }

// `crowding` counts the birds that are in each patch, or are heading for it.
pub type Flock {
  pub readonly birds: List<Bird> = [],
  pub readonly pasture: Pasture,
  crowding: List<Int> = List.filled(land.patch_count, 0),
  dice: Dice,
}

pub fn Flock.new(size: Size, edit ledger: Ledger, scrub: Scrub, seed: u32) -> Flock {
  proved require ledger.birds.is_empty()
  claim result.birds.size == size and ledger.birds.size == size
  claim every account in ledger.birds { account.turn is none }

  var flock = Flock { pasture: Pasture(vec2(62, 42)), dice: Dice(seed) }
  while flock.birds.size < size {
    at = flock.pasture.any_spot(edit flock.dice)
    if scrub.is_near(at, 0.6) { continue }
    ledger.add_bird(reserve: 7 + flock.dice.below(6), margin: 3 + flock.dice.below(4))
    (wait, hunger) = (flock.dice.between(0, 1.5), flock.dice.between(0, 1))
    flock.birds.push(Bird { at, goal: at, wait, hunger })
  }

  flock
}

pub fn Flock.step(edit self, seconds: F32, edit ledger: Ledger, around: Surroundings) {
  proved require @follows(ledger, around.grove)
  claim @follows(ledger, around.grove) and @birds.size == old @birds.size
  claim every id, bird in @birds {
    is_fair_step(old @birds[id], old ledger.birds[id], bird, ledger.birds[id], is_called: false)
  }

  claim every id, bird in @birds {
    if bird.is_frightened() { old @birds[id].is_frightened() }
  }

  claim has_lost_just_meals(ledger, old ledger, old @birds, @birds.size)

  @pasture.step(seconds, ledger.patches, around.grove)
  @crowding.fill(0)
  for bird in @birds { @crowding[land.patch_at(bird.goal)] += 1 }
  for id in 0..@birds.size {
    invariant @follows(ledger, around.grove) and @birds.size == old @birds.size
    invariant every done in 0..id {
      is_fair_step(
        old @birds[done],
        old ledger.birds[done],
        @birds[done],
        ledger.birds[done],
        is_called: false,
      )
    }

    invariant every k, bird in @birds {
      if bird.is_frightened() { old @birds[k].is_frightened() }
    }

    invariant every later in id..@birds.size {
      identical(@birds[later], old @birds[later]) and ledger.birds[later] == old ledger.birds[later]
    }

    invariant has_lost_just_meals(ledger, old ledger, old @birds, id)

    spec so_far = ledger.birds
    @step_bird(id, seconds, edit ledger, around)

    // This bird's step leaves the earlier birds' meals as they were.
    prove every patch in 0..ledger.patches.size {
      meals_in(patch, old @birds, old ledger.birds, ledger.birds, id)
        == meals_in(patch, old @birds, old ledger.birds, so_far, id)
    }
  }
}

fn Flock.step_bird(edit self, id: Size, seconds: F32, edit ledger: Ledger, around: Surroundings) {
  proved require id < @birds.size and @follows(ledger, around.grove)
  claim @follows(ledger, around.grove)
  claim is_fair_step(
    old @birds[id],
    old ledger.birds[id],
    @birds[id],
    ledger.birds[id],
    is_called: false,
  )
  claim if @birds[id].is_frightened() { old @birds[id].is_frightened() }
  claim are_same_except(@birds, old @birds, id)
    and are_same_except(ledger.birds, old ledger.birds, id)
  claim ledger.patches.size == old ledger.patches.size and every patch, seeds in ledger.patches {
    seeds
      == old ledger.patches[patch]
        - (if patch == land.patch_at(old @birds[id].at) {
          ledger.birds[id].eaten - old ledger.birds[id].eaten
        } else {
          0
        })
  }

  @digest(id, seconds, edit ledger)
  @birds[id].wait -= seconds
  @decide(id, edit ledger, around)
  @birds[id].move(seconds)
}

// The birds that are on watch, each with its tree.
pub fn Flock.perched(self, ledger: Ledger, grove: Grove) -> List<(Size, Tree)> {
  proved require @follows(ledger, grove)
  claim every (id, tree) in result {
    id < @birds.size
      and @birds[id].activity == :watching
      and ledger.birds[id].perch() == tree.id
      and grove.has_planted(tree)
  }

  claim every id, bird in @birds {
    if bird.activity == :watching and ledger.birds[id].turn is not none {
      any (listed, _) in result { listed == id }
    }
  }

  var perched = List<(Size, Tree)>()
  for id, bird in @birds {
    if bird.activity == :watching
        and ledger.birds[id].perch() is some(perch)
        and grove.find(perch) is some(tree) {
      perched.push((id, tree))
    }
  }

  perched
}

fn Flock.digest(edit self, id: Size, seconds: F32, edit ledger: Ledger) {
  edit bird = @birds[id]
  bird.hunger += seconds
    / (if bird.activity == :watching { seconds_per_seed_on_watch } else { seconds_per_seed })
  if bird.hunger < 1 { return }
  bird.hunger -= 1
  ledger.digest(id)
}

fn Flock.decide(edit self, id: Size, edit ledger: Ledger, around: Surroundings) {
  has_turn = ledger.birds[id].turn is not none
  match @birds[id].activity {
    :feeding => if @birds[id].wait <= 0 { @feed(id, edit ledger, around) }
    :flying => if @birds[id].has_arrived() { @birds[id].land(:feeding) }
    :volunteering | :watching if not has_turn => @rejoin(id, ledger, around)
    :volunteering => if @birds[id].has_arrived() { @birds[id].land(:watching) }
    :watching => if @birds[id].wait <= 0 { @look_the_other_way(id) }
    :startled => if @birds[id].wait <= 0 { @take_off(id) }
    :wheeling => if @birds[id].wait <= 0 { @rejoin(id, ledger, around) } else { @wheel(id) }
  }
}

// A feeder has just finished a peck or a look around, and chooses its next. One that can't see a
// sentry keeps looking up, and so it fills its crop more slowly.
fn Flock.feed(edit self, id: Size, edit ledger: Ledger, around: Surroundings) {
  edit bird = @birds[id]
  was_pecking = not bird.is_looking_up
  if was_pecking and @dice.chance(appetite(ledger.birds[id])) {
    _ = ledger.eat(id, land.patch_at(bird.at))
  }

  bird.is_relaxed = around.watch.covers(bird.at, around.scrub)
  wariness = if bird.is_relaxed { chance_to_look_up_at_ease } else { chance_to_look_up_unguarded }
  bird.is_looking_up = was_pecking and @dice.chance(wariness)
  bird.wait = @dice.between(0.7, 1.5)
  if not bird.is_looking_up { @move_on(id, ledger, around) }
  if ledger.birds[id].is_full() { @consider_volunteering(id, edit ledger, around.grove) }
}

// The chance that a peck finds a seed. Hungry birds try harder. Without that, a flock with no guard
// would be too nervous ever to fill a crop and post one.
fn appetite(account: Account) -> F32 { mix(0.9, 0.17, F32(account.reserve) / crop_size) }

// Nobody keeps a roster. A full bird may take the nearest free tree, and is far likelier to if it
// can see nobody on duty. Cockatoos are curious, so a newly planted tree tempts them too.
fn Flock.consider_volunteering(edit self, id: Size, edit ledger: Ledger, grove: Grove) {
  proved require id < ledger.birds.size
  claim are_same_except(@birds, old @birds, id)
    and are_same_except(ledger.birds, old ledger.birds, id)
  claim (identical(@birds, old @birds) and identical(ledger, old ledger))
    or (@birds[id].activity == :volunteering
      and ledger.birds[id].turn is some(turn)
      and grove.has_made_call(turn.perch)
      and ledger.birds[id].reserve >= full_crop)
  claim ledger.birds[id].eaten == old ledger.birds[id].eaten
    and ledger.patches == old ledger.patches

  edit bird = @birds[id]
  if not @dice.chance(chance_to_volunteer) { return }
  free = grove.trees.filter(tree => tree.has_called and not ledger.is_taken(tree.id))
  tree = free.min_by(tree => (tree.at - bird.at).length()) else return
  is_put_off = bird.is_relaxed and not tree.is_new() and @dice.chance(chance_to_leave_it_to_others)
  if is_put_off or (tree.at - bird.at).length() > farthest_perch { return }
  if ledger.volunteer(id, tree.id) { bird.fly_to_top_of(tree) }
}

// The nearest feeder goes up to a new tree, whatever it can see and however full it is. One that's
// below its safety margin never goes on duty, so it's passed over.
pub fn Flock.answer_call(edit self, tree: Tree, edit ledger: Ledger) {
  proved require @birds.size == ledger.birds.size
  proved require every id, account in ledger.birds {
    account.perch() != tree.id and (account.turn is none or @birds[id].is_on_duty())
  }

  claim ledger.patches == old ledger.patches
  claim if every id, bird in old @birds { not can_be_called(bird, old ledger.birds[id]) } {
    identical(@birds, old @birds) and identical(ledger, old ledger)
  } else {
    any called in 0..old @birds.size {
      are_same_except(@birds, old @birds, called)
        and are_same_except(ledger.birds, old ledger.birds, called)
        and has_answered(
          old @birds[called],
          old ledger.birds[called],
          @birds[called],
          ledger.birds[called],
          tree,
        )
        and every id, bird in old @birds {
          if can_be_called(bird, old ledger.birds[id]) {
            not is_nearer(bird, old @birds[called], tree)
          }
        }
    }
  }

  nearest = List
      .filled_by(@birds.size, id => id)
      .filter(id => @birds[id].activity == :feeding and ledger.birds[id].can_keep_watch())
      .min_by(id => (@birds[id].at - tree.at).length())
    else return
  if ledger.volunteer(nearest, tree.id, is_called: true) { @birds[nearest].fly_to_top_of(tree) }
}

fn Flock.look_the_other_way(edit self, id: Size) {
  edit bird = @birds[id]
  bird.pose.facing = -bird.pose.facing
  bird.wait = @dice.between(1.2, 3)
}

// It shuffles toward more seeds, or flies to the front of the flock if there are none in reach.
fn Flock.move_on(edit self, id: Size, ledger: Ledger, around: Surroundings) {
  claim are_same_except(@birds, old @birds, id)
  claim @birds[id].activity == old @birds[id].activity or @birds[id].activity == :flying

  at = @birds[id].at
  spot = @best_spot([at, @dice.near(at, 2), @dice.near(at, 2)], ledger, around.scrub) else at
  is_poor = ledger.patches[land.patch_at(spot)] == 0 or @pasture.has_left_behind(at)
  if around.scrub.is_near(spot, 0) or (is_poor and @dice.chance(0.2)) {
    @rejoin(id, ledger, around)
  } else {
    @birds[id].goal = spot
  }
}

fn Flock.rejoin(edit self, id: Size, ledger: Ledger, around: Surroundings) {
  claim are_same_except(@birds, old @birds, id) and @birds[id].activity == :flying

  spots = List.filled_by(7, _ => @pasture.any_spot(edit @dice))
  @birds[id].fly_to(@best_spot(spots, ledger, around.scrub) else @pasture.center)
}

// A bird wants seeds and elbow room. Past a point, more seeds aren't worth a squeeze.
fn Flock.best_spot(self, spots: [Vec2], ledger: Ledger, scrub: Scrub) -> Vec2? {
  spots.filter(spot => land.contains(spot) and not scrub.is_near(spot, 0.6)).max_by(spot => {
    patch = land.patch_at(spot)
    min(ledger.patches[patch], 9) - @crowding[patch] * 3
  })
}

// ## The fox

// The nearest bird that's feeding within some distance of a place.
pub fn Flock.feeder_near(self, at: Vec2, distance: F32) -> Size? {
  claim if result is some(id) {
    id < @birds.size
      and @birds[id].activity == :feeding
      and (@birds[id].at - at).length_squared() < distance * distance
  }

  var nearest: Size? = none, least = distance * distance
  for id, bird in @birds {
    invariant if nearest is some(found) {
      found < @birds.size
        and @birds[found].activity == :feeding
        and (@birds[found].at - at).length_squared() < distance * distance
        and least < distance * distance
    } else {
      identical(least, distance * distance)
    }

    apart = (bird.at - at).length_squared()
    if bird.activity == :feeding and apart < least { (nearest, least) = (id, apart) }
  }

  nearest
}

pub fn Flock.pluck(edit self, id: Size) {
  @birds[id].pose.tail = 0
  @birds[id].fly_to(land.keep_inside(@pasture.any_spot(edit @dice)))
}

// The flock goes up in a wave, as the alarm spreads through it. The sentries keep their posts.
pub fn Flock.take_fright(edit self, alarm: Alarm, ledger: Ledger, grove: Grove) {
  claim @birds.size == old @birds.size and every id, before in old @birds {
    identical(@birds[id].at, before.at)
      and if before.is_on_duty() {
        identical(@birds[id], before)
      } else {
        @birds[id].is_frightened()
      }
  }

  @pasture.flee(land.from_point(alarm.fox), ledger.patches, grove)
  for edit bird in @birds {
    if bird.activity is :volunteering | :watching { continue }
    bird.activity = if bird.activity == :feeding { :startled } else { :wheeling }
    delay =
      (bird.at - land.from_point(alarm.caller)).length() / alarm_speed + @dice.between(0, 0.25)
    bird.wait = if bird.activity == :startled { delay } else { time_aloft(edit @dice) }
  }
}

fn Flock.take_off(edit self, id: Size) {
  @birds[id].activity = :wheeling
  @birds[id].wait = time_aloft(edit @dice)
}

fn time_aloft(edit dice: Dice) -> F32 { dice.between(6, 10.5) }

// Each bird has its own oval around the pasture, and aims a little way ahead along it. The ovals
// are tilted, so the flock climbs on one side and swoops on the other.
fn Flock.wheel(edit self, id: Size) {
  edit bird = @birds[id]
  radius = mix(10, 44, random(id + 1000))
  height = mix(1, 11, random(id + 2000))
  lead = mix(0.3, 0.9, random(id + 3000))
  ahead = (bird.at - @pasture.center).normalize_or_zero().rotate(direction(lead))
  bird.goal = @pasture.center + ahead * (radius * mix(0.85, 1.1, ahead.x * ahead.x))
  bird.goal_height = max(height - ahead.x * 2, 1)
}

// ## What it means to follow the ledger

// Each bird has an account, and each that has a turn in the ledger is on duty, at a tree that's
// still standing and has made its call.
pub spec fn Flock.follows(self, ledger: Ledger, grove: Grove) -> Bool {
  @birds.size == ledger.birds.size and every id, account in ledger.birds {
    if account.turn is some(turn) { @birds[id].is_on_duty() and grove.has_made_call(turn.perch) }
  }
}

// What a step may do to one bird, which was `before` and had the account `had`.
pub spec fn is_fair_step(
  before: Bird,
  had: Account,
  now: Bird,
  has: Account,
  is_called: Bool,
) -> Bool {
  // It's on duty just when the ledger says so.
  now.is_on_duty() == (has.turn is not none)
    // It only goes up with a full crop or for a call, and never below its safety margin.
    and (if now.is_on_duty() and not before.is_on_duty() {
      (is_called or has.reserve >= full_crop) and has.reserve >= had.margin
    })
    // It keeps its perch until it's hungry.
    and (if had.turn is not none {
      has.turn == (if has.reserve < had.margin { none } else { had.turn })
    })
    // It takes one seed at most, and only while it's feeding.
    and (has.eaten == had.eaten or (has.eaten == had.eaten + 1 and before.activity == :feeding))
}

pub spec fn can_be_called(bird: Bird, account: Account) -> Bool {
  bird.activity == :feeding and account.reserve >= account.margin
}

// The bird could be called, and has set off for the tree from where it stood.
pub spec fn has_answered(before: Bird, had: Account, now: Bird, has: Account, tree: Tree) -> Bool {
  can_be_called(before, had)
    and now.activity == :volunteering
    and identical(now.at, before.at)
    and has.perch() == tree.id
    and has == Account { ..had, turn: has.turn }
}

pub spec fn is_nearer(bird: Bird, other: Bird, tree: Tree) -> Bool {
  (bird.at - tree.at).length() < (other.at - tree.at).length()
}

// Each patch has lost just the seeds that were eaten in it, by the first `count` birds.
pub spec fn has_lost_just_meals(now: Ledger, before: Ledger, birds: [Bird], count: Int) -> Bool {
  require 0 <= count <= birds.size
    and birds.size == before.birds.size
    and birds.size == now.birds.size

  now.patches.size == before.patches.size and every patch, seeds in now.patches {
    seeds == before.patches[patch] - meals_in(patch, birds, before.birds, now.birds, count)
  }
}

// How many of the first `count` birds stood in a patch and ate, between two states of the accounts.
pub spec fn meals_in(
  patch: Int,
  birds: [Bird],
  before: [Account],
  now: [Account],
  count: Int,
) -> Int {
  require 0 <= count <= birds.size and birds.size == before.size and birds.size == now.size

  range_list(0, count)
    .count(id => land.patch_at(birds[id].at) == patch and now[id].eaten != before[id].eaten)
}
