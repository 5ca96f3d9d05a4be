// Helpers that run a world, and set one up for a test.
import shading { Vec2, vec2 }
import ../life/bird { Bird }
import ../life/dice { Dice }
import ../rules/ledger { Reserve }
import ../world { World, put_bird, restart_hunt, send_up, set_crops }

pub fn steps_in(time: Duration) -> Int { time.ms() * 60 / 1000 }

pub fn run_steps(edit world: World, steps: Int) {
  for _ in 0..steps { world.step() }
}

pub fn run_for(edit world: World, time: Duration) { run_steps(edit world, steps_in(time)) }

// This is the tests' own copy of the claims' `Bird.is_on_duty`.
pub fn is_aloft_on_duty(bird: Bird) -> Bool { bird.activity is :volunteering | :watching }

// For each bird, the foot of the tree that it's on or flying up to.
pub fn trees_taken(world: World) -> List<Vec2?> {
  world.flock.birds.map(bird => {
    world.grove.trees.first_where(
      tree => is_aloft_on_duty(bird) and bird.goal == tree.under_perch()
    )?.at
  })
}

pub fn run_until_fox_bolts(edit world: World) {
  for _ in 0..10 * 60 {
    world.step()
    if world.hunt.fox.gait == :bolting { return }
  }

  panic("the fox should have run away")
}

pub fn fell_every_tree(edit world: World) {
  for tree in copy world.grove.trees { world.fell_tree(tree.id) }
}

pub fn clear_every_bush(edit world: World) {
  while not world.scrub.bushes.is_empty() { world.clear_bush(0) }
}

// A small flock, just after a sentry has settled on the tree at (43, 46).
pub fn guarded_world() -> World {
  var world = World(flock_size: 60)
  while not world.watch.sentries.any(sentry => sentry.tree.id == 1 and sentry.openness == 1) {
    world.step()
  }

  world
}

// One bird, with no tree to watch from and no bush in its way.
pub fn lone_feeder() -> World {
  var world = World(flock_size: 1)
  fell_every_tree(edit world)
  clear_every_bush(edit world)
  world
}

// A made-up viewer, who leads the fox at the birds, and plants, clears and fells where that will
// matter.
pub fn meddle(edit world: World, edit dice: Dice) {
  (fox, trees, bushes) = (world.hunt.fox.at, world.grove.trees.size, world.scrub.bushes.size)
  match dice.below(20) {
    0..=6 => world.lead_fox(world.flock.birds[dice.below(world.flock.birds.size)].at)
    7..=11 => world.plant_bush(dice.near(fox, 7))
    12..=16 => if bushes > 0 { world.clear_bush(dice.below(bushes)) }
    17 | 18 => world.plant_tree(dice.near(world.flock.pasture.center, 25))
    else => if trees > 0 { world.fell_tree(world.grove.trees[dice.below(trees)].id) }
  }
}

// ## Staged flocks

// The bird stands there for as long as any test lasts.
pub fn standing_at(at: Vec2, is_looking_up: Bool = false) -> Bird {
  Bird { at, goal: at, wait: 1000, is_looking_up }
}

pub data Feeder { bird: Bird, reserve: Reserve }

pub fn Feeder.new(at: Vec2, reserve: Reserve = 10, is_looking_up: Bool = false) -> Feeder {
  Feeder { bird: standing_at(at, is_looking_up: is_looking_up), reserve }
}

// The flock is just these feeders, each with a margin of five, and the fox is in the near right
// corner. If a tree's foot is given as `post`, a sentry has settled there, and comes before them as
// bird 0.
pub fn staged_world(feeders: [Feeder], post: Vec2? = none, is_raid: Bool = false) -> World {
  var birds = feeders.list()
  if post is some(foot) { birds.insert(0, Feeder(foot + vec2(0, 1), reserve: 12)) }
  var world = World(flock_size: birds.size, is_raid: is_raid)
  restart_hunt(edit world, vec2(127, 79))
  set_crops(edit world, birds.map(feeder => feeder.reserve))
  for id, feeder in birds { put_bird(edit world, id, feeder.bird) }
  if post is some(foot) {
    tree = world.grove.trees.first_where(tree => tree.at == foot) else panic("no tree is there")
    send_up(edit world, tree)
    while not world.watch.sentries.any(sentry => sentry.openness == 1) { world.step() }
  }

  world
}

// Bird 0 is on the tree at (13, 26). Bird 1 has 9 seeds, is 5 paces from (30, 18) and can see that
// sentry, and bird 2 has 12 seeds and is 8 paces from there.
pub fn two_feeders_and_a_sentry(is_raid: Bool = false) -> World {
  near = vec2(25, 18)
  feeders = [Feeder(near, reserve: 9), Feeder(vec2(38, 18), reserve: 12)]
  var world = staged_world(feeders, post: vec2(13, 26), is_raid: is_raid)
  put_bird(edit world, 1, Bird { ..standing_at(near), is_relaxed: true })
  expect world.watch.covers(near, world.scrub)
  expect world.ledger.birds[1..].map(account => Int(account.reserve)) == [9, 12]
  world
}
