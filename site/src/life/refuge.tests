// Where the fox runs after an alarm or a pounce.
import ../testing/worlds {
  clear_every_bush, fell_every_tree, guarded_world, is_aloft_on_duty, lone_feeder, run_for,
  run_until_fox_bolts,
}
import ../world { Refusal, World, restart_hunt, send_up, set_time }
import ./dice { Dice }

test "on a bare field, no alarm comes within five seconds of the last, and the fox still hunts" {
  set_time_limit(240s)
  var world = World.opening(), alarms = List<F64>()
  clear_every_bush(edit world)
  for _ in 0..30 * 60 * 60 {
    world.step()
    if world.echo?.age == 0 { alarms.push(world.time) }
  }

  for k in 1..alarms.size { expect alarms[k] - alarms[k - 1] > 5 }
  expect world.hunt.feathers >= 5 and world.hunt.times_foiled >= 5
}

// No bushes, and a sentry that has settled on the tree at (13, 26).
fn bare_world() -> World {
  var world = World(flock_size: 60)
  clear_every_bush(edit world)
  restart_hunt(edit world, vec2(127, 79))
  send_up(edit world, world.grove.trees[0])
  while not world.watch.sentries.any(sentry => sentry.tree.id == 0 and sentry.openness == 1) {
    world.step()
  }

  world
}

// The feet of the trees that have a bird on top, or on its way there.
fn posts_in(world: World) -> List<Vec2> {
  world.grove.trees
    .filter(tree => {
      world.flock.birds.any(bird => is_aloft_on_duty(bird) and bird.goal == tree.under_perch())
    })
    .map(tree => tree.at)
}

test "a fox that's spotted on a bare field stops out of every sentry's sight, and is foiled once" {
  var world = bare_world()
  restart_hunt(edit world, vec2(20, 26))
  run_until_fox_bolts(edit world)
  posts = posts_in(world)
  run_for(edit world, 5s)
  fox = world.hunt.fox
  expect world.hunt.times_foiled == 1 and fox.gait == :prowling and land.contains(fox.at)
  expect posts.has(vec2(13, 26)) and posts.all(post => (fox.at - post).length() > 28)
}

// The second tree is planted just where the fox would otherwise have run.
test "at night the fox runs beyond daytime sight, even of a bird that's still flying up" {
  var world = bare_world()
  set_time(edit world, 220)
  restart_hunt(edit world, vec2(20, 26))
  var rehearsal = copy world
  run_until_fox_bolts(edit rehearsal)
  second = rehearsal.hunt.fox.goal
  world.plant_tree(second)
  while world.hunt.suspicion < 0.9 { world.step() }
  send_up(edit world, world.grove.trees[7])
  run_until_fox_bolts(edit world)
  expect posts_in(world).has(second) and world.watch.sentries.all(sentry => sentry.tree.id != 7)
  expect land.from_distance(world.watch.eye_of(world.watch.sentries[0]).reach) == 20

  run_for(edit world, 5s)
  fox = world.hunt.fox
  expect fox.gait == :prowling and world.hunt.times_foiled == 1
  expect (fox.at - vec2(13, 26)).length() > 28 and (fox.at - second).length() > 28
}

test "with no bushes and no trees, a fox takes its feather a short dash off, and can then be led" {
  var world = lone_feeder()
  restart_hunt(edit world, world.flock.birds[0].at - vec2(6, 0))
  world.lead_fox(world.flock.birds[0].at)
  run_until_fox_bolts(edit world)
  bite = world.hunt.fox.at
  run_for(edit world, 4s)
  refuge = world.hunt.fox.at
  expect world.hunt.feathers == 1 and world.hunt.fox.gait == :prowling
  expect 10 <= (refuge - bite).length() < 37 and land.contains(refuge)

  next = land.keep_inside(refuge + vec2(3, 3))
  world.lead_fox(next)
  run_for(edit world, 2s)
  expect (world.hunt.fox.at - next).length() < 0.2
}

// The fox lies between the flock and the left edge, with nobody on watch.
test "on open ground the fox prefers a short dash, away from the flock" {
  var world = World(flock_size: 200)
  fell_every_tree(edit world)
  clear_every_bush(edit world)
  restart_hunt(edit world, vec2(38, 42))
  run_until_fox_bolts(edit world)
  fox = world.hunt.fox
  expect 14.5 < (fox.goal - fox.at).length() < 15.5
  expect (fox.goal - world.flock.pasture.center).length() > 35
}

// Eight sentries see all but the far left corner, which is 28.04 paces from the first.
test "a fox that runs for a sliver of unwatched ground stops on it, and isn't seen again" {
  var world = World(flock_size: 60)
  fell_every_tree(edit world)
  clear_every_bush(edit world)
  restart_hunt(edit world, vec2(0.5, 0.5))
  for k in 0..8 {
    world.plant_tree(
      if k == 0 { vec2(20.5, 20.15) } else { vec2(F32(16 + k % 4 * 32), F32(20 + k / 4 * 40)) }
    )
    send_up(edit world, world.grove.trees[k])
  }

  while world.watch.sentries.size < 8 { world.step() }
  restart_hunt(edit world, vec2(12, 12))
  run_until_fox_bolts(edit world)
  run_for(edit world, 3s)
  expect world.hunt.fox.gait == :prowling and world.hunt.times_foiled == 1
  expect world.watch.covers(vec2(0.65, 0.65), world.scrub) and world.hunt.witnesses.is_empty()
}

test "while one bush stands, the fox runs to it, though it's across the field" {
  var world = bare_world()
  world.plant_bush(vec2(122, 67))
  restart_hunt(edit world, vec2(20, 26))
  run_until_fox_bolts(edit world)
  expect world.hunt.fox.goal == vec2(122, 67)
  run_for(edit world, 12s)
  expect world.hunt.fox.gait == :prowling and world.scrub.is_near(world.hunt.fox.at, 0)
  expect world.hunt.times_foiled == 1
}

test "a fox that bolts for a bush on the very edge of the field gets there" {
  var world = guarded_world()
  clear_every_bush(edit world)
  world.plant_bush(vec2(0, 46))
  restart_hunt(edit world, vec2(22, 46))
  run_for(edit world, 8s)
  expect world.hunt.times_foiled == 1 and world.hunt.fox.gait == :prowling
}

fn distance_from_posts(at: Vec2, posts: [Vec2]) -> F32 {
  posts.map(post => (post - at).length()).min() else 1000
}

// This tries every half pace of the field in floats, which shares nothing with the fox's search.
// The margins allow for the rules' rounding.
fn check_refuge(from: Vec2, refuge: Vec2, posts: [Vec2]) {
  spots = List.filled_by(255 * 159, k => vec2(F32(k % 255 + 1), F32(k / 255 + 1)) / 2)
  farthest = spots.map(at => distance_from_posts(at, posts)).max() else panic("there are spots")
  (dash, distance) = ((refuge - from).length(), distance_from_posts(refuge, posts))
  expect land.contains(refuge)
  if spots.any(at => (at - from).length() > 10.5 and distance_from_posts(at, posts) > 28.5) {
    expect dash >= 10 and distance > 28
  } else {
    expect (dash > 9.9 and distance > 27.9) or distance > farthest - 0.15
  }
}

// The guard is sent up at odd times, so some of it is still flying or settling as the fox bolts.
test "wherever the guard stands on a bare field, the fox stops beyond its sight, or as far off as it can" (
  seed: u32,
) {
  set_time_limit(240s)
  (trees, time) = each((2, 0.0), (5, 220.0), (9, 0.0), (16, 220.0))
  var world = World(seed: seed, flock_size: 150), dice = Dice(seed +% 100)
  set_time(edit world, time)
  fell_every_tree(edit world)
  clear_every_bush(edit world)
  while world.grove.trees.size < trees {
    _ = world.plant_tree(vec2(dice.between(0, 128), dice.between(0, 80))) catch Refusal(_) {}
  }

  for _ in 0..3 {
    for tree in copy world.grove.trees {
      if dice.chance(0.6) and not world.ledger.is_taken(tree.id) { send_up(edit world, tree) }
    }

    // It's put beside a bird, which it bites or is seen by.
    while world.hunt.fox.gait != :bolting {
      if world.hunt.fox.gait == :prowling and world.hunt.suspicion == 0 {
        bird = copy world.flock.birds[dice.below(150)]
        restart_hunt(edit world, land.keep_inside(dice.near(bird.at, 3)))
        if dice.chance(0.5) { world.lead_fox(bird.at) }
      }

      world.step()
    }

    (from, posts) = (world.hunt.fox.at, posts_in(world))
    while world.hunt.fox.gait == :bolting { world.step() }
    check_refuge(from, world.hunt.fox.at, posts)
  }
}

// ## The search for open ground

fn refuge_from(fox: Vec2, posts: [Vec2]) -> Vec2 {
  land.from_point(
    open_ground(land.to_point(fox), posts.map(land.to_point), at => (at - fox).length())
  )
}

// Together these see the whole field but its far left corner, which is left to one more.
const guard: List<Vec2> = [
  vec2(48, 20), vec2(80, 20), vec2(112, 20), vec2(16, 60), vec2(48, 60), vec2(80, 60),
  vec2(112, 60),
]

// The corner is 28.04 paces from (20.5, 20.15).
test "the fox finds a sliver of unwatched ground, even one that's less than ten paces off" {
  fox = each(vec2(60, 40), vec2(3, 3))
  expect refuge_from(fox, guard + [vec2(20.5, 20.15)]) == vec2(0.5, 0.5)
}

// The last post leaves slivers in both of the left corners, and the far one is wider.
test "a sliver that's ten paces off is better than a wider one that's nearer" {
  posts =
    guard.filter(post => post != vec2(16, 60)) + [vec2(20.5, 20.5), vec2(20.5, 59.85), vec2(5, 40)]
  expect refuge_from(vec2(60, 40), posts) == vec2(0.5, 0.5)
  expect refuge_from(vec2(3, 3), posts) == vec2(0.5, 79.5)
}

test "on a field that's all watched, the fox runs as far from the guard as it can" {
  expect refuge_from(vec2(60, 40), guard + [vec2(19, 20)]) == vec2(0.5, 0.5)
}

test "the fox can stand on every point of the field, and make for just that point" {
  for k in 0..=2032 {
    spot = Point { x: field.low.x + k, y: min(field.low.y + k, field.high.y) }
    expect land.to_point(land.keep_inside(land.from_point(spot))) == spot
  }
}
