// Who goes on watch, how far a sentry sees, and how the feeders relax in its sight.
import shading { vec2 }
import ../testing/worlds { fell_every_tree, guarded_world, is_aloft_on_duty, lone_feeder, run_for }
import ../world { World, digest, restart_hunt, set_time }
import ./bird { Bird }
import ./land

// The ledger's rules are proved. This checks that the birds on the field do what the ledger says.
test "birds volunteer only when full, never eat on duty, and come down when hungry" {
  var world = World(flock_size: 200)
  for _ in 0..120 * 60 {
    (birds, accounts) = (copy world.flock.birds, copy world.ledger.birds)
    world.step()
    for id, bird in world.flock.birds {
      account = world.ledger.birds[id]
      expect is_aloft_on_duty(bird) == (account.turn is not none)
      if is_aloft_on_duty(bird) { expect account.reserve >= account.margin }
      if is_aloft_on_duty(bird) and not is_aloft_on_duty(birds[id]) { expect account.reserve >= 11 }
      if account.eaten != accounts[id].eaten {
        expect birds[id].activity == :feeding and birds[id].height == 0
      }
    }
  }

  expect world.watch.turns >= 8
}

// Only one or two in thirty can see a sentry, so a single flock may have none that can.
test "most volunteers are birds that could see nobody on duty, though most birds can" {
  set_time_limit(240s)
  var unguarded = 0, guarded = 0
  for seed in 1..=4 {
    var world = World(seed: u32(seed))
    for _ in 0..240 * 60 {
      before = world.flock.birds.map(is_aloft_on_duty)
      world.step()
      for id, bird in world.flock.birds {
        if before[id] or not is_aloft_on_duty(bird) { continue }
        if bird.is_relaxed { guarded += 1 } else { unguarded += 1 }
      }
    }
  }

  expect unguarded > guarded * 2 and guarded > 0
}

test "the guard rotates through many birds, and the flock is seldom without one" {
  var world = World(), sentries = Set<Int>(), unguarded_seconds = 0
  for _ in 0..300 {
    run_for(edit world, 1s)
    for sentry in world.watch.sentries { sentries.add(sentry.bird) }
    if world.watch.sentries.is_empty() { unguarded_seconds += 1 }
  }

  expect sentries.size > 25 and unguarded_seconds < 20
}

test "a starving flock with no guard feeds itself up and posts one" {
  var world = World()
  for bird in 0..world.ledger.birds.size { digest(edit world, bird, 12) }
  run_for(edit world, 10s)
  expect world.watch.turns == 0
  run_for(edit world, 110s)
  expect world.watch.turns >= 2
}

// ## What a sentry sees

test "a sentry's view widens as it settles on its perch" {
  var world = World(flock_size: 60), reaches = List<F32>()
  while world.watch.sentries.is_empty() { world.step() }
  for _ in 0..3 {
    reaches.push(land.from_distance(world.watch.eye_of(world.watch.sentries[0]).reach))
    run_for(edit world, 1s)
  }

  expect reaches[0] < 1 and 10 < reaches[1] < 25 and reaches[2] == 28
}

test "sentries don't see as far at night" {
  var world = guarded_world()
  (near, far) = (vec2(25, 46), vec2(18, 46))
  expect world.watch.covers(far, world.scrub)
  for tree in copy world.grove.trees {
    if tree.id != 1 { world.fell_tree(tree.id) }
  }

  set_time(edit world, 220)
  world.step()
  expect world.watch.covers(near, world.scrub) and not world.watch.covers(far, world.scrub)
}

test "the gold of a sentry that has left is still there for a moment, but sees nothing" {
  var world = guarded_world(), fading_steps = 0
  spot = vec2(22, 46)
  restart_hunt(edit world, spot)
  world.step()
  expect world.watch.covers(spot, world.scrub) and world.hunt.witnesses.size == 1

  fell_every_tree(edit world)
  for _ in 0..60 {
    world.step()
    expect not world.watch.covers(spot, world.scrub) and world.hunt.witnesses.is_empty()
    fading = world.watch.departed.map(sentry => world.watch.eye_of(sentry))
    if fading.any(eye => eye.sees(land.to_point(spot), world.scrub.cover)) { fading_steps += 1 }
  }

  expect fading_steps >= 10 and world.watch.departed.is_empty()
}

// ## Feeding at ease

test "feeders keep their heads down where they can see a sentry" {
  var world = World(), watched = List<Bird>(), unwatched = List<Bird>()
  for _ in 0..60 {
    run_for(edit world, 1s)
    for bird in world.flock.birds.filter(bird => bird.activity == :feeding) {
      if world.watch.covers(bird.at, world.scrub) {
        watched.push(bird)
      } else {
        unwatched.push(bird)
      }
    }
  }

  expect watched.count(bird => bird.is_looking_up) * 10 < watched.size
  expect unwatched.count(bird => bird.is_looking_up) * 4 > unwatched.size
}

// A feeder looks for a sentry as it finishes a peck or a look around, which renews its wait.
test "a feeder relaxes just where it can see a sentry, and so not in a bush's shadow" {
  var world = World.opening(), in_gold = 0, in_shadow = 0
  no_bushes = lone_feeder().scrub
  world.plant_bush(vec2(48, 47))
  for _ in 0..10 * 60 {
    (birds, watch) = (copy world.flock.birds, copy world.watch)
    world.step()
    for id, bird in birds {
      if bird.activity != :feeding or world.flock.birds[id].wait <= bird.wait { continue }
      is_watched = watch.covers(bird.at, world.scrub)
      expect world.flock.birds[id].is_relaxed == is_watched
      if is_watched { in_gold += 1 } else if watch.covers(bird.at, no_bushes) { in_shadow += 1 }
    }
  }

  expect in_gold > 100 and in_shadow > 100
}
