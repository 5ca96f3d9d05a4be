import ./life/bird { Bird }

fn run_for(edit world: World, seconds: Int) {
  for _ in 0..seconds * 60 { world.step() }
}

test "the flock grazes the ground under it, and works its way across the field" {
  var world = World()
  (start, before) = (world.flock.pasture.center, copy world.ledger.patches)
  run_for(edit world, 60)
  near = List
    .filled_by(land.patch_count, k => k)
    .filter(k => (land.patch_center(k) - start).length() < 15)
  expect near.sum(k => world.ledger.patches[k]) < near.sum(k => before[k]) * 2 / 3
  expect world.flock.birds.count(bird => (bird.at - world.flock.pasture.center).length() < 42) > 600
  expect (world.flock.pasture.center - start).length() > 10
}

test "bare ground ripens again, as far as its fertility allows" {
  var world = World(flock_size: 0)
  world.ledger = Ledger.new(List.filled(land.patch_count, 0))
  run_for(edit world, 400)
  for patch, seeds in world.ledger.patches { expect seeds == land.fertility(patch) }
}

fn is_aloft_on_duty(bird: Bird) -> Bool { bird.activity is :volunteering | :watching }

// The ledger's rules are proved. This checks that the birds on the field do what the ledger says.
test "birds volunteer only when full, never eat on duty, and come down when hungry" {
  var world = World(flock_size: 200)
  for _ in 0..120 * 60 {
    (birds, accounts) = (copy world.flock.birds, copy world.ledger.birds)
    world.step()
    for id, bird in world.flock.birds {
      account = world.ledger.birds[id]
      expect is_aloft_on_duty(bird) == (account.turn is not none)
      if is_aloft_on_duty(bird) { expect account.reserve >= account.margin }
      if is_aloft_on_duty(bird) and not is_aloft_on_duty(birds[id]) { expect account.reserve >= 11 }
      if account.eaten != accounts[id].eaten {
        expect birds[id].activity == :feeding and birds[id].height == 0
      }
    }
  }

  expect world.watch.turns >= 8
}

test "the guard rotates through many birds, and the flock is seldom without one" {
  var world = World(), sentries = Set<Int>(), unguarded_seconds = 0
  for _ in 0..300 {
    run_for(edit world, 1)
    for sentry in world.watch.sentries { sentries.add(sentry.bird) }
    if world.watch.sentries.is_empty() { unguarded_seconds += 1 }
  }

  expect sentries.size > 25 and unguarded_seconds < 20
}

test "feeders keep their heads down where they can see a sentry" {
  var world = World(), watched = List<Bird>(), unwatched = List<Bird>()
  for _ in 0..60 {
    run_for(edit world, 1)
    for bird in world.flock.birds.filter(bird => bird.activity == :feeding) {
      if world.watch.covers(bird.at, world.scrub) {
        watched.push(bird)
      } else {
        unwatched.push(bird)
      }
    }
  }

  expect watched.count(bird => bird.is_looking_up) * 10 < watched.size
  expect unwatched.count(bird => bird.is_looking_up) * 4 > unwatched.size
}

test "most volunteers are birds that could see nobody on duty, though most birds can" {
  var world = World(), unguarded = 0, guarded = 0
  for _ in 0..240 * 60 {
    before = world.flock.birds.map(is_aloft_on_duty)
    world.step()
    for id, bird in world.flock.birds {
      if before[id] or not is_aloft_on_duty(bird) { continue }
      if bird.is_relaxed { guarded += 1 } else { unguarded += 1 }
    }
  }

  expect unguarded > guarded * 2 and guarded > 0
}
