// What comes of a pounce on the viewer's own field. A raid's are in stealing.tests.
import shading { vec2 }
import ../testing/worlds { guarded_world, lone_feeder, run_for, run_steps }
import ../world { World, restart_hunt }

test "with nobody on watch, the fox gets a tail feather, and the bird lives" {
  var world = World(flock_size: 1)
  restart_hunt(edit world, world.flock.birds[0].at - vec2(6, 0))
  world.lead_fox(world.flock.birds[0].at)
  run_for(edit world, 2s)
  expect world.hunt.feathers == 1 and world.hunt.times_foiled == 0
  expect world.echo?.outcry.cause == :bite and world.flock.birds[0].pose.tail < 0.1
  run_for(edit world, 20s)
  expect world.flock.birds[0].pose.tail > 0.2
}

// The fox lies in the gold until its ring is nearly closed, and then leaps. A bush that comes up
// around its prey would keep a bite from raising the alarm.
test "a ring that closes in the middle of a leap raises the alarm, and foils the fox" {
  hides_prey = each(true, false)
  var world = guarded_world()
  prey = world.flock.birds
      .filter(bird => bird.activity == :feeding and world.watch.covers(bird.at, world.scrub))
      .min_by(bird => bird.at.x)?.at
    else panic("a feeder should be in the gold")
  restart_hunt(edit world, prey - vec2(3, 0))
  while world.hunt.suspicion < 0.7 { world.step() }
  world.lead_fox(prey)
  world.step()
  expect world.hunt.fox.gait == :leaping and world.echo is none

  run_steps(edit world, 15)
  if hides_prey { world.plant_bush(prey) }
  run_for(edit world, 1s)
  expect world.echo is not none
  expect world.hunt.times_foiled == 1 and world.hunt.feathers == 0 and world.hunt.fox.height == 0
}

// The bush comes up around the bird while the fox is in the air.
test "a bird that's bitten inside a bush loses a feather, but raises no alarm" {
  var world = lone_feeder()
  restart_hunt(edit world, world.flock.birds[0].at - vec2(6, 0))
  world.lead_fox(world.flock.birds[0].at)
  while world.hunt.fox.gait != :leaping or world.hunt.fox.gait_seconds < 0.35 { world.step() }
  world.plant_bush(world.flock.birds[0].at)
  run_for(edit world, 1s)
  expect world.hunt.feathers == 1 and world.echo is none
  expect world.flock.birds[0].activity == :flying
}

test "a fox that's left alone hunts by itself, and sometimes wins and sometimes loses" {
  var world = World()
  run_for(edit world, 600s)
  expect world.hunt.feathers >= 2 and world.hunt.times_foiled >= 2
}
