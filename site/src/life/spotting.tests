// Which birds see the fox, and when they raise the alarm.
import shading { vec2 }
import ../testing/sightlines { step_and_check_sight }
import ../testing/worlds { fell_every_tree, guarded_world, lone_feeder, meddle, run_for, run_steps }
import ../world { Refusal, World, restart_hunt }
import ./dice { Dice }
import ./hunt { Outcry }
import ./land

test "a fox that lingers in the gold is spotted, and the flock goes up and lands away from it" {
  var world = guarded_world()
  lair = vec2(22, 46)
  expect world.watch.covers(lair, world.scrub)
  restart_hunt(edit world, lair)
  run_for(edit world, 4s)
  expect world.hunt.times_foiled == 1 and world.hunt.feathers == 0
  expect world.echo?.outcry.alarm.fox == land.to_point(lair)
  expect world.flock.birds.all(bird => bird.height > 0)

  run_for(edit world, 14s)
  expect world.flock.birds.all(bird => bird.activity != :wheeling)
  expect (world.flock.pasture.center - lair).length() > 40
  expect world.hunt.fox.gait == :prowling and world.scrub.is_near(world.hunt.fox.at, 0)
}

test "a fox that's just as near, but behind a bush, is never spotted" {
  var world = guarded_world()
  restart_hunt(edit world, vec2(27, 60))
  run_for(edit world, 6s)
  expect world.watch.sentries.any(sentry => sentry.tree.id == 1)
  expect world.echo is none and world.hunt.suspicion == 0
}

test "a glimpse of the fox is soon forgotten" {
  var world = guarded_world()
  restart_hunt(edit world, vec2(27, 53))
  world.lead_fox(vec2(27, 60))
  run_steps(edit world, 10)
  expect world.hunt.suspicion > 0
  run_for(edit world, 2s)
  expect world.echo is none and world.hunt.suspicion == 0
}

// The fox is put back in every step, so that it's never in view for long enough to raise an alarm.
test "a feeder sees a fox that's close by, but only while its head is up" {
  (paces, is_close) = each((F32(4), true), (F32(8.4), true), (F32(8.6), false))
  var world = lone_feeder(), steps_up = 0, steps_down = 0
  for _ in 0..20 * 60 {
    restart_hunt(edit world, world.flock.birds[0].at + vec2(paces, 0))
    world.step()
    bird = world.flock.birds[0]
    is_up = bird.activity == :feeding and bird.is_looking_up
    expect world.hunt.witnesses.map(witness => witness.perch)
      == (if is_up and is_close { [bird.at] } else { [] })
    if is_up { steps_up += 1 } else { steps_down += 1 }
  }

  expect steps_up > 120 and steps_down > 120
}

test "a bush hides the fox from a feeder that has its head up" {
  var world = lone_feeder()
  while not world.flock.birds[0].is_looking_up { world.step() }
  at = world.flock.birds[0].at
  restart_hunt(edit world, at + vec2(7, 0))
  world.step()
  expect world.hunt.witnesses.size == 1
  world.plant_bush(at + vec2(3.5, 0))
  world.step()
  expect world.flock.birds[0].is_looking_up and world.hunt.witnesses.is_empty()
}

test "with nobody on watch, the feeders themselves spot a fox that lies among them" {
  var world = World(flock_size: 200)
  fell_every_tree(edit world)
  restart_hunt(edit world, world.flock.pasture.center)
  run_for(edit world, 4s)
  echo = world.echo else panic("there should have been an alarm")
  expect world.hunt.times_foiled == 1 and world.hunt.feathers == 0
  expect echo.outcry.witness.height == 0 and echo.outcry.cause == :sighting
}

// ## Checked by walking each line

// Sight is checked here in floats, by walking along the line, which shares nothing with the rules.
test "every alarm comes from a bird that has the fox in plain view" {
  var world = World(seed: 5), alarms = 0
  for _ in 0..600 * 60 {
    world.step()
    echo = world.echo else continue
    if echo.age > 0 { continue }
    alarms += 1
    (eye, fox) = (land.from_point(echo.outcry.alarm.caller), world.hunt.fox.at)
    expect (fox - eye).length() < 28.1
    expect world.flock.birds.any(bird => (bird.at - eye).length() < 1.3)
    for k in 0..=200 {
      expect not world.scrub.is_near(eye.mix(fox, F32(k) / 200), -0.1)
    }
  }

  expect alarms >= 8
}

test "just the birds with a clear line see the fox and cry out, while the viewer leads and plants" {
  set_time_limit(240s)
  var outcries = List<Outcry>(), feathers = 0
  for seed in 1..=6 {
    var world = World(seed: u32(seed), flock_size: 150), dice = Dice(u32(seed) + 100)
    for _ in 0..300 {
      _ = meddle(edit world, edit dice) catch Refusal(_) {}
      for _ in 0..30 {
        if step_and_check_sight(edit world) is some(outcry) { outcries.push(outcry) }
      }
    }

    feathers += world.hunt.feathers
  }

  // Sentries, feeders and bitten birds all cried out, and some bites were out of sight.
  (bites, sightings) =
    (outcries.count(cry => cry.cause == :bite), outcries.filter(cry => cry.cause == :sighting))
  expect sightings.count(cry => cry.witness.height > 0) >= 3
  expect sightings.count(cry => cry.witness.height == 0) >= 3
  expect bites >= 3 and feathers > bites
}
