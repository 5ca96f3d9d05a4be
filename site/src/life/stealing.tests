// Taking feathers in a raid, and carrying them home.
import shading { Vec2, vec2 }
import ../testing/sightlines { feeder_looker, sentry_lookers, step_and_check_sight }
import ../testing/worlds {
  Feeder, clear_every_bush, meddle, run_for, run_until_fox_bolts, staged_world, standing_at,
}
import ../world { Refusal, World, fill_ring, give_feather, move_fox, put_bird, step_seconds }
import ./dice { Dice }
import ./land

// The fox leaps from three paces to the left, and is one step short of landing.
fn leap_at(edit world: World, prey: Vec2) {
  move_fox(edit world, prey - vec2(3, 0))
  world.lead_fox(prey + vec2(9, 0))
  while world.hunt.fox.gait != :leaping or world.hunt.fox.gait_seconds + step_seconds < 0.45 {
    fill_ring(edit world, 0)
    world.step()
  }
}

// In the fox's mouth, in the den, and lost.
fn feathers_in(world: World) -> (Bool, Int, Int) {
  (world.hunt.has_feather(), world.hunt.feathers_home, world.hunt.feathers_lost)
}

// The sentry at (64, 20) is too far off to see any of this.
test "a bite that no sentry sees is quiet in a raid, and the fox stays there with the feather" {
  prey = vec2(45, 65)
  var world = staged_world([Feeder(prey), Feeder(vec2(48, 68))], post: vec2(64, 20), is_raid: true)
  leap_at(edit world, prey)
  fill_ring(edit world, 0.5)
  world.step()
  expect world.echo is none and world.hunt.alarms == 0 and world.hunt.suspicion == 0
  expect feathers_in(world) == (true, 0, 0)
  expect world.flock.birds.map(bird => bird.activity) == [:watching, :flying, :feeding]

  bite = world.hunt.fox.at
  run_for(edit world, 2s)
  expect world.hunt.fox.at == bite and feathers_in(world) == (true, 0, 0)
}

test "outside a raid, a bite that no sentry sees raises the alarm" {
  prey = vec2(45, 65)
  var world = staged_world([Feeder(prey), Feeder(vec2(48, 68))], post: vec2(64, 20))
  leap_at(edit world, prey)
  world.step()
  expect world.echo?.outcry.cause == :bite and world.hunt.fox.gait == :bolting
}

test "a fox with a feather passes a feeder, and can pounce again once the feather is home" {
  (prey, passed) = (vec2(45, 63), vec2(37, 64))
  var world = staged_world([Feeder(prey), Feeder(passed)], is_raid: true)
  leap_at(edit world, prey)
  world.step()
  world.lead_fox(land.den + vec2(3, 0))
  for _ in 0..4 * 60 {
    world.step()
    expect world.hunt.fox.gait == :prowling
  }

  expect world.hunt.fox.at.x < 30.2 and world.flock.birds[1].activity == :feeding
  move_fox(edit world, land.den + vec2(2.1, 0))
  run_for(edit world, 1s)
  expect feathers_in(world) == (true, 0, 0)
  move_fox(edit world, land.den + vec2(1.9, 0))
  world.step()
  expect feathers_in(world) == (false, 1, 0)

  world.lead_fox(passed)
  run_for(edit world, 3s)
  expect feathers_in(world) == (true, 1, 0) and world.hunt.alarms == 0
}

test "a feather that's bitten at the den is home in that step" {
  var world = staged_world([Feeder(land.den + vec2(1, 0))], is_raid: true)
  leap_at(edit world, land.den + vec2(1, 0))
  world.step()
  expect feathers_in(world) == (false, 1, 0)
}

// The only bush is beyond the den, so that's the way that the fox runs.
test "a bite on the gold is one alarm, and the feather is lost though the fox runs over the den" {
  prey = vec2(35, 58)
  var world = staged_world([Feeder(prey)], post: vec2(43, 46), is_raid: true), nearest: F32 = 100
  clear_every_bush(edit world)
  world.plant_bush(vec2(19, 68))
  leap_at(edit world, prey)
  fill_ring(edit world, 0.5)
  world.step()
  expect world.echo?.outcry.cause == :bite and world.hunt.fox.gait == :bolting
  for _ in 0..5 * 60 {
    expect feathers_in(world) == (false, 0, 1) and world.hunt.alarms == 1
    world.step()
    nearest = min(nearest, (world.hunt.fox.at - land.den).length())
  }

  expect nearest < 1
}

// The fox lands a pace from the bird, with the new bush's first leaves between them.
test "a bitten bird that has no clear line is quiet in a raid, even on the gold" {
  prey = vec2(43, 60)
  var world = staged_world([Feeder(prey)], post: vec2(43, 46), is_raid: true)
  leap_at(edit world, prey)
  put_bird(edit world, 1, standing_at(prey + vec2(1.1, 0)))
  world.plant_bush(prey + vec2(1.1, 0))
  world.step()
  expect world.watch.covers(world.hunt.fox.at, world.scrub)
  expect feathers_in(world) == (true, 0, 0) and world.hunt.alarms == 0
}

test "a fox with a feather is seen as usual, and loses it to a sentry's alarm or a feeder's" {
  at = each(vec2(22, 46), vec2(70, 65))
  feeder = Feeder(vec2(74, 65), is_looking_up: true)
  var world = staged_world([feeder], post: vec2(43, 46), is_raid: true)
  move_fox(edit world, at)
  give_feather(edit world)
  run_until_fox_bolts(edit world)
  expect feathers_in(world) == (false, 0, 1) and world.hunt.alarms == 1
  expect world.scrub.bushes.any(bush => bush.at == world.hunt.fox.goal)
}

test "after a missed pounce in a raid, the fox only runs" {
  prey = vec2(35, 58)
  var world = staged_world([Feeder(prey)], post: vec2(43, 46), is_raid: true)
  leap_at(edit world, prey)
  put_bird(edit world, 1, standing_at(prey + vec2(2, 0)))
  world.step()
  expect world.hunt.fox.gait == :bolting and world.echo is none and world.hunt.alarms == 0
  expect feathers_in(world) == (false, 0, 0) and world.hunt.feathers == 0
}

// Outside a raid it would set off after forty seconds.
test "a fox that's left alone in a raid moves only when an alarm sends it running" {
  set_time_limit(240s)
  var world = World(seed: each(1, 2, 3), is_raid: true), rest = land.den, steps_since_run = 1000
  for _ in 0..150 * 60 {
    alarms = world.hunt.alarms
    was_running = world.hunt.fox.gait == :bolting
    world.step()
    fox = world.hunt.fox
    expect fox.gait == :prowling or was_running or world.hunt.alarms == alarms + 1

    // It takes a moment to slide to a stop.
    steps_since_run = if fox.gait == :bolting { 0 } else { steps_since_run + 1 }
    if steps_since_run < 60 { rest = fox.at }
    expect (fox.at - rest).length() < 0.01
  }

  expect world.hunt.feathers == 0
}

// The test keeps its own account of the feathers, from the birds' tails and its own lines of sight.
test "in a raid just the right birds cry out, and each feather ends up where it should" {
  set_time_limit(240s)
  var quiet = 0, loud = 0, dropped = 0, delivered = 0
  for seed in 1..=20 {
    var world = World(seed: u32(seed), flock_size: 150, is_raid: true), dice = Dice(u32(seed) + 100)
    var has_feather = false, home = 0, lost = 0
    for _ in 0..300 {
      _ = meddle(edit world, edit dice) catch Refusal(_) {}
      if has_feather { world.lead_fox(vec2(27, 63)) }
      for _ in 0..30 {
        is_alarm = step_and_check_sight(edit world) is not none
        if world.flock.birds.first_where(bird => bird.pose.tail == 0) is some(bitten) {
          (own_view, sentries) = (feeder_looker(world, bitten).view, sentry_lookers(world))
          if own_view == :clear and sentries.any(sentry => sentry.view == :clear) {
            expect is_alarm
          }

          if own_view == :hidden or sentries.all(sentry => sentry.view == :hidden) {
            expect not is_alarm
          }

          expect not has_feather
          if is_alarm { loud += 1 } else { quiet += 1 }
          has_feather = true
        } else if has_feather and is_alarm {
          dropped += 1
        }

        if has_feather and is_alarm { (has_feather, lost) = (false, lost + 1) }
        if has_feather and (world.hunt.fox.at - vec2(27, 63)).length() <= 2 {
          (has_feather, home) = (false, home + 1)
        }

        expect feathers_in(world) == (has_feather, home, lost)
      }
    }

    delivered += home
  }

  expect quiet >= 3 and loud >= 3 and dropped >= 3 and delivered >= 1
}
