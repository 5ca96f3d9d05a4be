import shading { vec2 }
import ./life/land
import ./testing/player { heading_for, hold_for_a_moment }
import ./testing/worlds { Feeder, staged_world, steps_in, trees_taken, two_feeders_and_a_sentry }
import ./world { add_to_score, fill_ring, give_feather, move_fox, step_seconds }

fn run_for(edit raid: Raid, time: Duration) {
  for _ in 0..steps_in(time) { raid.step() }
}

expect F32(steps_per_second) * step_seconds == 1

// Feathers home, alarms and seconds left.
fn counts_of(raid: Raid) -> (Int, Int, Int) {
  (raid.world.hunt.feathers_home, raid.world.hunt.alarms, raid.seconds_left())
}

test "every raid has the opening's plants and hour, a sentry, an unseen fox and luck of its own" {
  set_time_limit(240s)
  opening = World.opening()
  var seed: u32 = each(0, 4_294_967_280), places = Set<Int>()
  for _ in 0..30 {
    raid = Raid(seed)
    world = raid.world
    expect world.grove == opening.grove and world.grove.trees.size == 7
    expect world.scrub == opening.scrub and world.scrub.bushes.size == 33
    expect world.time == opening.time and world.flock.birds.size == 640
    expect not world.watch.sentries.is_empty() and world.echo is none
    expect world.hunt.fox.at == vec2(27, 63) and not world.watch.covers(vec2(27, 63), world.scrub)
    expect world.hunt.witnesses.is_empty() and world.hunt.suspicion == 0
    expect counts_of(raid) == (0, 0, 300) and raid.ending() is none
    places.add(world.flock.birds.sum(bird => Int(land.to_point(bird.at).x)))
    seed = raid.next_seed()
  }

  expect places.size == 30
}

test "a tree calls the same bird in a raid and costs a use, and one that's refused does neither" {
  var raid = Raid { world: two_feeders_and_a_sentry(is_raid: true), seed: 0 }
  expect raid.obey(:plant_tree(vec2(30, 7))) fails Refusal.no_room
  run_for(edit raid, 1s)
  expect trees_taken(raid.world) == [vec2(13, 26), none, none] and raid.uses_left == 3
  raid.obey(:plant_tree(vec2(30, 18)))
  run_for(edit raid, 1s)
  expect trees_taken(raid.world) == [vec2(13, 26), vec2(30, 18), none] and raid.uses_left == 2
}

// ## Ending

// The fox has a feather, and its next step takes it from `paces` right of the den toward it. A
// feeder beside the den is watching it.
fn last_dash(home: Int, alarms: Int, paces: F32, suspicion: F32, steps: Int = 600) -> Raid {
  var world = staged_world([Feeder(land.den + vec2(0, 4), is_looking_up: true)], is_raid: true)
  add_to_score(edit world, home, alarms)
  move_fox(edit world, land.den + vec2(paces, 0))
  fill_ring(edit world, suspicion)
  give_feather(edit world)
  world.lead_fox(land.den)
  Raid { world, seed: 0, steps }
}

fn check_stands_still(edit raid: Raid) {
  (ended, at) = (copy raid, vec2(90, 10))
  for order in [
    Order.lead_fox(at),
    :plant_tree(at),
    :plant_bush(at),
    :call_rain(at),
    :fell_tree(0),
  ] {
    raid.obey(order)
    run_for(edit raid, 2s)
  }

  expect raid == ended
}

test "the third feather home wins, and the second doesn't" {
  (home, ending) = each((1, none), (2, some(Ending.won)))
  var raid = last_dash(home, 2, 2.01, 0)
  expect raid.ending() is none
  raid.step()
  expect raid.ending() == ending and counts_of(raid) == (home + 1, 2, 290)
}

test "a ring that closes in the very step that the third feather arrives loses the raid" {
  var raid = last_dash(2, 2, 2.01, 0.999)
  raid.step()
  expect (raid.world.hunt.fox.at - land.den).length() < 2
  expect raid.ending() == :too_many_alarms and counts_of(raid) == (2, 3, 290)
  check_stands_still(edit raid)
}

test "an earlier alarm in the step that a feather arrives loses just the feather" {
  var raid = last_dash(2, 1, 2.01, 0.999)
  run_for(edit raid, 1s)
  expect raid.ending() is none and counts_of(raid) == (2, 2, 289)
}

test "in the step that makes five minutes, an alarm comes first, then a feather, then the clock" {
  (paces, suspicion, ending, home) = each(
    (F32(2.01), F32(0.999), Ending.too_many_alarms, 2),
    (F32(2.01), F32(0), Ending.won, 3),
    (F32(2.04), F32(0), Ending.out_of_time, 2),
  )

  var raid = last_dash(2, 2, paces, suspicion, steps: 17_999)
  expect raid.ending() is none and raid.seconds_left() == 1
  raid.step()
  expect raid.ending() == ending and raid.world.hunt.feathers_home == home
  expect raid.seconds_left() == 0 and raid.seconds_played() == 300
  check_stands_still(edit raid)
}

test "a fox that's a step short at five minutes would have been home in the next" {
  var raid = last_dash(2, 2, 2.04, 0, steps: 17_998)
  raid.step()
  expect raid.ending() is none
  raid.step()
  expect raid.ending() == :won
}

test "a raid in which nothing happens lasts just five minutes" {
  var raid = Raid { world: staged_world([Feeder(vec2(100, 2))], is_raid: true), seed: 0 }
  run_for(edit raid, 299s)
  for _ in 0..59 { raid.step() }
  expect raid.ending() is none
  raid.step()
  expect raid.ending() == :out_of_time and counts_of(raid) == (0, 0, 0)
}

// ## Playing

fn played(seed: u32, is_careful: Bool) -> Raid {
  var raid = Raid(seed)
  while not raid.is_over() {
    hold_for_a_moment(edit raid, heading_for(raid.world, is_careful))
  }

  raid
}

test "a fox that reads the shadows brings home far more feathers than one that charges" {
  set_time_limit(240s)
  seeds = List.filled_by(8, k => u32(1000 + k * 100))
  (careful, charging) =
    (seeds.map(seed => played(seed, true)), seeds.map(seed => played(seed, false)))
  expect careful.sum(raid => counts_of(raid).0) > charging.sum(raid => counts_of(raid).0) * 2
  expect careful.any(raid => raid.ending() == :won)
}
