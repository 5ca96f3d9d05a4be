import shading { vec2 }
import ./testing/worlds { steps_in, trees_taken }

fn run_for(edit game: Game, time: Duration) {
  for _ in 0..steps_in(time) { game.step() }
}

test "a raid starts afresh each time, and the viewer's own field waits as it was" {
  var game = Game(7)
  game.obey(:plant_tree(vec2(30, 18)))
  game.obey(:clear_bush(0))
  run_for(edit game, 60s)
  own_field = copy game.world()
  expect own_field.grove.trees.size == 8 and own_field.scrub.bushes.size == 32

  game.start_raid()
  first = copy game.world()
  expect first.grove.trees.size == 7 and first.scrub.bushes.size == 33
  game.obey(:plant_bush(vec2(90, 10)))
  game.obey(:lead_fox(first.watch.sentries[0].tree.at))
  run_for(edit game, 10s)
  expect game.world().hunt.alarms == 1
  game.leave_raid()
  expect game.world() == own_field

  game.start_raid()
  second = game.world()
  expect second.scrub == first.scrub and second.hunt == first.hunt and game.raid?.uses_left == 3
  expect every id, bird in second.flock.birds { bird.at != first.flock.birds[id].at }
}

test "the viewer's own field goes on after a raid as if there had been none" {
  var raided = Game(7), left_alone = World.opening()
  raided.start_raid()
  run_for(edit raided, 5s)
  raided.leave_raid()
  run_for(edit raided, 5s)
  worlds.run_for(edit left_alone, 5s)
  expect raided.world() == left_alone
}

test "a tree that's still growing when a raid starts waits to call, and a raid's calls only there" {
  var game = Game(7)
  game.obey(:plant_tree(vec2(90, 10)))
  own_field = copy game.world()
  game.start_raid()
  game.obey(:plant_tree(vec2(30, 18)))
  run_for(edit game, 1s)
  expect trees_taken(game.world()).has(vec2(30, 18))
  game.leave_raid()
  expect game.world() == own_field
  run_for(edit game, 1s)
  expect trees_taken(game.world()).has(vec2(90, 10))
}
