// Planting and removing trees and bushes. A new tree's call is in calling.tests.
import shading { vec2 }
import ../testing/worlds { fell_every_tree, guarded_world, run_for }
import ../world { Refusal, World }

test "a planted tree gets a sentry, and felling it sends that bird back to feed" {
  var world = World()
  spot = vec2(62, 38)
  fell_every_tree(edit world)
  run_for(edit world, 2s)
  expect world.watch.turns == 0 and not world.watch.covers(spot, world.scrub)

  world.plant_tree(spot)
  run_for(edit world, 8s)
  [sentry] = copy world.watch.sentries else panic("there should be just one sentry")
  expect sentry.tree.at == spot and world.watch.covers(spot + vec2(0, 20), world.scrub)

  world.fell_tree(sentry.tree.id)
  run_for(edit world, 6s)
  expect world.watch.sentries.is_empty() and world.ledger.birds[sentry.bird].turn is none
  expect world.flock.birds[sentry.bird].activity == :feeding
}

test "a planted bush casts a shadow, and clearing it takes the shadow away" {
  var world = guarded_world()
  behind = vec2(25, 46)
  world.plant_bush(vec2(33, 46))
  run_for(edit world, 1s)
  expect not world.watch.covers(behind, world.scrub)
  world.clear_bush(world.scrub.bushes.size - 1)
  expect world.watch.covers(behind, world.scrub)
}

test "nothing is planted off the field, or where it would blind a sentry" {
  var world = World(flock_size: 0)
  expect world.plant_tree(vec2(60, -1)) fails Refusal.off_the_field
  expect world.plant_bush(vec2(129, 5)) fails Refusal.off_the_field
  expect world.plant_bush(vec2(44, 46)) fails Refusal.no_room
  world.plant_bush(vec2(5, 50))
  expect world.plant_tree(vec2(6.5, 50)) fails Refusal.no_room
}

test "there's a limit to the trees and to the bushes" {
  var world = World(flock_size: 0)
  for k in 0..9 { world.plant_tree(vec2(F32(k) * 8 + 4, 1)) }
  expect world.plant_tree(vec2(120, 1)) fails Refusal.too_many
  for k in 0..31 { world.plant_bush(vec2(F32(k) * 3 + 30, 79)) }
  expect world.plant_bush(vec2(127, 79)) fails Refusal.too_many
}
