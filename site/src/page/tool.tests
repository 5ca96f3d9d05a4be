import shading { vec2 }

// The place on the field that a tap points at, if it's this far across and up from a plant's foot.
fn above(foot: Vec2, across: F32, up: F32) -> Vec2 { foot + vec2(across, -up / picture.squash) }

test "a tap on the top of a bush clears it" {
  var world = World(flock_size: 0)
  bush = copy world.scrub.bushes[0]
  Tool.bush.tap(edit world, above(bush.at, 0, bush.radius * 0.9))
  expect world.scrub.bushes == World(flock_size: 0).scrub.bushes[1..]
}

test "a tap on a bough fells its tree" {
  var world = World(flock_size: 0)
  Tool.tree.tap(edit world, above(vec2(13, 26), 3.2, 5))
  expect world.grove.trees.map(tree => tree.id) == [1, 2, 3, 4, 5, 6]
}

test "a tap on a tree's trunk fells that tree, and not a newer one behind it" {
  var world = World(flock_size: 0)
  world.plant_tree(vec2(14.5, 22))
  for _ in 0..60 { world.step() }
  Tool.tree.tap(edit world, above(vec2(13, 26), 0, 2.5))
  expect world.grove.trees.map(tree => tree.id) == [1, 2, 3, 4, 5, 6, 7]
}
