fn run_for(edit world: World, seconds: Int) {
  for _ in 0..seconds * 60 { world.step() }
}

test "the flock grazes the ground under it, and works its way across the field" {
  var world = World()
  (start, before) = (world.flock.pasture.center, copy world.ledger.patches)
  run_for(edit world, 60)
  near = List
    .filled_by(land.patch_count, k => k)
    .filter(k => (land.patch_center(k) - start).length() < 15)
  expect near.sum(k => world.ledger.patches[k]) < near.sum(k => before[k]) * 2 / 3
  expect world.flock.birds.count(bird => (bird.at - world.flock.pasture.center).length() < 42) > 600
  expect (world.flock.pasture.center - start).length() > 10
}

test "bare ground ripens again, as far as its fertility allows" {
  var world = World(flock_size: 0)
  world.ledger = Ledger.new(List.filled(land.patch_count, 0))
  run_for(edit world, 400)
  for patch, seeds in world.ledger.patches { expect seeds == land.fertility(patch) }
}
