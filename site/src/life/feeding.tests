// How the flock eats the seeds, and how they ripen again.
import ../testing/worlds { run_for }
import ../world { World, ripen_bare_field, step_seconds }
import ./flock { Surroundings }
import ./land

test "the flock grazes the ground under it, and works its way across the field" {
  var world = World()
  (start, before) = (world.flock.pasture.center, copy world.ledger.patches)
  run_for(edit world, 60s)
  near = List
    .filled_by(land.patch_count, k => k)
    .filter(k => (land.patch_center(k) - start).length() < 15)
  expect near.sum(k => world.ledger.patches[k]) < near.sum(k => before[k]) * 2 / 3
  expect world.flock.birds.count(bird => (bird.at - world.flock.pasture.center).length() < 42) > 600
  expect (world.flock.pasture.center - start).length() > 10
}

test "each seed that a bird eats comes out of the patch that it's standing in" {
  world = World(flock_size: 30)
  var grazers = copy world.flock, books = copy world.ledger, meals = 0
  around = Surroundings { scrub: world.scrub, grove: world.grove, watch: world.watch }
  for _ in 0..20 * 60 {
    (birds, accounts) = (copy grazers.birds, copy books.birds)
    var expected = books.patches.map(seeds => Int(seeds))
    grazers.step(step_seconds, edit books, around)
    for id, bird in birds {
      eaten = books.birds[id].eaten - accounts[id].eaten
      expected[land.patch_at(bird.at)] -= eaten
      meals += eaten
    }

    expect books.patches.map(seeds => Int(seeds)) == expected
  }

  expect meals > 50
}

test "without rain, bare ground ripens again as far as its fertility allows" {
  var world = World(flock_size: 0)
  ripen_bare_field(edit world, 400 * 60)
  for patch, seeds in world.ledger.patches { expect seeds == land.fertility(patch) }
}
