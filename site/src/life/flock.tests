// The pasture can come this near to a corner, and then part of it is off the field. An alarm would
// send the bird wheeling instead, so this is one that couldn't see what bit it.
test "a bitten bird that raises no alarm lands on the field, even from a corner of it" {
  var ledger = Ledger.new(List.filled(land.patch_count, 5))
  (scrub, grove, watch) = (Scrub(), Grove(), Watch())
  var flock = Flock.new(100, edit ledger, scrub, 1)
  flock.pasture = Pasture(vec2(20, 20))
  for id in 0..100 { flock.pluck(id) }
  for _ in 0..15 * 60 {
    flock.step(1.0 / 60.0, edit ledger, Surroundings { scrub, grove, watch })
    for bird in flock.birds {
      if bird.activity == :feeding { expect land.contains(bird.at) }
    }
  }

  expect flock.birds.count(bird => bird.activity == :feeding) > 50
}

test "the fox's prey is the nearest bird that's feeding and within reach" {
  var flock = Flock { pasture: Pasture(vec2(62, 42)), dice: Dice(1) }
  for x in [13, 12, 11, 14] {
    flock.birds.push(Bird { at: vec2(F32(x), 10), goal: vec2(F32(x), 10) })
  }

  flock.birds[2].fly_to(vec2(50, 50))
  expect flock.feeder_near(vec2(10, 10), 5) == 1
  expect flock.feeder_near(vec2(10, 10), 1.9) is none
}

// Only this file can write a flock's birds. Other tests get here through world.tests.
pub fn put_bird(edit flock: Flock, id: Size, bird: Bird) { flock.birds[id] = bird }
