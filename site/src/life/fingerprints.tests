// Five minutes of the opening, which must always play the same way.
import ../world { World }

// Mixes every bird, seed and tally into a running hash.
fn add_to_fingerprint(edit fingerprint: u32, world: World) {
  (watch, hunt) = (world.watch, world.hunt)
  var numbers: List<Int> = [watch.sentries.size, watch.turns, hunt.times_foiled, hunt.feathers]
  for seeds in world.ledger.patches { numbers.push(seeds) }
  for id, bird in world.flock.birds {
    account = world.ledger.birds[id]
    numbers.extend([Int(bird.activity), account.reserve, account.eaten, account.perch() else -1])
    for part in [bird.at.x, bird.at.y, bird.height, bird.wait] { numbers.push(part.bits()) }
    for part in [bird.is_relaxed, bird.is_looking_up] {
      numbers.push(if part { 1 } else { 0 })
    }
  }

  for number in numbers {
    fingerprint = (fingerprint ^ (fingerprint >> 15) ^ u32.wrap(number)) *% 16_777_619
  }
}

// There's a fingerprint for each minute, taken before new trees called lookouts. A change that's
// meant to alter how such a field plays has to take them again.
test "a field where no tree is planted plays as it always has, step for step" {
  set_time_limit(240s)
  var world = World.opening(), fingerprint: u32 = 0, fingerprints = List<u32>()
  for _ in 0..5 {
    for _ in 0..60 * 60 {
      world.step()
      add_to_fingerprint(edit fingerprint, world)
    }

    fingerprints.push(fingerprint)
  }

  expect fingerprints == [2_148_722_032, 676_746_311, 63_373_668, 3_011_921_456, 2_192_431_672]
}
