// Which bird a new tree calls, and when.
import shading { Vec2, vec2 }
import ../rules/ledger { Reserve }
import ../testing/worlds {
  Feeder, fell_every_tree, is_aloft_on_duty, meddle, run_for, run_steps, staged_world, trees_taken,
  two_feeders_and_a_sentry,
}
import ../world { Refusal, World, digest, put_bird, restart_hunt }
import ./bird { Activity, Bird }
import ./dice { Dice }

test "a new tree calls the nearest feeder as it's grown, though it isn't full and sees a sentry" {
  var world = two_feeders_and_a_sentry()
  (post, tree, beyond) = (vec2(13, 26), vec2(30, 18), vec2(45, 5))
  world.plant_tree(tree)
  run_steps(edit world, 41)
  expect trees_taken(world) == [post, none, none]
  world.step()
  expect trees_taken(world) == [post, tree, none]

  run_steps(edit world, 18)
  expect world.flock.birds.map(bird => bird.activity) == [:watching, :volunteering, :feeding]
  expect (world.watch.sentries.size, world.watch.turns) == (1, 1)
  expect not world.watch.covers(beyond, world.scrub)
  run_for(edit world, 4s)
  expect (world.watch.sentries.size, world.watch.turns) == (2, 2)
  expect world.watch.covers(beyond, world.scrub)
}

test "a called bird comes down when it's hungry, and the tree doesn't call another" {
  var world = two_feeders_and_a_sentry()
  world.plant_tree(vec2(30, 18))
  run_for(edit world, 1s)
  while trees_taken(world)[1] == vec2(30, 18) { world.step() }
  expect world.ledger.birds[1].reserve == 4 and world.ledger.birds[1].eaten == 0
  for _ in 0..10 * 60 {
    world.step()
    expect not trees_taken(world).has(vec2(30, 18))
  }

  expect world.flock.birds[2].activity == :feeding and world.ledger.birds[2].reserve >= 5
}

test "a new tree calls a feeder from any distance, and it lands there" {
  (tree, feeder) = each((vec2(4, 4), vec2(34, 44)), (vec2(0, 79.9), vec2(127.9, 0)))
  var world = staged_world([Feeder(feeder, reserve: 11)])
  world.plant_tree(tree)
  run_for(edit world, 1s)
  expect trees_taken(world) == [tree]
  run_for(edit world, 14s)
  expect world.watch.sentries.map(sentry => (sentry.bird, sentry.tree.at)) == [(0, tree)]
}

test "a new tree passes over a sentry and birds that are flying or startled, and calls past a bush" {
  (post, tree, behind_bush) = (vec2(34, 18), vec2(30, 18), vec2(30, 40))
  var world = staged_world([
    Feeder(post, reserve: 12),
    Feeder(vec2(90, 70), reserve: 12),
    Feeder(behind_bush, is_looking_up: true),
  ])

  world.plant_tree(post)
  run_for(edit world, 4s)
  world.plant_tree(tree)
  run_steps(edit world, 41)
  activity = each(Activity.flying, :wheeling, :startled)
  put_bird(edit world, 1, Bird { at: tree, goal: vec2(90, 70), activity, wait: 1000 })
  world.step()
  expect trees_taken(world) == [post, none, tree] and world.flock.birds[0].activity == :watching
}

test "trees that are grown together call in the order that they were planted" {
  (left, right) = (vec2(30, 18), vec2(36, 18))
  planted = each([left, right], [right, left])
  var world = staged_world([Feeder(vec2(35, 22)), Feeder(vec2(45, 26))])
  for tree in planted { world.plant_tree(tree) }
  run_for(edit world, 1s)
  expect trees_taken(world) == [planted[0], planted[1]]
}

test "a new tree calls just one of two feeders that are equally near" {
  var world = staged_world([Feeder(vec2(25, 18)), Feeder(vec2(35, 18))])
  world.plant_tree(vec2(30, 18))
  run_for(edit world, 5s)
  expect trees_taken(world).count(tree => tree is not none) == 1
}

// They all finish a peck in the step that the tree is grown, and some would volunteer for it.
test "no full bird takes a new tree ahead of the one that it calls" {
  (tree, crowd) = (vec2(30, 18), vec2(34, 18))
  var world =
    staged_world(List.filled(999, Feeder(crowd, reserve: 12)) + [Feeder(vec2(29, 18), reserve: 6)])
  world.plant_tree(tree)
  run_steps(edit world, 41)
  for id in 0..999 { put_bird(edit world, id, Bird { at: crowd, goal: crowd }) }

  world.step()
  expect trees_taken(world)[999] == tree
}

test "a new tree passes over a feeder that's below its safety margin, but not one that's at it" {
  tree = vec2(30, 18)
  (near, far, taken): (Reserve, Reserve, List<Vec2?>) =
    each((5, 12, [tree, none]), (4, 5, [none, tree]), (4, 0, [none, none]))

  var world =
    staged_world([Feeder(vec2(32, 18), reserve: near), Feeder(vec2(50, 18), reserve: far)])
  world.plant_tree(tree)
  run_for(edit world, 1s)
  expect trees_taken(world) == taken
}

// Nobody is full, so only a call could take a bird up.
test "a tree that's grown while the flock is wheeling calls nobody, then or when they land" {
  var world = staged_world(List.filled_by(20, k => Feeder(vec2(50 + F32(k), 40))))
  restart_hunt(edit world, vec2(47, 40))
  world.lead_fox(vec2(50, 40))
  while not world.flock.birds.all(bird => bird.activity == :wheeling) { world.step() }
  world.plant_tree(vec2(30, 18))
  while not world.flock.birds.all(bird => bird.activity == :feeding) {
    world.step()
    expect not world.flock.birds.any(is_aloft_on_duty)
  }
}

test "a tree that's felled before it's grown calls nobody, and nor do the opening's seven" {
  var world = staged_world([Feeder(vec2(35, 18)), Feeder(vec2(14, 26))])
  world.plant_tree(vec2(30, 18))
  run_steps(edit world, 18)
  world.fell_tree(7)
  for _ in 0..5 * 60 {
    world.step()
    expect world.flock.birds.all(bird => bird.activity == :feeding)
  }
}

test "after its call, a tree gets its lookouts from the full birds as any tree does" {
  var world = World(), lookouts = Set<Int>()
  fell_every_tree(edit world)
  world.plant_tree(vec2(62, 38))
  for _ in 0..90 {
    run_for(edit world, 1s)
    for sentry in world.watch.sentries { lookouts.add(sentry.bird) }
  }

  expect lookouts.size >= 2
}

// The birds that were feeding as this step's trees called, which is before the fox has its turn.
fn feeders_at_call(world: World, before: [Bird], callers: [Vec2]) -> List<Int> {
  (is_alarm, taken) = (world.echo?.age == 0, trees_taken(world))
  List.filled_by(before.size, id => id).filter(id => {
    bird = world.flock.birds[id]
    bird.activity == :feeding
      or (bird.activity == :startled and is_alarm)
      or bird.pose.tail == 0
      or (taken[id] is some(tree) and callers.has(tree))
  })
}

// The test keeps its own list of when each tree is due, and works out who should go from the
// README's rules. The flock starts hungry, so that many feeders are below their margins.
test "just the right bird goes to each new tree, while the viewer leads, plants and fells" {
  set_time_limit(240s)
  var answered = 0, unanswered = 0, passed_over = 0
  for seed in 1..=6 {
    var world = World(seed: u32(seed), flock_size: 40), dice = Dice(u32(seed) + 100)
    var due = Map<Int, Int>()
    for id in 0..40 { digest(edit world, id, dice.below(12)) }
    for step in 0..90 * 60 {
      while dice.chance(0.03) {
        trees = world.grove.trees.map(tree => tree.id)
        if trees.size > 12 { world.fell_tree(trees[dice.below(trees.size)]) }
        _ = meddle(edit world, edit dice) catch Refusal(_) {}
        _ = world.plant_tree(dice.near(vec2(64, 40), 40)) catch Refusal(_) {}
        for tree in world.grove.trees {
          if not trees.has(tree.id) { due[tree.id] = step + 41 }
        }
      }

      before = copy world.flock.birds
      world.step()
      callers = world.grove.trees.filter(tree => due.get(tree.id) == step).map(tree => tree.at)
      var feeders = feeders_at_call(world, before, callers), called = List<Int>()
      for tree in callers {
        feeders.sort_by(id => (world.flock.birds[id].at - tree).length())
        place =
          feeders.find_where(id => world.ledger.birds[id].reserve >= world.ledger.birds[id].margin)
        if place is some(k) {
          called.push(feeders.remove(k))
          expect trees_taken(world).find(tree) == called.last()
          (answered, passed_over) = (answered + 1, passed_over + k)
        } else {
          expect not trees_taken(world).has(tree)
          unanswered += 1
        }
      }

      for id, account in world.ledger.birds {
        perch = account.perch() else continue
        expect (due.get(perch) else 0) <= step
        if not is_aloft_on_duty(before[id]) { expect called.has(id) or account.reserve >= 11 }
      }
    }
  }

  expect answered > 200 and unanswered > 20 and passed_over > 20
}
