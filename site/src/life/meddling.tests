// What has to stay true of the field, whatever the viewer does to it.
import shading { vec2 }
import ../order { Order }
import ../testing/sightlines { step_and_check_sight }
import ../testing/worlds { is_aloft_on_duty }
import ../world { Refusal, World }
import ./land

// Points a generated order at a plant that's there, or at a place that may be a little way outside
// the field.
fn aim(order: Order, world: World, x: u8, y: u8) -> Order? {
  at = vec2(F32(x) * 0.55 - 6, F32(y) * 0.35 - 5)
  (trees, bushes) = (world.grove.trees, world.scrub.bushes)
  match order {
    :lead_fox(_) => :lead_fox(at)
    :plant_tree(_) => :plant_tree(at)
    :fell_tree(_) => if trees.is_empty() { none } else { :fell_tree(trees[x % trees.size].id) }
    :plant_bush(_) => :plant_bush(at)
    :clear_bush(_) => if bushes.is_empty() { none } else { :clear_bush(x % bushes.size) }
    :call_rain(_) => :call_rain(at)
  }
}

test "the field keeps step with the books, whatever the viewer does" (
  seed: u32,
  orders: [(Order, u8, u8); 12],
) {
  set_time_limit(240s)
  var world = World(seed: seed, flock_size: 60)
  for (order, x, y) in orders {
    if aim(order, world, x, y) is some(aimed) {
      _ = aimed.carry_out(edit world) catch Refusal(_) {}
    }

    for _ in 0..60 { _ = step_and_check_sight(edit world) }
    expect world.scrub.cover == world.scrub.bushes.map(bush => bush.cover())
    expect land.contains(world.hunt.fox.at)
    for id, bird in world.flock.birds {
      expect is_aloft_on_duty(bird) == (world.ledger.birds[id].turn is not none)
      if bird.activity == :feeding { expect land.contains(bird.at) and bird.height == 0 }
    }

    for sentry in world.watch.sentries {
      expect world.grove.find(sentry.tree.id) is not none
        and not world.scrub.is_near(sentry.tree.at, 0)
      expect world.flock.birds[sentry.bird].at == sentry.tree.under_perch()
    }
  }
}
