import shading { direction, vec2 }
import test_tabs
import ../raid { Raid }
import ../testing/looking { color_of, draw_frame, is_gold }
import ../testing/player { play_until_carrying }
import ../testing/tabs { open_page }
import ../testing/worlds { Feeder, staged_world }
import ../world { move_fox }

// The bush at (68, 73), whose radius is 2.1, is five paces to its right.
const feeder = vec2(63, 73)

fn world_with_fox(paces_off: F32, is_looking_up: Bool = true, is_raid: Bool = true) -> World {
  var world = staged_world([Feeder(feeder, is_looking_up: is_looking_up)], is_raid: is_raid)
  move_fox(edit world, feeder - vec2(paces_off, 0))
  world
}

// This runs the shader on the CPU.
fn is_marked(world: World, at: Vec2) -> Bool {
  var bushes = List<Circle>()
  gazes = gazes_in(world, edit bushes)
  gazes.any(gaze => gaze.depth_at(at, bushes) is some(depth) and depth > 0)
}

test "a feeder near the fox marks the ground that it sees, as far as a bush lets it" {
  world = world_with_fox(each(12, 14.9))
  for k in 1..8 {
    way = direction(F32(k) * 0.785)
    expect is_marked(world, feeder + way * 8) and not is_marked(world, feeder + way * 9)
  }

  expect is_marked(world, feeder + vec2(2.5, 0)) and not is_marked(world, feeder + vec2(8, 0))
}

test "a feeder marks nothing with its head down, or far from the fox, or outside a raid" {
  for world in [
    world_with_fox(12, is_looking_up: false),
    world_with_fox(15.1),
    world_with_fox(16),
    world_with_fox(12, is_raid: false),
  ] {
    var bushes = List<Circle>()
    expect gazes_in(world, edit bushes).is_empty()
  }
}

// ## In the page

// This walks along each line in floats, which shares nothing with the shader.
fn is_seen_by_near_feeder(world: World, at: Vec2) -> Bool {
  world.flock.birds.any(bird => {
    bird.activity == :feeding
      and bird.is_looking_up
      and (bird.at - world.hunt.fox.at).length() < 15
      and (bird.at - at).length() < 8.5
      and every k in 0..=50 { not world.scrub.is_near(bird.at.mix(at, F32(k) / 50), 0) }
  })
}

// Nothing is drawn over this spot, and no edge of a view is near it.
fn is_clear_to_look_at(world: World, at: Vec2) -> Bool {
  around = [vec2(0.6, 0), vec2(-0.6, 0), vec2(0, 0.6), vec2(0, -0.6)].map(step => at + step)
  around.all(near => is_seen_by_near_feeder(world, near) == is_seen_by_near_feeder(world, at))
    and not world.scrub.is_near(at + vec2(0, 1), 2)
    and (at - world.hunt.fox.at).length() > 7
    and (at - vec2(27, 60)).length() > 7
    and world.flock.birds.all(
      bird => (bird.at - vec2(0, bird.height / 0.72 + 1) - at).length() > 1.7
    )
    and world.grove.trees.all(
      tree => (tree.at.x - at.x).abs() > 5 or not (-2 < tree.at.y - at.y < 15)
    )
}

// Patches' corners never have a seed on them.
test "the ground is faintly marked just where a feeder near the fox can see it, even in a crowd"
    with test_tabs {
  set_time_limit(480s)
  tab = open_page(raid_seed: 1100)
  var raid = Raid(1100)
  tab.press("r")
  for is_carrying in [true, false, true, false, true] {
    play_until_carrying(tab, edit raid, is_carrying: is_carrying)
  }

  tab.press("p")
  draw_frame(tab)
  world = raid.world
  spots = List
    .filled_by(18 * 20, k => vec2(F32(20 + k % 18 * 2), F32(32 + k / 18 * 2)))
    .filter(at => is_clear_to_look_at(world, at))
  for at in spots {
    color = color_of(tab, at)
    expect (color.b > 60) == is_seen_by_near_feeder(world, at)
      and color.b < 100
      and not is_gold(color)
  }

  marked = spots.count(at => is_seen_by_near_feeder(world, at))
  expect marked >= 10 and spots.size - marked >= 100
}
