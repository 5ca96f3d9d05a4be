import shading { direction, vec2 }
import ../testing/worlds { Feeder, staged_world }
import ../world { move_fox }

// The bush at (68, 73), whose radius is 2.1, is five paces to its right.
const feeder = vec2(63, 73)

fn world_with_fox(paces_off: F32, is_looking_up: Bool = true, is_raid: Bool = true) -> World {
  var world = staged_world([Feeder(feeder, is_looking_up: is_looking_up)], is_raid: is_raid)
  move_fox(edit world, feeder - vec2(paces_off, 0))
  world
}

// This runs the shader on the CPU.
fn is_marked(world: World, at: Vec2) -> Bool {
  var bushes = List<Circle>()
  gazes = gazes_in(world, edit bushes)
  gazes.any(gaze => gaze.depth_at(at, bushes) is some(depth) and depth > 0)
}

test "a feeder near the fox marks the ground that it sees, as far as a bush lets it" {
  world = world_with_fox(each(12, 14.9))
  for k in 1..8 {
    way = direction(F32(k) * 0.785)
    expect is_marked(world, feeder + way * 8) and not is_marked(world, feeder + way * 9)
  }

  expect is_marked(world, feeder + vec2(2.5, 0)) and not is_marked(world, feeder + vec2(8, 0))
}

test "a feeder marks nothing with its head down, or far from the fox, or outside a raid" {
  for world in [
    world_with_fox(12, is_looking_up: false),
    world_with_fox(15.1),
    world_with_fox(16),
    world_with_fox(12, is_raid: false),
  ] {
    var bushes = List<Circle>()
    expect gazes_in(world, edit bushes).is_empty()
  }
}
