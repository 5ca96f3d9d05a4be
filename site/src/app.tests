import shading { Vec2, direction, vec2 }
import test_tabs { BrowserTab, becomes_true, css, open_tab, wait }
import ./art/picture
import ./art/signs
import ./life/bird { Bird }
import ./life/land
import ./testing/hands { mouse }
import ./testing/looking {
  color_of, colors_in, draw_frame, is_earth, is_fur, is_gold, is_leaf, is_plumage, is_warning,
  pixel_of, shows_trunk,
}
import ./testing/tabs { open_page, tally }
import ./testing/worlds { run_for }
import ./world { World }

with test_tabs

// The feeders that nothing is standing in front of.
fn birds_in_the_open(world: World) -> List<Bird> {
  world.flock.birds.filter(bird => {
    bird.activity == :feeding
      and world.flock.birds.count(other => (other.at - bird.at).length() < 2) == 1
      and not world.scrub.is_near(bird.at, 3)
      and world.grove.trees.all(tree => (tree.at.x - bird.at.x).abs() > 5)
  })
}

test "the first screen has a red field under a blue sky, with bushes, dead trees and birds" {
  set_time_limit(480s)
  tab = open_page()
  draw_frame(tab)
  world = World.opening()
  sky = tab.color_at(css("canvas"), 400, 4)
  expect sky.b > sky.r + 40 and is_earth(color_of(tab, vec2(10, 83)))
  for bush in world.scrub.bushes { expect is_leaf(color_of(tab, bush.at, 0.5)) }
  for tree in world.grove.trees { expect shows_trunk(tab, tree.at) }
  for bird in birds_in_the_open(world)[..12] { expect is_plumage(color_of(tab, bird.at, 0.55)) }
}

// Whether nothing stands on this spot or in front of it, and no shadow's edge is near.
fn is_plain_ground(world: World, at: Vec2) -> Bool {
  is_watched = world.watch.covers(at, world.scrub)
  around = [vec2(1, 0), vec2(-1, 0), vec2(0, 1), vec2(0, -1)]
  around.all(step => world.watch.covers(at + step * 0.6, world.scrub) == is_watched)
    and not world.scrub.is_near(at, 2.5)
    and world.flock.birds.all(
      bird => (picture.place(bird.at, bird.height) - picture.place(at)).length() > 2
    )
    and world.grove.trees.all(
      tree => (tree.at.x - at.x).abs() > 9 or not (-5 < tree.at.y - at.y < 19)
    )
}

// Patches' corners never have a seed on them.
test "the ground is gold just where a sentry can see it" {
  set_time_limit(480s)
  tab = open_page()
  draw_frame(tab)
  world = World.opening()
  spots = List
    .filled_by(21 * 11, k => vec2(F32(4 + k % 21 * 6), F32(12 + k / 21 * 6)))
    .filter(at => is_plain_ground(world, at))
  for at in spots {
    expect is_gold(color_of(tab, at)) == world.watch.covers(at, world.scrub)
  }

  in_reach =
    spots.filter(at => world.watch.sentries.any(sentry => (sentry.tree.at - at).length() < 26))
  expect in_reach.count(at => world.watch.covers(at, world.scrub)) >= 10
  expect in_reach.count(at => not world.watch.covers(at, world.scrub)) >= 3
}

test "each sentry is at the top of its tree, against a dark badge with a bead for each seed it can spare" {
  set_time_limit(480s)
  tab = open_page()
  draw_frame(tab)
  world = World.opening()
  sentries = world.watch.sentries
  expect sentries.size >= 2
  for sentry in sentries {
    (perch, height) = (sentry.tree.under_perch(), sentry.tree.height())
    expect is_plumage(color_of(tab, perch, height + 0.95))
    expect color_of(tab, perch + vec2(1.3, 0), height + 0.95).r < 90
    account = world.ledger.birds[sentry.bird]
    spare = account.reserve - account.margin

    // The bead after the whole ones is being digested, so it may be any size.
    for bead in 0..10 {
      offset = direction(2.2 + F32(bead) * 0.555) * 1.785
      is_lit = color_of(tab, perch + vec2(offset.x, 0), height + 0.95 - offset.y).r > 200
      if bead != spare { expect is_lit == (bead < spare) }
    }
  }
}

test "the fox goes where it's led, and a sentry's stare fills its ring until the flock goes up" {
  set_time_limit(480s)
  tab = open_page()
  draw_frame(tab)
  den = World.opening().hunt.fox.at
  expect is_fur(color_of(tab, den, 0.6))

  // It faces right, so the white tip of its tail is on the left.
  expect colors_in(tab, den - vec2(3, 1.2), 3, 5).any(is_plumage)

  // It's led to the edge of the shadow that it starts in, and then into the gold.
  (hidden, exposed) = (vec2(20, 62), vec2(21, 54))
  mouse.press(tab, pixel_of(hidden))
  wait(2s)
  draw_frame(tab)
  expect is_fur(color_of(tab, hidden, 0.6)) and not is_warning(color_of(tab, hidden + vec2(0, 4.2)))
  mouse.lift(tab)
  mouse.press(tab, pixel_of(exposed))
  wait(800ms)
  draw_frame(tab)
  expect List
    .filled_by(24, k => vec2(20.5, 57 + F32(k) / 3))
    .any(at => is_warning(color_of(tab, at)))

  mouse.lift(tab)
  wait(4s)
  draw_frame(tab)
  feeders = birds_in_the_open(World.opening()).filter(bird => bird.at.x < 45)
  expect feeders.size >= 3 and feeders.all(bird => not is_plumage(color_of(tab, bird.at, 0.55)))
}

test "a browser with no GPU is told so" {
  expect open_tab("/").is_visible("This page needs WebGPU.")
}

test "night darkens the sky and the earth" {
  set_time_limit(480s)
  tab = open_page()
  tab.click("Play")
  wait(195s)
  tab.click("Pause")
  draw_frame(tab)
  sky = tab.color_at(css("canvas"), 100, 4)
  expect sky.b < 90 and sky.b > sky.r and color_of(tab, vec2(55, 85)).r < 110
}

test "rain falls where it's called, and flowers come up there" {
  set_time_limit(480s)
  tab = open_page()
  tab.click("Rain")
  mouse.tap(tab, pixel_of(vec2(112, 8)))
  wait(2s)
  draw_frame(tab)
  expect colors_in(tab, vec2(110, 9), 48, 2).count(color => color.b > 110) >= 4
  wait(12s)
  draw_frame(tab)
  colors = colors_in(tab, vec2(113, 8), 40, 7)
  expect colors.any(is_leaf) and colors.any(color => color.b > 160 and color.b > color.g + 20)
}

// ## The smaller things

fn pale_pixels_in(tab: BrowserTab, patch: Size) -> Int {
  colors_in(tab, land.patch_center(patch) - 0.85, 14, 10)
    .count(color => color.b > color.r / 3 and color.g > 85)
}

test "seeds show where they lie, and are gone from the ground that the flock has grazed" {
  set_time_limit(480s)
  tab = open_page()
  var world = World.opening()
  tab.click("Play")
  wait(45s)
  run_for(edit world, 45s)
  draw_frame(tab)
  open_ground = List.filled_by(land.patch_count, k => k).filter(patch => {
    at = land.patch_center(patch)
    at.y > 10
      and land.fertility(patch) >= 8
      and not world.watch.covers(at, world.scrub)
      and is_plain_ground(world, at)
      and world.weather.soil[patch].bloom < 0.02
  })

  richest = open_ground.max_by(patch => world.ledger.patches[patch]) else panic("no open ground")
  barest = open_ground.min_by(patch => world.ledger.patches[patch]) else panic("no open ground")
  expect world.ledger.patches[richest] >= 10 and world.ledger.patches[barest] <= 2
  expect pale_pixels_in(tab, richest) >= 10 and pale_pixels_in(tab, barest) <= 5
}

test "a bush casts a shadow away from the morning sun" {
  set_time_limit(480s)
  tab = open_page()
  draw_frame(tab)
  (sunny, shady) = (color_of(tab, vec2(118.9, 68)), color_of(tab, vec2(124.3, 68)))
  expect is_earth(sunny) and shady.r < sunny.r - 25
}

// The same fox is led in the page and in a world of the test's own, which says when and where to
// look.
test "a sentry's stare points at the fox, and its alarm spreads in a ring" {
  set_time_limit(480s)
  tab = open_page()
  var world = World.opening()
  mouse.tap(tab, pixel_of(vec2(22, 50)))
  world.lead_fox(vec2(22, 50))
  while world.hunt.suspicion < 0.45 {
    wait(100ms)
    run_for(edit world, 100ms)
  }

  draw_frame(tab)
  run_for(edit world, 100ms)
  sentry = world.hunt.witnesses[0]
  (fox, head) =
    (picture.place(world.hunt.fox.at, 0.8), picture.place(sentry.perch, sentry.height + 1.4))
  line =
    List.filled_by(20, k => color_of(tab, picture.ground_under(fox.mix(head, 0.2 + F32(k) / 50))))
  expect line.count(color => color.r < 120 and color.g < 90) >= 6
  expect colors_in(tab, vec2(21, 50), 16, 1).any(color => color.b > 200)

  run_until_echo(tab, edit world, 0.4)
  echo = world.echo else panic("the loop waited for it")
  edge = picture.ground_under(
    picture.place(echo.outcry.witness.perch, echo.outcry.witness.height + 1.4)
  ) - vec2(echo.age * 42, 0)
  expect colors_in(tab, edge - vec2(1, 0), 20, 1).count(color => color.b > 130) >= 4
}

test "the world outlasts the loss of the GPU" {
  set_time_limit(480s)
  tab = open_page()
  tab.click("Bush")
  mouse.tap(tab, pixel_of(vec2(6, 50)))
  tab.lose_gpu(missing_for: 3s)
  wait(8s)
  draw_frame(tab)
  expect is_leaf(color_of(tab, vec2(6, 50), 0.5))
}

test "a pounce leaves feathers in the air, and is counted" {
  set_time_limit(480s)
  tab = open_page()
  var world = World.opening()
  tab.click("Play")
  while world.hunt.feathers == 0 or (world.echo?.age else 0) < 3 {
    wait(1s)
    run_for(edit world, 1s)
  }

  draw_frame(tab)
  run_for(edit world, 100ms)
  expect tally(tab, "Feathers") == "1"
  feathers =
    signs.signs_in_air(world).filter_map(sign => if sign is :feather(at, _, _) { at } else { none })
  bite = picture.place(
    land.from_point((world.echo else panic("the loop waited for it")).outcry.alarm.fox)
  )
  expect feathers.size == 14 and feathers.all(at => (at - bite).length() < 8)
  expect feathers.count(at => color_of(tab, picture.ground_under(at)).b > 150) >= 10
}

test "after an alarm every head comes up, and then the flock is drawn in the air" {
  set_time_limit(480s)
  tab = open_page()
  var world = World.opening()
  draw_frame(tab)
  far_birds = birds_in_the_open(world).filter(bird => bird.at.x > 75 and bird.pose.bow > 0.9)
  expect far_birds.size >= 3 and far_birds.all(bird => not is_plumage(color_of(tab, bird.at, 1.15)))

  mouse.tap(tab, pixel_of(vec2(22, 50)))
  world.lead_fox(vec2(22, 50))
  run_until_echo(tab, edit world, 0.4)
  alert = world.flock.birds.filter(bird => bird.activity == :startled and bird.at.x > 85)
  expect alert.size >= 5
  expect alert.count(
    bird => is_plumage(color_of(tab, bird.at + vec2(bird.pose.facing * 0.1, 0), 1.05))
  ) * 2 > alert.size

  run_until_echo(tab, edit world, 3)
  highest = world.flock.birds
    .filter(bird => bird.activity == :wheeling)
    .sorted_by(bird => picture.place(bird.at, bird.height).y)
  expect highest[..10].count(bird => color_of(tab, bird.at, bird.height + 0.7).b > 150) >= 8
}

// Runs the page and the test's own world side by side, and draws the frame that they stop at.
fn run_until_echo(tab: BrowserTab, edit world: World, age: F32) {
  while (world.echo?.age else 0) < age {
    wait(100ms)
    run_for(edit world, 100ms)
  }

  draw_frame(tab)
  run_for(edit world, 100ms)
}

test "with every tree felled there's no gold, until a new tree's sentry opens it again" {
  set_time_limit(480s)
  tab = open_page()
  tab.click("Tree")
  for tree in World.opening().grove.trees { mouse.tap(tab, pixel_of(tree.at)) }
  wait(1s)
  draw_frame(tab)
  expect tally(tab, "On watch") == "0"
  expect is_earth(color_of(tab, vec2(60, 8)))

  mouse.tap(tab, pixel_of(vec2(62, 24)))
  expect becomes_true(15s, () => tally(tab, "On watch") == "1")
  draw_frame(tab)
  wait(2s)
  draw_frame(tab)
  expect is_gold(color_of(tab, vec2(60, 8))) and tab.browser_messages().is_empty()
}
