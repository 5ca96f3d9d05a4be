// How the field is drawn: its sky, plants, seeds, rain and edge.
import shading { Vec2, vec2 }
import test_tabs { BrowserTab, css, wait }
import ../life/land
import ../testing/hands { mouse }
import ../testing/looking {
  birds_in_the_open, color_of, colors_in, draw_frame, is_earth, is_leaf, is_plain_ground,
  is_plumage, pixel_of, shows_trunk,
}
import ../testing/tabs { open_page }
import ../testing/windows { Framing, framing_of }
import ../testing/worlds { run_for }
import ../world { World }

with test_tabs

test "the first screen has a red field under a blue sky, with bushes, dead trees and birds" {
  set_time_limit(480s)
  tab = open_page()
  draw_frame(tab)
  world = World.opening()
  sky = tab.color_at(css("canvas"), 400, 4)
  expect sky.b > sky.r + 40 and is_earth(color_of(tab, vec2(10, 83)))
  for bush in world.scrub.bushes { expect is_leaf(color_of(tab, bush.at, 0.5)) }
  for tree in world.grove.trees { expect shows_trunk(tab, tree.at) }
  for bird in birds_in_the_open(world)[..12] { expect is_plumage(color_of(tab, bird.at, 0.55)) }
}

test "a bush casts a shadow away from the morning sun" {
  set_time_limit(480s)
  tab = open_page()
  draw_frame(tab)
  (sunny, shady) = (color_of(tab, vec2(118.9, 68)), color_of(tab, vec2(124.3, 68)))
  expect is_earth(sunny) and shady.r < sunny.r - 25
}

test "night darkens the sky and the earth" {
  set_time_limit(480s)
  tab = open_page()
  tab.click("Play")
  wait(195s)
  tab.click("Pause")
  draw_frame(tab)
  sky = tab.color_at(css("canvas"), 100, 4)
  expect sky.b < 90 and sky.b > sky.r and color_of(tab, vec2(55, 85)).r < 110
}

test "rain falls where it's called, and flowers come up there" {
  set_time_limit(480s)
  tab = open_page()
  tab.click("Rain")
  mouse.tap(tab, pixel_of(vec2(112, 8)))
  wait(2s)
  draw_frame(tab)
  expect colors_in(tab, vec2(110, 9), 48, 2).count(color => color.b > 110) >= 4
  wait(12s)
  draw_frame(tab)
  colors = colors_in(tab, vec2(113, 8), 40, 7)
  expect colors.any(is_leaf) and colors.any(color => color.b > 160 and color.b > color.g + 20)
}

fn pale_pixels_in(tab: BrowserTab, patch: Size) -> Int {
  colors_in(tab, land.patch_center(patch) - 0.85, 14, 10)
    .count(color => color.b > color.r / 3 and color.g > 85)
}

test "seeds show where they lie, and are gone from the ground that the flock has grazed" {
  set_time_limit(480s)
  tab = open_page()
  var world = World.opening()
  tab.click("Play")
  wait(45s)
  run_for(edit world, 45s)
  draw_frame(tab)
  open_ground = List.filled_by(land.patch_count, k => k).filter(patch => {
    at = land.patch_center(patch)
    at.y > 10
      and land.fertility(patch) >= 8
      and not world.watch.covers(at, world.scrub)
      and is_plain_ground(world, at)
      and world.weather.soil[patch].bloom < 0.02
  })

  richest = open_ground.max_by(patch => world.ledger.patches[patch]) else panic("no open ground")
  barest = open_ground.min_by(patch => world.ledger.patches[patch]) else panic("no open ground")
  expect world.ledger.patches[richest] >= 10 and world.ledger.patches[barest] <= 2
  expect pale_pixels_in(tab, richest) >= 10 and pale_pixels_in(tab, barest) <= 5
}

// ## The field's edge

// The average along a row or a column of ground.
fn green_along(tab: BrowserTab, framing: Framing, from: Vec2, to: Vec2) -> Int {
  colors = List.filled_by(30, k => {
    (x, y) = framing.pixel_of(from.mix(to, F32(k) / 29))
    tab.color_at(css("canvas"), x, y)
  })

  colors.sum(color => color.g) / colors.size
}

// A narrow window has only the far edge and the near one in view.
fn check_edges(tab: BrowserTab) {
  for (width, height) in [(320, 568), (844, 390), (1280, 780)] {
    tab.resize(width, height)
    draw_frame(tab)
    var edges: List<(Vec2, Vec2, Vec2)> = [
      (vec2(42, 0), vec2(54, 0), vec2(0, 3)),
      (vec2(42, 80), vec2(54, 80), vec2(0, -2)),
    ]

    if width > 320 {
      edges.push((vec2(0, 68), vec2(0, 79), vec2(2, 0)))
      edges.push((vec2(128, 68), vec2(128, 79), vec2(-2, 0)))
    }

    framing = framing_of(tab)
    for (from, to, inward) in edges {
      expect green_along(tab, framing, from, to)
        > green_along(tab, framing, from + inward, to + inward) + 20
    }
  }
}

test "the field's edge stands out by day and by night, in a raid and out of one" {
  set_time_limit(1920s)
  tab = open_page()
  check_edges(tab)
  tab.resize(1024, 717)
  tab.press("r")
  mouse.tap(tab, pixel_of(vec2(27, 68)))
  wait(195s)
  tab.press("p")
  check_edges(tab)
  expect tab.color_at(css("canvas"), 600, 4).b < 90
}
