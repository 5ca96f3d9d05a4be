// How the sentries are drawn, and the gold on the ground that they see.
import shading { direction, vec2 }
import test_tabs { becomes_true, wait }
import ../testing/hands { mouse }
import ../testing/looking {
  color_of, draw_frame, is_earth, is_gold, is_plain_ground, is_plumage, pixel_of,
}
import ../testing/tabs { open_page, tally }

with test_tabs

// Patches' corners never have a seed on them.
test "the ground is gold just where a sentry can see it" {
  set_time_limit(480s)
  tab = open_page()
  draw_frame(tab)
  world = World.opening()
  spots = List
    .filled_by(21 * 11, k => vec2(F32(4 + k % 21 * 6), F32(12 + k / 21 * 6)))
    .filter(at => is_plain_ground(world, at))
  for at in spots {
    expect is_gold(color_of(tab, at)) == world.watch.covers(at, world.scrub)
  }

  in_reach =
    spots.filter(at => world.watch.sentries.any(sentry => (sentry.tree.at - at).length() < 26))
  expect in_reach.count(at => world.watch.covers(at, world.scrub)) >= 10
  expect in_reach.count(at => not world.watch.covers(at, world.scrub)) >= 3
}

test "each sentry is at the top of its tree, against a dark badge with a bead for each seed it can spare" {
  set_time_limit(480s)
  tab = open_page()
  draw_frame(tab)
  world = World.opening()
  sentries = world.watch.sentries
  expect sentries.size >= 2
  for sentry in sentries {
    (perch, height) = (sentry.tree.under_perch(), sentry.tree.height())
    expect is_plumage(color_of(tab, perch, height + 0.95))
    expect color_of(tab, perch + vec2(1.3, 0), height + 0.95).r < 90
    account = world.ledger.birds[sentry.bird]
    spare = account.reserve - account.margin

    // The bead after the whole ones is being digested, so it may be any size.
    for bead in 0..10 {
      offset = direction(2.2 + F32(bead) * 0.555) * 1.785
      is_lit = color_of(tab, perch + vec2(offset.x, 0), height + 0.95 - offset.y).r > 200
      if bead != spare { expect is_lit == (bead < spare) }
    }
  }
}

test "with every tree felled there's no gold, until a new tree's sentry opens it again" {
  set_time_limit(480s)
  tab = open_page()
  tab.click("Tree")
  for tree in World.opening().grove.trees { mouse.tap(tab, pixel_of(tree.at)) }
  wait(1s)
  draw_frame(tab)
  expect tally(tab, "On watch") == "0"
  expect is_earth(color_of(tab, vec2(60, 8)))

  mouse.tap(tab, pixel_of(vec2(62, 24)))
  expect becomes_true(15s, () => tally(tab, "On watch") == "1")
  draw_frame(tab)
  wait(2s)
  draw_frame(tab)
  expect is_gold(color_of(tab, vec2(60, 8))) and tab.browser_messages().is_empty()
}
