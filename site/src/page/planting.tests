// Planting and removing with Tree and Bush, and the lookout that a new tree calls.
import shading { vec2 }
import test_tabs { css, wait }
import ../life/grove { Tree }
import ../testing/hands { mouse }
import ../testing/looking {
  color_of, draw_frame, is_earth, is_gold, is_leaf, is_plumage, pixel_of, shows_trunk,
}
import ../testing/tabs { blank_window, hint_of, open_page, tally }
import ../testing/worlds { run_for }
import ../world { World }

with test_tabs

test "a tree and a bush stand where they're planted, until they're tapped again" {
  set_time_limit(480s)
  tab = open_page()
  (tree, bush) = (vec2(122, 58), vec2(6, 50))
  tab.click("Tree")
  expect tab.texts(css(".hint"))
    == ["Tap to plant a dead tree, or tap one to fell it. A new tree calls a lookout."]
  mouse.tap(tab, pixel_of(tree))
  tab.click("Bush")
  mouse.tap(tab, pixel_of(bush))
  wait(1s)
  draw_frame(tab)
  expect shows_trunk(tab, tree) and is_leaf(color_of(tab, bush, 0.5))

  mouse.tap(tab, pixel_of(bush))
  tab.click("Tree")
  mouse.tap(tab, pixel_of(tree - vec2(0, 8)))
  wait(200ms)
  draw_frame(tab)
  for ground in [color_of(tab, tree, 0.3), color_of(tab, bush, 0.5)] {
    expect is_earth(ground) or is_gold(ground)
  }
}

// The tree is too far from the flock for any bird to volunteer.
test "a new tree gets a lookout, whose gold opens around it and who counts in the tallies" {
  set_time_limit(480s)
  tab = open_page()
  var world = World.opening()
  (at, beside) = (vec2(122, 12), vec2(122, 16))
  world.plant_tree(at)
  tree = copy world.grove.trees[7]
  tab.click("Tree")
  mouse.tap(tab, pixel_of(at))
  wait(1s)
  draw_frame(tab)
  expect not is_plumage(color_of(tab, tree.under_perch(), tree.height() + 0.95))
  expect is_earth(color_of(tab, beside))

  wait(6900ms)
  tab.click("Pause")
  draw_frame(tab)
  expect is_plumage(color_of(tab, tree.under_perch(), tree.height() + 0.95))
  expect is_gold(color_of(tab, beside))
  run_for(edit world, 8s)
  expect world.watch.sentries.any(sentry => sentry.tree.at == at)
  expect tally(tab, "On watch") == "{world.watch.sentries.size}"
  expect tally(tab, "Turns") == "{world.watch.turns}"
}

test "in a raid the Tree tool says that a new tree calls a lookout, and one comes" {
  set_time_limit(480s)
  tab = open_page()
  tree = Tree { id: 7, at: vec2(122, 12) }
  tab.click("Raid")
  tab.click("Tree")
  expect hint_of(tab) == "Tap to spend a use on a dead tree. A new tree calls a lookout."
  mouse.tap(tab, pixel_of(tree.at))
  wait(8s)
  draw_frame(tab)
  expect is_plumage(color_of(tab, tree.under_perch(), tree.height() + 0.95))
  expect tally(tab, "Uses left") == "2"
}

test "the README's first thing to try: a tree beside the fox gets a lookout, who sends the flock up" {
  set_time_limit(480s)
  tab = blank_window(1280, 780, is_still: false)
  tab.visit("/")
  wait(each(1s, 20s))
  tab.press("2")
  tab.press("e")
  wait(3s)
  expect tally(tab, "Fox foiled") == "0"
  wait(2s)
  expect tally(tab, "Fox foiled") == "1" and tally(tab, "At ease") == "0%"
}
