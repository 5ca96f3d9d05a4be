// The tallies of the viewer's own field.
import shading { vec2 }
import test_tabs { css, wait }
import ../testing/hands { mouse }
import ../testing/looking { pixel_of }
import ../testing/tabs { open_page, tallies, tally }
import ../world { World }

with test_tabs

test "the tallies follow the world, which starts paused for someone who wants less motion" {
  set_time_limit(480s)
  tab = open_page()
  world = World.opening()
  at_ease = world.flock.birds.count(bird => bird.activity == :feeding and bird.is_relaxed)
  first = ["{world.watch.sentries.size}", "{at_ease / 32 * 5}%", "{world.watch.turns}", "0", "0"]
  expect tab.texts(css(".tallies dt")) == ["On watch", "At ease", "Turns", "Fox foiled", "Feathers"]
  expect tallies(tab) == first
  wait(10s)
  expect tallies(tab) == first

  tab.click("Play")
  mouse.press(tab, pixel_of(vec2(21, 46)))
  wait(2500ms)
  mouse.lift(tab)
  wait(2s)
  expect tally(tab, "At ease") == "0%"
  expect tally(tab, "Fox foiled") == "1" and tally(tab, "Feathers") == "0"
}
