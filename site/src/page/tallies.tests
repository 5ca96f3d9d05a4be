// The tallies of the viewer's own field.
import shading { vec2 }
import test_tabs { BrowserTab, css, wait }
import ../art/fox as fox_art
import ../art/picture
import ../life/fox { Fox }
import ../testing/hands { mouse }
import ../testing/looking { color_of, draw_frame, is_plumage, pixel_of }
import ../testing/tabs { open_page, tallies, tally }
import ../testing/worlds { run_for }
import ../world { World }

with test_tabs

test "the tallies follow the world, which starts paused for someone who wants less motion" {
  set_time_limit(480s)
  tab = open_page()
  world = World.opening()
  at_ease = world.flock.birds.count(bird => bird.activity == :feeding and bird.is_relaxed)
  first = ["{world.watch.sentries.size}", "{at_ease / 32 * 5}%", "{world.watch.turns}", "0", "0"]
  expect tab.texts(css(".tallies dt")) == ["On watch", "At ease", "Turns", "Fox foiled", "Feathers"]
  expect tallies(tab) == first
  wait(10s)
  expect tallies(tab) == first

  tab.click("Play")
  mouse.press(tab, pixel_of(vec2(21, 46)))
  wait(2500ms)
  mouse.lift(tab)
  wait(2s)
  expect tally(tab, "At ease") == "0%"
  expect tally(tab, "Fox foiled") == "1" and tally(tab, "Feathers") == "0"
}

// This looks at the feather's pale tip, which hangs below the fox's chin.
fn shows_trophy(tab: BrowserTab, fox: Fox) -> Bool {
  tab.press("p")
  draw_frame(tab)
  tab.press("p")
  tip = fox_art.mouth_of(fox) + vec2(fox.facing * 0.55, 0.5)
  is_plumage(color_of(tab, picture.ground_under(tip)))
}

// A world of the test's own says where the fox is.
test "an idle fox is foiled, and then runs to a bush with a feather, which stays counted" {
  set_time_limit(1920s)
  tab = open_page()
  var world = World.opening()
  tab.click("Play")
  for (time, feathers, is_running) in [(80s, "0", false), (3500ms, "1", true), (2s, "1", false)] {
    wait(time)
    run_for(edit world, time)
    expect tally(tab, "Fox foiled") == "1" and tally(tab, "Feathers") == feathers
    expect (world.hunt.fox.gait == :bolting) == is_running
    expect shows_trophy(tab, world.hunt.fox) == is_running
  }

  expect (world.hunt.fox.at - vec2(35, 53)).length() < 0.3 and world.hunt.fox.pace() < 0.01
}

test "a field that's left alone for ten minutes always comes to the same tallies" {
  set_time_limit(3600s)
  tab = open_page()
  tab.click("Play")
  wait(10m)
  expect ["On watch", "Turns", "Fox foiled", "Feathers"].map(label => tally(tab, label))
    == ["0", "78", "5", "8"]
}
