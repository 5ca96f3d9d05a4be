// How the fox's ring, an alarm and a pounce are drawn.
import shading { vec2 }
import test_tabs { BrowserTab, wait }
import ../life/land
import ../testing/hands { mouse }
import ../testing/looking {
  birds_in_the_open, color_of, colors_in, draw_frame, is_fur, is_plumage, is_warning, pixel_of,
}
import ../testing/tabs { open_page, tally }
import ../testing/worlds { run_for }
import ../world { World }
import ./picture
import ./signs

with test_tabs

test "the fox goes where it's led, and a sentry's stare fills its ring until the flock goes up" {
  set_time_limit(480s)
  tab = open_page()
  draw_frame(tab)
  den = World.opening().hunt.fox.at
  expect is_fur(color_of(tab, den, 0.6))

  // It faces right, so the white tip of its tail is on the left.
  expect colors_in(tab, den - vec2(3, 1.2), 3, 5).any(is_plumage)

  // It's led to the edge of the shadow that it starts in, and then into the gold.
  (hidden, exposed) = (vec2(20, 62), vec2(21, 54))
  mouse.press(tab, pixel_of(hidden))
  wait(2s)
  draw_frame(tab)
  expect is_fur(color_of(tab, hidden, 0.6)) and not is_warning(color_of(tab, hidden + vec2(0, 4.2)))
  mouse.lift(tab)
  mouse.press(tab, pixel_of(exposed))
  wait(800ms)
  draw_frame(tab)
  expect List
    .filled_by(24, k => vec2(20.5, 57 + F32(k) / 3))
    .any(at => is_warning(color_of(tab, at)))

  mouse.lift(tab)
  wait(4s)
  draw_frame(tab)
  feeders = birds_in_the_open(World.opening()).filter(bird => bird.at.x < 45)
  expect feeders.size >= 3 and feeders.all(bird => not is_plumage(color_of(tab, bird.at, 0.55)))
}

// Runs the page and the test's own world side by side, and draws the frame that they stop at.
fn run_until_echo(tab: BrowserTab, edit world: World, age: F32) {
  while (world.echo?.age else 0) < age {
    wait(100ms)
    run_for(edit world, 100ms)
  }

  draw_frame(tab)
  run_for(edit world, 100ms)
}

// The same fox is led in the page and in a world of the test's own, which says when and where to
// look.
test "a sentry's stare points at the fox, and its alarm spreads in a ring" {
  set_time_limit(480s)
  tab = open_page()
  var world = World.opening()
  mouse.tap(tab, pixel_of(vec2(22, 50)))
  world.lead_fox(vec2(22, 50))
  while world.hunt.suspicion < 0.45 {
    wait(100ms)
    run_for(edit world, 100ms)
  }

  draw_frame(tab)
  run_for(edit world, 100ms)
  sentry = world.hunt.witnesses[0]
  (fox, head) =
    (picture.place(world.hunt.fox.at, 0.8), picture.place(sentry.perch, sentry.height + 1.4))
  line =
    List.filled_by(20, k => color_of(tab, picture.ground_under(fox.mix(head, 0.2 + F32(k) / 50))))
  expect line.count(color => color.r < 120 and color.g < 90) >= 6
  expect colors_in(tab, vec2(21, 50), 16, 1).any(color => color.b > 200)

  run_until_echo(tab, edit world, 0.4)
  echo = world.echo else panic("the loop waited for it")
  edge = picture.ground_under(
    picture.place(echo.outcry.witness.perch, echo.outcry.witness.height + 1.4)
  ) - vec2(echo.age * 42, 0)
  expect colors_in(tab, edge - vec2(1, 0), 20, 1).count(color => color.b > 130) >= 4
}

test "after an alarm every head comes up, and then the flock is drawn in the air" {
  set_time_limit(480s)
  tab = open_page()
  var world = World.opening()
  draw_frame(tab)
  far_birds = birds_in_the_open(world).filter(bird => bird.at.x > 75 and bird.pose.bow > 0.9)
  expect far_birds.size >= 3 and far_birds.all(bird => not is_plumage(color_of(tab, bird.at, 1.15)))

  mouse.tap(tab, pixel_of(vec2(22, 50)))
  world.lead_fox(vec2(22, 50))
  run_until_echo(tab, edit world, 0.4)
  alert = world.flock.birds.filter(bird => bird.activity == :startled and bird.at.x > 85)
  expect alert.size >= 5
  expect alert.count(
    bird => is_plumage(color_of(tab, bird.at + vec2(bird.pose.facing * 0.1, 0), 1.05))
  ) * 2 > alert.size

  run_until_echo(tab, edit world, 3)
  highest = world.flock.birds
    .filter(bird => bird.activity == :wheeling)
    .sorted_by(bird => picture.place(bird.at, bird.height).y)
  expect highest[..10].count(bird => color_of(tab, bird.at, bird.height + 0.7).b > 150) >= 8
}

test "a pounce leaves feathers in the air, and is counted" {
  set_time_limit(480s)
  tab = open_page()
  var world = World.opening()
  tab.click("Play")
  while world.hunt.feathers == 0 or (world.echo?.age else 0) < 3 {
    wait(1s)
    run_for(edit world, 1s)
  }

  draw_frame(tab)
  run_for(edit world, 100ms)
  expect tally(tab, "Feathers") == "1"
  feathers =
    signs.signs_in_air(world).filter_map(sign => if sign is :feather(at, _, _) { at } else { none })
  bite = picture.place(
    land.from_point((world.echo else panic("the loop waited for it")).outcry.alarm.fox)
  )
  expect feathers.size == 14 and feathers.all(at => (at - bite).length() < 8)
  expect feathers.count(at => color_of(tab, picture.ground_under(at)).b > 150) >= 10
}
