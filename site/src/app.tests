import shading { Vec2, vec2 }
import test_tabs { BrowserTab, TestColor, css, open_blank_tab, open_tab, wait }
import ./art/picture
import ./life/bird { Bird }
import ./world { World }

with test_tabs

// At this size the field just fills the window's width, and a pace is eight pixels.
fn open_with_gpu() -> BrowserTab {
  tab = open_blank_tab()
  tab.add_gpu()
  tab.resize(1024, 624)
  tab.visit("/")
  wait(34ms)
  tab
}

// This is worked out by hand, so that it doesn't share a mistake with the camera.
fn pixel_of(at: Vec2, height: F32) -> (F64, F64) {
  (F64(at.x * 8), F64((at.y * 0.72 - height + 16) * 8))
}

fn color_of(tab: BrowserTab, at: Vec2, height: F32 = 0) -> TestColor {
  (x, y) = pixel_of(at, height)
  tab.color_at(css("canvas"), x, y)
}

fn hold(tab: BrowserTab, at: Vec2) {
  (x, y) = pixel_of(at, 0)
  tab.point_at(css("canvas"), x, y)
  tab.pointer_down()
}

// Drawing is slow without a real GPU, so only the last frame is drawn.
fn skip(tab: BrowserTab, time: Duration) {
  tab.set_gpu_drawing(false)
  tab.set_frame_rate(10)
  wait(time - 100ms)
  tab.set_gpu_drawing(true)
  wait(100ms)
}

fn is_fur(color: TestColor) -> Bool { color.r > 225 and 90 < color.g < 160 and color.b < 70 }

fn is_warning(color: TestColor) -> Bool { color.r > 240 and color.g < 70 }

fn is_earth(color: TestColor) -> Bool { color.r > 110 and color.r > color.g * 2 }

fn is_gold(color: TestColor) -> Bool {
  color.r > 160 and color.g > 90 and color.b < color.g * 3 / 4
}

fn is_leaf(color: TestColor) -> Bool { color.g > color.r }

fn is_plumage(color: TestColor) -> Bool { color.r > 215 and color.g > 200 and color.b > 190 }

fn is_wood(color: TestColor) -> Bool { color.r < 175 and (color.r - color.b).abs() < 30 }

// A bird may be standing in front of part of it.
fn shows_trunk(tab: BrowserTab, foot: Vec2) -> Bool {
  [0.3, 0.8, 1.3].any(height => is_wood(color_of(tab, foot, F32(height))))
}

// The feeders that nothing is standing in front of.
fn birds_in_the_open(world: World) -> List<Bird> {
  world.flock.birds.filter(bird => {
    bird.activity == :feeding
      and world.flock.birds.count(other => (other.at - bird.at).length() < 2) == 1
      and not world.scrub.is_near(bird.at, 3)
      and world.grove.trees.all(tree => (tree.at.x - bird.at.x).abs() > 5)
  })
}

test "the first screen has a red field under a blue sky, with bushes, dead trees and birds" {
  set_time_limit(120s)
  tab = open_with_gpu()
  world = World.opening()
  sky = tab.color_at(css("canvas"), 400, 4)
  expect sky.b > sky.r + 40 and is_earth(color_of(tab, vec2(10, 83)))
  for bush in world.scrub.bushes { expect is_leaf(color_of(tab, bush.at, 0.5)) }
  for tree in world.grove.trees { expect shows_trunk(tab, tree.at) }
  for bird in birds_in_the_open(world)[..12] { expect is_plumage(color_of(tab, bird.at, 0.55)) }
}

// Whether nothing stands on this spot or in front of it, and no shadow's edge is near.
fn is_plain_ground(world: World, at: Vec2) -> Bool {
  is_watched = world.watch.covers(at, world.scrub)
  around = [vec2(1, 0), vec2(-1, 0), vec2(0, 1), vec2(0, -1)]
  around.all(step => world.watch.covers(at + step * 0.6, world.scrub) == is_watched)
    and not world.scrub.is_near(at, 2.5)
    and world.flock.birds.all(
      bird => (picture.place(bird.at, bird.height) - picture.place(at)).length() > 2
    )
    and world.grove.trees.all(
      tree => (tree.at.x - at.x).abs() > 9 or not (-5 < tree.at.y - at.y < 19)
    )
}

// Patches' corners never have a seed on them.
test "the ground is gold just where a sentry can see it" {
  set_time_limit(120s)
  tab = open_with_gpu()
  world = World.opening()
  spots = List
    .filled_by(21 * 11, k => vec2(F32(4 + k % 21 * 6), F32(12 + k / 21 * 6)))
    .filter(at => is_plain_ground(world, at))
  for at in spots {
    expect is_gold(color_of(tab, at)) == world.watch.covers(at, world.scrub)
  }

  in_reach =
    spots.filter(at => world.watch.sentries.any(sentry => (sentry.tree.at - at).length() < 26))
  expect in_reach.count(at => world.watch.covers(at, world.scrub)) >= 10
  expect in_reach.count(at => not world.watch.covers(at, world.scrub)) >= 3
}

test "each sentry is at the top of its tree, against a dark badge with a bead" {
  set_time_limit(120s)
  tab = open_with_gpu()
  sentries = World.opening().watch.sentries
  expect sentries.size >= 2
  for sentry in sentries {
    (perch, height) = (sentry.tree.under_perch(), sentry.tree.height())
    expect is_plumage(color_of(tab, perch, height + 0.95))
    expect color_of(tab, perch + vec2(1.3, 0), height + 0.95).r < 90
    expect is_gold(color_of(tab, perch + vec2(-1.05, 0), height - 0.49))
  }
}

test "the fox goes where it's led, and a sentry's stare fills its ring until the flock goes up" {
  set_time_limit(120s)
  tab = open_with_gpu()
  expect is_fur(color_of(tab, World.opening().hunt.fox.at, 0.6))

  // It's led to the edge of the shadow that it starts in, and then into the gold.
  (hidden, exposed) = (vec2(20, 62), vec2(21, 54))
  hold(tab, hidden)
  skip(tab, 2s)
  expect is_fur(color_of(tab, hidden, 0.6)) and not is_warning(color_of(tab, hidden + vec2(0, 4.2)))
  tab.pointer_up()
  hold(tab, exposed)
  skip(tab, 900ms)
  expect List
    .filled_by(24, k => vec2(20.5, 57 + F32(k) / 3))
    .any(at => is_warning(color_of(tab, at)))

  tab.pointer_up()
  skip(tab, 4s)
  feeders = birds_in_the_open(World.opening()).filter(bird => bird.at.x < 45)
  expect feeders.size >= 3 and feeders.all(bird => not is_plumage(color_of(tab, bird.at, 0.55)))
}

fn tap(tab: BrowserTab, at: Vec2) {
  hold(tab, at)
  tab.pointer_up()
}

test "a tree and a bush stand where they're planted, until they're tapped again" {
  set_time_limit(120s)
  tab = open_with_gpu()
  (tree, bush) = (vec2(122, 58), vec2(6, 50))
  tab.click("Tree")
  expect tab.texts(css(".hint"))
    == ["Tap to plant a dead tree for a lookout, or tap a tree to fell it."]
  tap(tab, tree)
  tab.click("Bush")
  tap(tab, bush)
  skip(tab, 1s)
  expect shows_trunk(tab, tree) and is_leaf(color_of(tab, bush, 0.5))

  tap(tab, bush)
  tab.click("Tree")
  tap(tab, tree - vec2(0, 8))
  skip(tab, 200ms)
  expect is_earth(color_of(tab, tree, 0.3)) and is_earth(color_of(tab, bush, 0.5))
}

// These tests only read the page's text, so they don't draw.
fn open_undrawn() -> BrowserTab {
  tab = open_blank_tab()
  tab.add_gpu()
  tab.set_gpu_drawing(false)
  tab.resize(1024, 624)
  tab.set_frame_rate(10)
  tab.set_reduced_motion(true)
  tab.visit("/")
  wait(300ms)
  tab
}

fn tallies(tab: BrowserTab) -> List<Text> { tab.texts(css(".tallies dd")) }

test "the tallies follow the world, which starts paused for someone who wants less motion" {
  set_time_limit(120s)
  tab = open_undrawn()
  world = World.opening()
  at_ease = world.flock.birds.count(bird => bird.activity == :feeding and bird.is_relaxed)
  first = ["{world.watch.sentries.size}", "{at_ease / 32 * 5}%", "{world.watch.turns}", "0", "0"]
  expect tab.texts(css(".tallies dt")) == ["On watch", "At ease", "Turns", "Fox foiled", "Feathers"]
  expect tallies(tab) == first
  wait(10s)
  expect tallies(tab) == first

  tab.click("Play")
  hold(tab, vec2(21, 46))
  wait(2500ms)
  tab.pointer_up()
  wait(2s)
  expect tallies(tab)[1] == "0%" and tallies(tab)[3..] == ["1", "0"]
}

test "a tap that can't plant anything says why" {
  set_time_limit(120s)
  tab = open_undrawn()
  tab.click("Tree")
  tap(tab, vec2(64, -6))
  expect tab.is_visible("That's outside the field.")
  tap(tab, vec2(120, 22))
  expect tab.is_visible("There's no room for it there.")
}

test "a browser with no GPU is told so" {
  expect open_tab("/").is_visible("This page needs WebGPU.")
}
