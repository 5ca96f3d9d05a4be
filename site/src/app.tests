import shading { Vec2, direction, vec2 }
import test_tabs { BrowserTab, becomes_true, css, open_tab, wait }
import ./art/picture
import ./art/signs
import ./life/bird { Bird }
import ./life/dice { Dice }
import ./life/land
import ./page/tool { Tool }
import ./testing/hands { finger, mouse }
import ./testing/looking {
  color_of, colors_in, draw_frame, is_earth, is_fur, is_gold, is_leaf, is_plumage, is_warning,
  pixel_of, shows_trunk,
}
import ./testing/tabs { open_page, tallies, tally }
import ./testing/worlds { run_for }
import ./world { World }

with test_tabs

// The feeders that nothing is standing in front of.
fn birds_in_the_open(world: World) -> List<Bird> {
  world.flock.birds.filter(bird => {
    bird.activity == :feeding
      and world.flock.birds.count(other => (other.at - bird.at).length() < 2) == 1
      and not world.scrub.is_near(bird.at, 3)
      and world.grove.trees.all(tree => (tree.at.x - bird.at.x).abs() > 5)
  })
}

test "the first screen has a red field under a blue sky, with bushes, dead trees and birds" {
  set_time_limit(480s)
  tab = open_page()
  draw_frame(tab)
  world = World.opening()
  sky = tab.color_at(css("canvas"), 400, 4)
  expect sky.b > sky.r + 40 and is_earth(color_of(tab, vec2(10, 83)))
  for bush in world.scrub.bushes { expect is_leaf(color_of(tab, bush.at, 0.5)) }
  for tree in world.grove.trees { expect shows_trunk(tab, tree.at) }
  for bird in birds_in_the_open(world)[..12] { expect is_plumage(color_of(tab, bird.at, 0.55)) }
}

// Whether nothing stands on this spot or in front of it, and no shadow's edge is near.
fn is_plain_ground(world: World, at: Vec2) -> Bool {
  is_watched = world.watch.covers(at, world.scrub)
  around = [vec2(1, 0), vec2(-1, 0), vec2(0, 1), vec2(0, -1)]
  around.all(step => world.watch.covers(at + step * 0.6, world.scrub) == is_watched)
    and not world.scrub.is_near(at, 2.5)
    and world.flock.birds.all(
      bird => (picture.place(bird.at, bird.height) - picture.place(at)).length() > 2
    )
    and world.grove.trees.all(
      tree => (tree.at.x - at.x).abs() > 9 or not (-5 < tree.at.y - at.y < 19)
    )
}

// Patches' corners never have a seed on them.
test "the ground is gold just where a sentry can see it" {
  set_time_limit(480s)
  tab = open_page()
  draw_frame(tab)
  world = World.opening()
  spots = List
    .filled_by(21 * 11, k => vec2(F32(4 + k % 21 * 6), F32(12 + k / 21 * 6)))
    .filter(at => is_plain_ground(world, at))
  for at in spots {
    expect is_gold(color_of(tab, at)) == world.watch.covers(at, world.scrub)
  }

  in_reach =
    spots.filter(at => world.watch.sentries.any(sentry => (sentry.tree.at - at).length() < 26))
  expect in_reach.count(at => world.watch.covers(at, world.scrub)) >= 10
  expect in_reach.count(at => not world.watch.covers(at, world.scrub)) >= 3
}

test "each sentry is at the top of its tree, against a dark badge with a bead for each seed it can spare" {
  set_time_limit(480s)
  tab = open_page()
  draw_frame(tab)
  world = World.opening()
  sentries = world.watch.sentries
  expect sentries.size >= 2
  for sentry in sentries {
    (perch, height) = (sentry.tree.under_perch(), sentry.tree.height())
    expect is_plumage(color_of(tab, perch, height + 0.95))
    expect color_of(tab, perch + vec2(1.3, 0), height + 0.95).r < 90
    account = world.ledger.birds[sentry.bird]
    spare = account.reserve - account.margin

    // The bead after the whole ones is being digested, so it may be any size.
    for bead in 0..10 {
      offset = direction(2.2 + F32(bead) * 0.555) * 1.785
      is_lit = color_of(tab, perch + vec2(offset.x, 0), height + 0.95 - offset.y).r > 200
      if bead != spare { expect is_lit == (bead < spare) }
    }
  }
}

test "the fox goes where it's led, and a sentry's stare fills its ring until the flock goes up" {
  set_time_limit(480s)
  tab = open_page()
  draw_frame(tab)
  den = World.opening().hunt.fox.at
  expect is_fur(color_of(tab, den, 0.6))

  // It faces right, so the white tip of its tail is on the left.
  expect colors_in(tab, den - vec2(3, 1.2), 3, 5).any(is_plumage)

  // It's led to the edge of the shadow that it starts in, and then into the gold.
  (hidden, exposed) = (vec2(20, 62), vec2(21, 54))
  mouse.press(tab, pixel_of(hidden))
  wait(2s)
  draw_frame(tab)
  expect is_fur(color_of(tab, hidden, 0.6)) and not is_warning(color_of(tab, hidden + vec2(0, 4.2)))
  mouse.lift(tab)
  mouse.press(tab, pixel_of(exposed))
  wait(800ms)
  draw_frame(tab)
  expect List
    .filled_by(24, k => vec2(20.5, 57 + F32(k) / 3))
    .any(at => is_warning(color_of(tab, at)))

  mouse.lift(tab)
  wait(4s)
  draw_frame(tab)
  feeders = birds_in_the_open(World.opening()).filter(bird => bird.at.x < 45)
  expect feeders.size >= 3 and feeders.all(bird => not is_plumage(color_of(tab, bird.at, 0.55)))
}

test "a tree and a bush stand where they're planted, until they're tapped again" {
  set_time_limit(480s)
  tab = open_page()
  (tree, bush) = (vec2(122, 58), vec2(6, 50))
  tab.click("Tree")
  expect tab.texts(css(".hint"))
    == ["Tap to plant a dead tree, or tap one to fell it. A new tree calls a lookout."]
  mouse.tap(tab, pixel_of(tree))
  tab.click("Bush")
  mouse.tap(tab, pixel_of(bush))
  wait(1s)
  draw_frame(tab)
  expect shows_trunk(tab, tree) and is_leaf(color_of(tab, bush, 0.5))

  mouse.tap(tab, pixel_of(bush))
  tab.click("Tree")
  mouse.tap(tab, pixel_of(tree - vec2(0, 8)))
  wait(200ms)
  draw_frame(tab)
  for ground in [color_of(tab, tree, 0.3), color_of(tab, bush, 0.5)] {
    expect is_earth(ground) or is_gold(ground)
  }
}

// The tree is too far from the flock for any bird to volunteer.
test "a new tree gets a lookout, whose gold opens around it and who counts in the tallies" {
  set_time_limit(480s)
  tab = open_page()
  var world = World.opening()
  (at, beside) = (vec2(122, 12), vec2(122, 16))
  world.plant_tree(at)
  tree = copy world.grove.trees[7]
  tab.click("Tree")
  mouse.tap(tab, pixel_of(at))
  wait(1s)
  draw_frame(tab)
  expect not is_plumage(color_of(tab, tree.under_perch(), tree.height() + 0.95))
  expect is_earth(color_of(tab, beside))

  wait(6900ms)
  tab.click("Pause")
  draw_frame(tab)
  expect is_plumage(color_of(tab, tree.under_perch(), tree.height() + 0.95))
  expect is_gold(color_of(tab, beside))
  run_for(edit world, 8s)
  expect world.watch.sentries.any(sentry => sentry.tree.at == at)
  expect tally(tab, "On watch") == "{world.watch.sentries.size}"
  expect tally(tab, "Turns") == "{world.watch.turns}"
}

test "the tallies follow the world, which starts paused for someone who wants less motion" {
  set_time_limit(480s)
  tab = open_page()
  world = World.opening()
  at_ease = world.flock.birds.count(bird => bird.activity == :feeding and bird.is_relaxed)
  first = ["{world.watch.sentries.size}", "{at_ease / 32 * 5}%", "{world.watch.turns}", "0", "0"]
  expect tab.texts(css(".tallies dt")) == ["On watch", "At ease", "Turns", "Fox foiled", "Feathers"]
  expect tallies(tab) == first
  wait(10s)
  expect tallies(tab) == first

  tab.click("Play")
  mouse.press(tab, pixel_of(vec2(21, 46)))
  wait(2500ms)
  mouse.lift(tab)
  wait(2s)
  expect tally(tab, "At ease") == "0%"
  expect tally(tab, "Fox foiled") == "1" and tally(tab, "Feathers") == "0"
}

test "a tap that can't plant anything says why" {
  set_time_limit(480s)
  tab = open_page()
  tab.click("Tree")
  mouse.tap(tab, pixel_of(vec2(64, -6)))
  expect tab.is_visible("That's outside the field.")
  mouse.tap(tab, pixel_of(vec2(120, 22)))
  expect tab.is_visible("There's no room for it there.")
}

test "a browser with no GPU is told so" {
  expect open_tab("/").is_visible("This page needs WebGPU.")
}

// The fox lies 0.6 paces high, and at twice the zoom a pace is sixteen pixels.
test "the picture can be zoomed and dragged, and Show all puts it back" {
  set_time_limit(480s)
  tab = open_page()
  fox = World.opening().hunt.fox.at
  tab.click("Zoom in")
  tab.click("Bush")
  mouse.drag(tab, (100, 500), (500, 300))
  draw_frame(tab)
  (x, y) = (512 + (fox.x - 64) * 16 + 400, 312 + (fox.y * 0.72 - 0.6 - 23) * 16 - 200)
  expect is_fur(tab.color_at(css("canvas"), F64(x), F64(y)))

  tab.click("Show all")
  draw_frame(tab)
  expect is_fur(color_of(tab, fox, 0.6)) and tab.is_disabled("Zoom out")
  tab.scroll_by(css("canvas"), 0, -200)
  expect tab.is_enabled("Zoom out")
}

// The fox is drawn at (216, 486), which is 84 pixels left of the fingers' midpoint and 86 below it.
test "a pinch zooms about the point between the fingers, and plants nothing" {
  set_time_limit(480s)
  (tab, canvas) = (open_page(), css("canvas"))
  tab.click("Bush")
  tab.finger_down(canvas, 250, 400, finger: 1)
  tab.finger_down(canvas, 350, 400, finger: 2)
  tab.finger_move(canvas, 200, 400, finger: 1)
  tab.finger_move(canvas, 400, 400, finger: 2)
  draw_frame(tab)
  expect is_fur(tab.color_at(canvas, 300 - 84 * 2, 400 + 86 * 2))

  // Two fingers that move together drag the picture.
  tab.finger_move(canvas, 500, 300, finger: 2)
  tab.finger_move(canvas, 300, 300, finger: 1)
  draw_frame(tab)
  expect is_fur(tab.color_at(canvas, 400 - 84 * 2, 300 + 86 * 2)) and tab.is_enabled("Zoom out")

  tab.finger_move(canvas, 340, 300, finger: 2)
  tab.finger_up(finger: 2)
  tab.finger_up(finger: 1)
  draw_frame(tab)
  expect is_fur(tab.color_at(canvas, 216, 486)) and tab.is_disabled("Zoom out")

  // Using a tool would have ended the pause, as this tap does.
  expect tab.is_visible("Play")
  finger.tap(tab, (48, 416))
  expect tab.is_visible("Pause")
}

// The fingers are on the gold, where the fox would soon be spotted.
test "one finger leads the fox, but a pinch doesn't" {
  set_time_limit(480s)
  (tab, canvas) = (open_page(), css("canvas"))
  tab.finger_down(canvas, 168, 393, finger: 1)
  wait(300ms)
  tab.finger_down(canvas, 228, 393, finger: 2)
  tab.finger_move(canvas, 288, 393, finger: 2)
  wait(2s)
  tab.finger_up(finger: 2)
  wait(1s)
  tab.finger_up(finger: 1)
  wait(2s)
  expect tab.is_enabled("Zoom out")
  tab.click("Show all")
  draw_frame(tab)

  // The second finger was late, so the first had led it for a tenth of a second.
  var world = World.opening()
  world.lead_fox(vec2(21, 46))
  run_for(edit world, 100ms)
  expect is_fur(color_of(tab, world.hunt.fox.at, 0.6)) and tally(tab, "Fox foiled") == "0"

  finger.press(tab, (168, 393))
  expect becomes_true(5s, () => tally(tab, "Fox foiled") == "1")
}

test "a pinch's first finger doesn't end a pause or nudge the fox" {
  set_time_limit(480s)
  (tab, canvas) = (open_page(), css("canvas"))
  tab.finger_down(canvas, 168, 393, finger: 1)
  wait(100ms)
  tab.finger_down(canvas, 228, 393, finger: 2)
  tab.finger_up(finger: 2)
  tab.finger_up(finger: 1)
  expect tab.is_visible("Play")
  tab.click("Play")
  wait(1s)
  draw_frame(tab)
  expect is_fur(color_of(tab, World.opening().hunt.fox.at, 0.6))
}

// The click lands in the middle of the window, where a shower would start.
test "a right click doesn't use the tool" {
  set_time_limit(480s)
  tab = open_page()
  tab.click("Rain")
  for _ in 0..4 { tab.right_click(css("canvas")) }
  expect not tab.is_visible("The clouds are spent. Wait for a shower to pass.")
  for _ in 0..4 { mouse.tap(tab, pixel_of(vec2(64, 32))) }
  expect tab.is_visible("The clouds are spent. Wait for a shower to pass.")
}

// The second finger comes up to 0.15 seconds after the first, which may have begun to slide.
fn pinch(tab: BrowserTab, edit dice: Dice) {
  canvas = css("canvas")
  (x, y) = (F64(dice.between(200, 700)), F64(dice.between(150, 450)))
  tab.finger_down(canvas, x, y, finger: 1)
  if dice.chance(0.5) { tab.finger_move(canvas, x - 30, y, finger: 1) }
  wait(50ms * dice.below(4))
  tab.finger_down(canvas, x + 80, y, finger: 2)
  if dice.chance(0.5) { tab.finger_move(canvas, x + 140, y, finger: 2) }
  for id in if dice.chance(0.5) { [1, 2] } else { [2, 1] } {
    wait(300ms * dice.below(2))
    tab.finger_up(finger: id)
  }
}

// Using a tool or leading the fox ends a pause, so a page that stays paused has done neither.
test "no way of looking around changes the field, whichever tool is chosen" {
  set_time_limit(480s)
  (tab, canvas) = (open_page(), css("canvas"))
  var dice = Dice(1)
  for tool in Tool.all {
    tab.click(tool.label)
    for _ in 0..10 {
      match dice.below(6) {
        0 => tab.right_click(canvas)
        1 => tab.scroll_by(canvas, 0, F64(dice.between(-200, 200)))
        2 => {
          finger.press(tab, (500, 300))
          tab.cancel_touch()
        }
        else => pinch(tab, edit dice)
      }

      wait(300ms)
      expect tab.is_visible("Play")
    }
  }
}

test "a finger that taps or flicks leads the fox, however soon it's lifted" {
  set_time_limit(480s)
  from = each(168.0, 216.0)
  tab = open_page()
  finger.drag(tab, (from, 393), (168, 393))
  expect becomes_true(5s, () => tally(tab, "Fox foiled") == "1")
}

test "a pinch that's interrupted leaves no finger behind" {
  set_time_limit(480s)
  (tab, canvas) = (open_page(), css("canvas"))
  tab.finger_down(canvas, 600, 300, finger: 1)
  tab.finger_down(canvas, 700, 300, finger: 2)
  tab.cancel_touch()
  tab.finger_down(canvas, 168, 393, finger: 3)
  expect becomes_true(5s, () => tally(tab, "Fox foiled") == "1")
}

test "the arrow keys lead the fox, and other keys choose a tool and use it" {
  set_time_limit(480s)
  tab = open_page()
  tab.key_down("down")
  wait(4s)
  tab.key_up("down")
  tab.press("3")
  tab.press("e")
  wait(1s)
  tab.press("p")
  expect tab.is_visible("Play")
  draw_frame(tab)
  expect is_fur(color_of(tab, vec2(27, 79.5), 0.6)) and is_leaf(color_of(tab, vec2(31, 79.5), 0.5))
}

// The aim starts at (31, 63), in front of the fox, and each press moves it a pace and a half.
fn aim_by(tab: BrowserTab, right: Int, down: Int) {
  for _ in 0..right.abs() {
    tab.press(if right > 0 { "shift+right" } else { "shift+left" })
  }

  for _ in 0..down.abs() {
    tab.press(if down > 0 { "shift+down" } else { "shift+up" })
  }
}

test "the keyboard can fell a sentry's tree, which the fox couldn't get near unseen" {
  set_time_limit(480s)
  tab = open_page()
  tab.press("2")
  aim_by(tab, 8, -12)
  tab.press("e")
  wait(1s)
  expect tally(tab, "On watch") == "2"
  expect tally(tab, "Fox foiled") == "0" and tally(tab, "Feathers") == "0"
}

// Zoomed in, the window stops at the field's edges, and a pace is sixteen pixels.
test "the keyboard reaches the field's far corners, and brings them into view, while the fox stays" {
  set_time_limit(480s)
  (tab, canvas) = (open_page(), css("canvas"))
  tab.press("+")
  tab.press("3")
  aim_by(tab, 70, 15)
  expect tab.is_visible("Play")
  tab.press("e")
  wait(1s)
  draw_frame(tab)
  expect is_leaf(tab.color_at(canvas, 1016, 540))

  aim_by(tab, -90, -55)
  tab.press("e")
  tab.click("Show all")
  wait(1s)
  draw_frame(tab)
  expect is_leaf(color_of(tab, vec2(0.5, 0.5), 0.5)) and is_fur(color_of(tab, vec2(27, 63), 0.6))
}

test "the aim is marked until an arrow leads the fox, and then the tool is used beside the fox" {
  set_time_limit(480s)
  tab = open_page()
  mark = vec2(23.5, 70.5)
  tab.press("3")
  aim_by(tab, -5, 5)
  draw_frame(tab)
  expect is_plumage(color_of(tab, mark + vec2(1.3, 0)))

  tab.press("right")
  tab.press("e")
  wait(1s)
  draw_frame(tab)
  expect is_earth(color_of(tab, mark + vec2(1.3, 0))) and is_leaf(color_of(tab, vec2(31, 63), 0.5))
}

test "an arrow that was aiming doesn't lead the fox if Shift is let go first" {
  set_time_limit(480s)
  tab = open_page()
  tab.key_down("shift")
  tab.key_down("up")
  tab.key_up("shift")
  tab.key_repeat("up")
  expect tab.is_visible("Play")
}

test "the plus key zooms in, though it's typed with Shift" {
  set_time_limit(480s)
  tab = open_page()
  tab.press("+")
  expect tab.is_enabled("Zoom out")
}

test "holding P ends a pause, and doesn't start another" {
  set_time_limit(480s)
  tab = open_page()
  tab.key_down("p")
  tab.key_repeat("p")
  expect tab.is_visible("Pause")
}

// A Mac doesn't report that a key has come up if Command is down.
test "the fox isn't left running by an arrow key that's let go under Command" {
  set_time_limit(480s)
  tab = open_page()
  tab.key_down("up")
  tab.key_down("meta")
  tab.key_up("meta")
  wait(5s)
  expect tally(tab, "Fox foiled") == "0"
}

fn controls_of(tab: BrowserTab) -> (List<Text>, Bool, Bool, Bool, Bool, Int) {
  (
    tab.texts(css(".hint")),
    tab.is_visible("Play"),
    tab.is_enabled("Zoom in"),
    tab.is_enabled("Zoom out"),
    tab.is_visible("The clouds are spent. Wait for a shower to pass."),
    tab.count(css("dialog")),
  )
}

// Each key has something to change when its turn comes. A fourth shower would be refused.
test "each key acts once however long it's held, and leaves the browser's shortcuts alone" {
  set_time_limit(480s)
  tab = open_page()
  for key in ["left", "right", "up", "down", "2", "3", "1", "4", "e", "p", "+", "-", "?"] {
    before = controls_of(tab)
    for modifier in ["ctrl", "alt", "meta"] {
      tab.press("{modifier}+{key}")
      expect controls_of(tab) == before
    }

    if key is "+" | "?" { tab.key_down("shift") }
    tab.key_down(key)
    after = controls_of(tab)
    expect after != before
    for _ in 0..3 {
      tab.key_repeat(key)
      expect controls_of(tab) == after
    }

    tab.key_up(key)
    if key is "+" | "?" { tab.key_up("shift") }
    if key is "left" | "right" | "up" | "down" { tab.press("p") }
  }
}

test "the help opens and closes" {
  set_time_limit(480s)
  tab = open_page()
  tab.click("How it works")
  expect tab.has_text(css("dialog"), "Nobody keeps a roster.")
    and tab.has_text(css("dialog"), "A new tree calls a lookout.")
    and tab.has_text(css("dialog"), "Pause or play")
  tab.click("Back to the field")
  expect tab.count(css("dialog")) == 0
}

test "the help opens at its top, even in a window that's too short for it" {
  set_time_limit(480s)
  tab = open_page()
  for (width, height) in [(360, 740), (740, 360), (1024, 624)] {
    tab.resize(width, height)
    tab.click("How it works")
    expect tab.bounding_box(css("dialog h2")).y > tab.bounding_box(css("dialog")).y
    tab.press("escape")
  }
}

test "the controls fit a phone" {
  set_time_limit(480s)
  tab = open_page(width: 360, height: 740)
  for box in tab.bounding_boxes(css(".tools, .hint, .tallies, h1")) {
    expect box.x >= 0 and box.x + box.width <= 360
  }
}

test "night darkens the sky and the earth" {
  set_time_limit(480s)
  tab = open_page()
  tab.click("Play")
  wait(195s)
  tab.click("Pause")
  draw_frame(tab)
  sky = tab.color_at(css("canvas"), 100, 4)
  expect sky.b < 90 and sky.b > sky.r and color_of(tab, vec2(55, 85)).r < 110
}

test "rain falls where it's called, and flowers come up there" {
  set_time_limit(480s)
  tab = open_page()
  tab.click("Rain")
  mouse.tap(tab, pixel_of(vec2(112, 8)))
  wait(2s)
  draw_frame(tab)
  expect colors_in(tab, vec2(110, 9), 48, 2).count(color => color.b > 110) >= 4
  wait(12s)
  draw_frame(tab)
  colors = colors_in(tab, vec2(113, 8), 40, 7)
  expect colors.any(is_leaf) and colors.any(color => color.b > 160 and color.b > color.g + 20)
}

// ## The smaller things

fn pale_pixels_in(tab: BrowserTab, patch: Size) -> Int {
  colors_in(tab, land.patch_center(patch) - 0.85, 14, 10)
    .count(color => color.b > color.r / 3 and color.g > 85)
}

test "seeds show where they lie, and are gone from the ground that the flock has grazed" {
  set_time_limit(480s)
  tab = open_page()
  var world = World.opening()
  tab.click("Play")
  wait(45s)
  run_for(edit world, 45s)
  draw_frame(tab)
  open_ground = List.filled_by(land.patch_count, k => k).filter(patch => {
    at = land.patch_center(patch)
    at.y > 10
      and land.fertility(patch) >= 8
      and not world.watch.covers(at, world.scrub)
      and is_plain_ground(world, at)
      and world.weather.soil[patch].bloom < 0.02
  })

  richest = open_ground.max_by(patch => world.ledger.patches[patch]) else panic("no open ground")
  barest = open_ground.min_by(patch => world.ledger.patches[patch]) else panic("no open ground")
  expect world.ledger.patches[richest] >= 10 and world.ledger.patches[barest] <= 2
  expect pale_pixels_in(tab, richest) >= 10 and pale_pixels_in(tab, barest) <= 5
}

test "a bush casts a shadow away from the morning sun" {
  set_time_limit(480s)
  tab = open_page()
  draw_frame(tab)
  (sunny, shady) = (color_of(tab, vec2(118.9, 68)), color_of(tab, vec2(124.3, 68)))
  expect is_earth(sunny) and shady.r < sunny.r - 25
}

// The same fox is led in the page and in a world of the test's own, which says when and where to
// look.
test "a sentry's stare points at the fox, and its alarm spreads in a ring" {
  set_time_limit(480s)
  tab = open_page()
  var world = World.opening()
  mouse.tap(tab, pixel_of(vec2(22, 50)))
  world.lead_fox(vec2(22, 50))
  while world.hunt.suspicion < 0.45 {
    wait(100ms)
    run_for(edit world, 100ms)
  }

  draw_frame(tab)
  run_for(edit world, 100ms)
  sentry = world.hunt.witnesses[0]
  (fox, head) =
    (picture.place(world.hunt.fox.at, 0.8), picture.place(sentry.perch, sentry.height + 1.4))
  line =
    List.filled_by(20, k => color_of(tab, picture.ground_under(fox.mix(head, 0.2 + F32(k) / 50))))
  expect line.count(color => color.r < 120 and color.g < 90) >= 6
  expect colors_in(tab, vec2(21, 50), 16, 1).any(color => color.b > 200)

  run_until_echo(tab, edit world, 0.4)
  echo = world.echo else panic("the loop waited for it")
  edge = picture.ground_under(
    picture.place(echo.outcry.witness.perch, echo.outcry.witness.height + 1.4)
  ) - vec2(echo.age * 42, 0)
  expect colors_in(tab, edge - vec2(1, 0), 20, 1).count(color => color.b > 130) >= 4
}

test "the world outlasts the loss of the GPU" {
  set_time_limit(480s)
  tab = open_page()
  tab.click("Bush")
  mouse.tap(tab, pixel_of(vec2(6, 50)))
  tab.lose_gpu(missing_for: 3s)
  wait(8s)
  draw_frame(tab)
  expect is_leaf(color_of(tab, vec2(6, 50), 0.5))
}

test "a pounce leaves feathers in the air, and is counted" {
  set_time_limit(480s)
  tab = open_page()
  var world = World.opening()
  tab.click("Play")
  while world.hunt.feathers == 0 or (world.echo?.age else 0) < 3 {
    wait(1s)
    run_for(edit world, 1s)
  }

  draw_frame(tab)
  run_for(edit world, 100ms)
  expect tally(tab, "Feathers") == "1"
  feathers =
    signs.signs_in_air(world).filter_map(sign => if sign is :feather(at, _, _) { at } else { none })
  bite = picture.place(
    land.from_point((world.echo else panic("the loop waited for it")).outcry.alarm.fox)
  )
  expect feathers.size == 14 and feathers.all(at => (at - bite).length() < 8)
  expect feathers.count(at => color_of(tab, picture.ground_under(at)).b > 150) >= 10
}

test "after an alarm every head comes up, and then the flock is drawn in the air" {
  set_time_limit(480s)
  tab = open_page()
  var world = World.opening()
  draw_frame(tab)
  far_birds = birds_in_the_open(world).filter(bird => bird.at.x > 75 and bird.pose.bow > 0.9)
  expect far_birds.size >= 3 and far_birds.all(bird => not is_plumage(color_of(tab, bird.at, 1.15)))

  mouse.tap(tab, pixel_of(vec2(22, 50)))
  world.lead_fox(vec2(22, 50))
  run_until_echo(tab, edit world, 0.4)
  alert = world.flock.birds.filter(bird => bird.activity == :startled and bird.at.x > 85)
  expect alert.size >= 5
  expect alert.count(
    bird => is_plumage(color_of(tab, bird.at + vec2(bird.pose.facing * 0.1, 0), 1.05))
  ) * 2 > alert.size

  run_until_echo(tab, edit world, 3)
  highest = world.flock.birds
    .filter(bird => bird.activity == :wheeling)
    .sorted_by(bird => picture.place(bird.at, bird.height).y)
  expect highest[..10].count(bird => color_of(tab, bird.at, bird.height + 0.7).b > 150) >= 8
}

// Runs the page and the test's own world side by side, and draws the frame that they stop at.
fn run_until_echo(tab: BrowserTab, edit world: World, age: F32) {
  while (world.echo?.age else 0) < age {
    wait(100ms)
    run_for(edit world, 100ms)
  }

  draw_frame(tab)
  run_for(edit world, 100ms)
}

test "with every tree felled there's no gold, until a new tree's sentry opens it again" {
  set_time_limit(480s)
  tab = open_page()
  tab.click("Tree")
  for tree in World.opening().grove.trees { mouse.tap(tab, pixel_of(tree.at)) }
  wait(1s)
  draw_frame(tab)
  expect tally(tab, "On watch") == "0"
  expect is_earth(color_of(tab, vec2(60, 8)))

  mouse.tap(tab, pixel_of(vec2(62, 24)))
  expect becomes_true(15s, () => tally(tab, "On watch") == "1")
  draw_frame(tab)
  wait(2s)
  draw_frame(tab)
  expect is_gold(color_of(tab, vec2(60, 8))) and tab.browser_messages().is_empty()
}
