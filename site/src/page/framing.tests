// Where the picture lies in windows of many sizes, and what the controls cover.
import shading { Vec2, vec2 }
import test_tabs { BoundingBox, BrowserTab, css, wait }
import ../testing/hands { mouse }
import ../testing/looking { draw_frame, is_fur, is_leaf, is_plumage }
import ../testing/player { lose_raid }
import ../testing/tabs { blank_window, open_page, tally }
import ../testing/windows { Framing, framing_of, shows_whole_ring, windows }
import ../world { World }
import ./tool { Tool }

with test_tabs

fn is_under_controls(tab: BrowserTab, box: BoundingBox) -> Bool {
  tab.bounding_boxes(css(".hint, .tools, .zoom button")).any(control => control.overlaps(box))
}

// ## The near edge

// A pounce or an alarm on the way sends the fox running, and then it has to be led again.
fn lead_fox(tab: BrowserTab, framing: Framing, to: Vec2) {
  before = (tally(tab, "Fox foiled"), tally(tab, "Feathers"))
  mouse.tap(tab, framing.pixel_of(to))
  wait(15s)
  if (tally(tab, "Fox foiled"), tally(tab, "Feathers")) != before { lead_fox(tab, framing, to) }
}

test "a fox at the near edge or in a near corner is in full view, whichever tool is chosen" {
  set_time_limit(480s)
  (width, height) = each((844, 390), (1280, 780))
  tab = open_page(width: width, height: height)
  framing = framing_of(tab)
  for at in [vec2(0.5, 79.5), vec2(64, 79.5), vec2(127.5, 79.5)] {
    ring = framing.box_around(at, at)
    for tool in Tool.all {
      tab.click(tool.label)
      expect framing.holds(ring) and not is_under_controls(tab, ring)
    }

    tab.click("Fox")
    lead_fox(tab, framing, at)
    draw_frame(tab)
    expect framing.colors_at(tab, at, 0.6).any(is_fur)
  }
}

test "on a phone that's held sideways, a tap clears the bush that's in the near strip" {
  set_time_limit(480s)
  tab = open_page(width: 844, height: 390)
  (framing, bush) = (framing_of(tab), vec2(68, 73))
  tab.click("Bush")
  draw_frame(tab)
  expect framing.colors_at(tab, bush, 0.5).all(is_leaf)
  mouse.tap(tab, framing.pixel_of(bush))
  draw_frame(tab)
  expect not framing.colors_at(tab, bush, 0.5).any(is_leaf)
  expect tab.attribute("Bush", "aria-pressed") == "true"
}

// The tap shows that the page's field ends where the test's does.
test "zoomed out, no control covers the field or the fox, in any window and with any hint" {
  set_time_limit(1200s)
  tab = open_page(frame_rate: 1)
  for (width, height) in windows() {
    tab.resize(width, height)
    wait(1s)
    framing = framing_of(tab)
    field = framing.field_box()
    for tool in Tool.all {
      tab.click(tool.label)
      expect not is_under_controls(tab, field)
      expect framing_of(tab).pixel_of(vec2(64, 80)) == framing.pixel_of(vec2(64, 80))
    }

    expect not tab.is_visible("That's outside the field.")
    mouse.tap(tab, framing.pixel_of(vec2(64, 80.5)))
    expect tab.is_visible("That's outside the field.")
    tab.click("Pause")
    wait(4s)
  }
}

// ## Fitting the controls

test "the controls fit a phone" {
  set_time_limit(480s)
  tab = open_page(width: 360, height: 740)
  for box in tab.bounding_boxes(css(".tools, .hint, .tallies, h1")) {
    expect box.x >= 0 and box.x + box.width <= 360
  }
}

fn Framing.holds_all(self, tab: BrowserTab, selector: Str) -> Bool {
  boxes = tab.bounding_boxes(css(selector))
  not boxes.is_empty() and boxes.all(box => @holds(box))
}

fn framings_of(tab: BrowserTab) -> List<Framing> {
  windows().map(((width, height)) => {
    tab.resize(width, height)
    expect framing_of(tab).holds_all(tab, ".tools button")
    framing_of(tab)
  })
}

test "a raid's counts and controls fit any window, and leave the field where it was" {
  set_time_limit(1200s)
  tab = open_page(has_touch: each(false, true), frame_rate: 1)
  framings = framings_of(tab)
  tab.click("Raid")
  tab.click("Pause")
  for k, (width, height) in windows() {
    tab.resize(width, height)
    field = framings[k].field_box()
    expect framings[k].holds_all(tab, ".tallies dt, .tallies dd, .tools button")
    for key in ["1", "2", "3", "4"] {
      tab.press(key)
      expect not is_under_controls(tab, field) and framing_of(tab) == framings[k]
    }
  }
}

test "a raid's card fits any window, and takes the tools' place without moving the field" {
  set_time_limit(1200s)
  tab = open_page(has_touch: each(false, true))
  framings = framings_of(tab)
  tab.press("r")
  lose_raid(tab)
  for k, (width, height) in windows() {
    tab.resize(width, height)
    card = tab.bounding_box(css(".raid-card"))
    expect framing_of(tab) == framings[k] and framings[k].holds(card)
    expect not card.overlaps(framings[k].field_box())
    for part in tab.bounding_boxes(css(".raid-card :is(h2, p, button)")) {
      expect part.x > card.x and part.x + part.width < card.x + card.width
      expect part.y > card.y and part.y + part.height < card.y + card.height
    }
  }
}

// ## Keeping the fox in view

fn Framing.shows_bird(self, tab: BrowserTab, at: Vec2, height: F32) -> Bool {
  @holds(@box_around(at, at)) and @colors_at(tab, at, height).any(is_plumage)
}

fn check_opening(tab: BrowserTab) {
  (framing, world) = (framing_of(tab), World.opening())
  fox = world.hunt.fox.at
  ring = framing.box_around(fox, fox)
  expect framing.holds(ring) and framing.colors_at(tab, fox, 0.6).any(is_fur)
  expect not is_under_controls(tab, ring) and not tab.bounding_box(css(".masthead")).overlaps(ring)
  expect world.watch.sentries.any(sentry => {
    framing.shows_bird(tab, sentry.tree.under_perch(), sentry.tree.height() + 0.95)
  })

  expect world.flock.birds[..40].count(bird => framing.shows_bird(tab, bird.at, 0.55)) >= 10
}

test "the first frame has the fox and its whole ring, a sentry and part of the flock" {
  set_time_limit(480s)
  (width, height) = each((390, 844), (320, 568), (844, 390), (1280, 780))
  tab = blank_window(width, height, is_still: each(true, false))
  tab.set_gpu_drawing(true)
  tab.visit("/")
  check_opening(tab)
}

test "a raid opens with the fox and its whole ring in view, wherever the viewer was looking" {
  set_time_limit(480s)
  (width, height) = each((320, 568), (844, 390), (1280, 780))
  tab = open_page(width: width, height: height)
  tab.press("+")
  for _ in 0..60 { tab.press("shift+right") }
  wait(100ms)
  tab.press("r")
  draw_frame(tab)
  framing = framing_of(tab)
  expect framing.holds(framing.box_around(vec2(27, 63), vec2(27, 63)))
  expect framing.colors_at(tab, vec2(27, 63), 0.6).any(is_fur)
}

test "a turn of the wheel while the page waits for its GPU doesn't open it on some other ground" {
  set_time_limit(480s)
  tab = blank_window(390, 844, is_still: true)
  tab.lose_gpu(missing_for: 1s)
  tab.visit("/")
  tab.scroll_by(css("canvas"), 0, -200)
  wait(3s)
  draw_frame(tab)
  check_opening(tab)
}

// The fox rests for forty seconds, while the flock works its way to the right.
test "a narrow window doesn't lose the fox as the flock moves off, or as the window changes" {
  set_time_limit(1920s)
  is_still = each(true, false)
  tab = blank_window(1024, 717, is_still: is_still)
  tab.visit("/")
  for (width, height) in [(390, 844), (320, 568), (844, 390), (600, 900), (500, 568), (360, 740)] {
    tab.resize(width, height)
    wait(100ms)
    expect shows_whole_ring(tab, vec2(27, 63))
    wait(3s)
    expect shows_whole_ring(tab, vec2(27, 63))
  }
}

test "a narrow window shows the whole ring of a fox that's led to the very edge" {
  set_time_limit(480s)
  tab = open_page(width: 390, height: 844)
  tab.key_down("left")
  wait(5s)
  tab.key_up("left")
  wait(1s)
  expect shows_whole_ring(tab, vec2(0.5, 63))
}
