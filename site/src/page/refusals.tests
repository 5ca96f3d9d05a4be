// The notice that says why a tap was refused.
import shading { vec2 }
import test_tabs { BrowserTab, css, wait }
import ../life/dice { Dice }
import ../testing/hands { mouse }
import ../testing/looking { color_of, colors_in, draw_frame, is_fur, is_leaf, is_plumage, pixel_of }
import ../testing/tabs { fresh_counts, hint_of, open_page, tallies, tally }
import ../testing/windows { Framing, framing_of, windows }

with test_tabs

const notice = ".notice"

fn shows_only(tab: BrowserTab, reason: Str) -> Bool {
  tab.count(css(notice)) == 1 and tab.has_text(css(notice), reason)
}

fn is_notice_in_the_way(tab: BrowserTab, framing: Framing) -> Bool {
  box = tab.bounding_box(css(notice))
  box.overlaps(framing.field_box())
    or tab.bounding_boxes(css(".tools, .zoom button, .tallies")).any(other => other.overlaps(box))
}

test "a tap that can't plant anything says why" {
  set_time_limit(480s)
  tab = open_page()
  tab.click("Tree")
  mouse.tap(tab, pixel_of(vec2(64, -6)))
  expect tab.is_visible("That's outside the field.")
  mouse.tap(tab, pixel_of(vec2(120, 22)))
  expect tab.is_visible("There's no room for it there.")
}

test "a refused tap in a raid says why, and costs no use and no time" {
  set_time_limit(480s)
  tab = open_page()
  tab.click("Raid")
  tab.click("Pause")
  for (tool, at, reason) in [
    ("Bush", vec2(116, 45), "No bush can be cleared in a raid."),
    ("Tree", vec2(13, 26), "No tree can be felled in a raid."),
    ("Rain", vec2(64, -6), "That's outside the field."),
  ] {
    tab.click(tool)
    mouse.tap(tab, pixel_of(at))
    expect tab.is_visible(reason)
    wait(4s)
    expect tallies(tab) == fresh_counts
  }

  for (tool, at, left) in [
    ("Tree", vec2(30, 18), "2"),
    ("Bush", vec2(20, 50), "1"),
    ("Rain", vec2(100, 20), "0"),
  ] {
    tab.click(tool)
    expect hint_of(tab).starts_with("Tap to spend a use")
    mouse.tap(tab, pixel_of(at))
    expect tally(tab, "Uses left") == left
  }

  tab.click("Bush")
  mouse.tap(tab, pixel_of(vec2(90, 10)))
  expect tab.is_visible("This raid's three uses are spent.")
  expect hint_of(tab) == "No uses are left. Choose Fox, and lead it."
  expect not tab.bounding_box(css(notice)).overlaps(tab.bounding_box(css(".tools")))
  tab.click("Fox")
  mouse.tap(tab, pixel_of(vec2(22, 68)))
  wait(2s)
  draw_frame(tab)
  expect is_fur(color_of(tab, vec2(22, 68), 0.6)) and is_leaf(color_of(tab, vec2(20, 50), 0.5))
  expect not is_leaf(color_of(tab, vec2(90, 10), 0.5))
}

// This aims at (35.5, 54), which is inside a bush.
fn plant_tree_in_bush_by_keys(tab: BrowserTab) {
  tab.click("Tree")
  for _ in 0..6 { tab.press("shift+up") }
  for _ in 0..3 { tab.press("shift+right") }
  tab.press("e")
}

test "a tree that the keys can't plant says why, and ends a pause except in a raid" {
  set_time_limit(480s)
  (tab, reason) = (open_page(), "There's no room for it there.")
  plant_tree_in_bush_by_keys(tab)
  expect shows_only(tab, reason) and tab.is_visible("Pause")
  wait(3s)
  draw_frame(tab)
  expect tab.count(css(notice)) == 0
  for side in [vec2(34.2, 54), vec2(36.8, 54)] { expect is_plumage(color_of(tab, side)) }

  // If a tree had been planted, this would fell it.
  tab.press("e")
  expect shows_only(tab, reason)
  wait(3s)

  tab.press("r")
  tab.press("p")
  expect tab.count(css(notice)) == 0
  plant_tree_in_bush_by_keys(tab)
  expect shows_only(tab, reason)
  wait(2s)
  expect tab.is_visible("Play") and tallies(tab) == fresh_counts
}

// How many pale pixels there are on the ground where this raid's first shower falls.
fn raindrops_in(tab: BrowserTab) -> Int {
  tab.press("p")
  draw_frame(tab)
  tab.press("p")
  rows = List.filled_by(5, k => colors_in(tab, vec2(30, 10 + F32(k) * 3), 48, 2))
  rows.sum(row => row.count(color => color.b > 110))
}

test "a shower that comes by itself in a raid costs no use, but counts toward the three that can fall" {
  set_time_limit(480s)
  (tab, spot) = (open_page(), pixel_of(vec2(100, 30)))
  tab.press("r")
  mouse.tap(tab, pixel_of(vec2(12, 62)))
  wait(15s)
  expect raindrops_in(tab) <= 2
  wait(2s)
  expect raindrops_in(tab) >= 20 and tally(tab, "Uses left") == "3"

  tab.click("Rain")
  for _ in 0..2 { mouse.tap(tab, spot) }
  expect tally(tab, "Uses left") == "1" and tab.count(css(notice)) == 0
  mouse.tap(tab, spot)
  expect shows_only(tab, "The clouds are spent. Wait for a shower to pass.")
  expect tally(tab, "Uses left") == "1"
  wait(10s)
  mouse.tap(tab, spot)
  expect tally(tab, "Uses left") == "0"
}

test "refusals in a raid show one at a time, clear of the field, and the next tap gets through" {
  set_time_limit(480s)
  (width, height) = each((844, 390), (320, 568))
  tab = open_page(width: width, height: height, has_touch: true)
  framing = framing_of(tab)
  tab.click("Raid")
  tab.click("Tree")
  for _ in 0..3 {
    mouse.tap(tab, framing.pixel_of(vec2(60, -4)))
    wait(300ms)
  }

  expect shows_only(tab, "That's outside the field.")
  mouse.tap(tab, framing.pixel_of(vec2(43, 45)))
  expect shows_only(tab, "No tree can be felled in a raid.")
  expect framing_of(tab) == framing and not is_notice_in_the_way(tab, framing)

  tab.click("Fox")
  mouse.tap(tab, framing.pixel_of(vec2(30, 69)))

  // That's on the gold, and an alarm would take away the ring that marks where the fox was sent.
  tab.press("p")
  wait(2900ms)
  expect shows_only(tab, "No tree can be felled in a raid.")
  wait(100ms)
  expect tab.count(css(notice)) == 0 and tally(tab, "Uses left") == "3"
  tab.resize(1280, 780)
  draw_frame(tab)
  for side in [vec2(29.4, 69), vec2(30.6, 69)] {
    (x, y) = framing_of(tab).pixel_of(side)
    expect is_plumage(tab.color_at(css("canvas"), x, y))
  }
}

// With sixteen trees standing, the next gets the longest refusal of all.
test "in any window a notice covers nothing that matters, moves nothing, and takes no tap" {
  set_time_limit(1200s)
  (is_raid, has_touch) = each((false, false), (true, true))
  tab = open_page(has_touch: has_touch)
  if is_raid { tab.press("r") }
  tab.press("2")
  for k in 0..9 { mouse.tap(tab, pixel_of(vec2(20 + F32(k) * 6, 2))) }
  tab.press("p")
  tab.set_frame_rate(1)
  for (width, height) in windows() {
    tab.resize(width, height)
    wait(3s)
    framing = framing_of(tab)
    expect tab.count(css(notice)) == 0
    mouse.tap(tab, framing.pixel_of(vec2(60, 79)))
    if not is_raid { tab.press("p") }
    expect shows_only(tab, if is_raid { "three uses are spent" } else { "can't take any more" })
    box = tab.bounding_box(css(notice))
    expect framing.holds(box) and framing_of(tab) == framing
    expect not is_notice_in_the_way(tab, framing)

    // This fails unless a tap there would reach the canvas.
    mouse.move(tab, (box.x + box.width / 2, box.y + box.height / 2))
  }
}

// A screen reader only tells of changes to a live region that was there before.
test "whenever taps are refused, just the newest is shown and told of, for three seconds" {
  set_time_limit(480s)
  (tab, live_region) = (open_page(), css("[aria-live], [role=status]"))
  tab.press("r")
  tab.press("p")
  expect tab.count(live_region) == 1
  var dice = Dice(1)
  for _ in 0..30 {
    (tool, at, reason) = [
      ("Bush", vec2(116, 45), "No bush can be cleared in a raid."),
      ("Tree", vec2(13, 26), "No tree can be felled in a raid."),
      ("Rain", vec2(64, -6), "That's outside the field."),
    ][dice.below(3)]
    tab.click(tool)
    mouse.tap(tab, pixel_of(at))
    expect shows_only(tab, reason) and tab.has_text(live_region, reason)
    pause = 400ms * dice.below(10)
    wait(pause)
    expect if pause < 3s { shows_only(tab, reason) } else { tab.count(css(notice)) == 0 }
  }
}
