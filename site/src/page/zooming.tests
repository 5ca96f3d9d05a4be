// Zooming and dragging the view, and whether it then follows the fox.
import shading { vec2 }
import test_tabs { BrowserTab, css, wait }
import ../life/dice { Dice }
import ../testing/hands { Pixel, finger, mouse }
import ../testing/looking { color_of, draw_frame, is_fur, is_leaf }
import ../testing/tabs { open_page }
import ../testing/windows { shows_whole_ring }

with test_tabs

// The fox rests here for the first 26 seconds of play.
const fox = vec2(27, 63)

// A pixel of the wheel is worth a hundredth of the zoom. This winds it out to half a pixel short of
// the whole field, and then past that, in a window that's wide enough to have the buttons.
fn has_zoom(tab: BrowserTab, zoom: F64) -> Bool {
  tab.resize(1024, 717)
  if zoom > 1 {
    for _ in 0..8 { tab.scroll_by(css("canvas"), 0, (zoom.ln() * 100 - 0.5) / 8) }
    if tab.is_disabled("Zoom out") { return false }
    tab.scroll_by(css("canvas"), 0, 1)
  }

  tab.is_disabled("Zoom out")
}

// The fox lies 0.6 paces high, and at twice the zoom a pace is sixteen pixels.
test "the picture can be zoomed and dragged, and Show all puts it back" {
  set_time_limit(480s)
  tab = open_page()
  tab.click("Zoom in")
  tab.click("Bush")
  mouse.drag(tab, (100, 500), (500, 300))
  draw_frame(tab)
  (x, y) = (512 + (fox.x - 64) * 16 + 400, 312 + (fox.y * 0.72 - 0.6 - 23) * 16 - 200)
  expect is_fur(tab.color_at(css("canvas"), F64(x), F64(y)))

  tab.click("Show all")
  draw_frame(tab)
  expect is_fur(color_of(tab, fox, 0.6)) and tab.is_disabled("Zoom out")
  tab.scroll_by(css("canvas"), 0, -200)
  expect tab.is_enabled("Zoom out")
}

// Reading the zoom winds it back to 1, so each row starts from there.
test "the keys double and halve the zoom between 1 and 6, and the title's bar is dark above 1" {
  set_time_limit(480s)
  tab = open_page()
  for (steps_in, steps_out, zoom) in [
    (1, 0, 2.0), (2, 0, 4.0), (3, 0, 6.0), (4, 0, 6.0), (4, 1, 3.0), (4, 2, 1.5), (4, 3, 1.0),
  ] {
    for _ in 0..steps_in { tab.press("+") }
    for _ in 0..steps_out { tab.press("-") }
    expect tab.is_disabled("Zoom in") == (zoom == 6)
    expect tab.count(css(".masthead.over-ground")) == (if zoom > 1 { 1 } else { 0 })
    expect has_zoom(tab, zoom)
  }
}

// The fox is drawn at (216, 486), which is 84 pixels left of the fingers' midpoint and 86 below it.
test "a pinch zooms about the point between the fingers, and plants nothing" {
  set_time_limit(480s)
  (tab, canvas) = (open_page(), css("canvas"))
  tab.click("Bush")
  tab.finger_down(canvas, 250, 400, finger: 1)
  tab.finger_down(canvas, 350, 400, finger: 2)
  tab.finger_move(canvas, 200, 400, finger: 1)
  tab.finger_move(canvas, 400, 400, finger: 2)
  draw_frame(tab)
  expect is_fur(tab.color_at(canvas, 300 - 84 * 2, 400 + 86 * 2))

  // Two fingers that move together drag the picture.
  tab.finger_move(canvas, 500, 300, finger: 2)
  tab.finger_move(canvas, 300, 300, finger: 1)
  draw_frame(tab)
  expect is_fur(tab.color_at(canvas, 400 - 84 * 2, 300 + 86 * 2)) and tab.is_enabled("Zoom out")

  tab.finger_move(canvas, 340, 300, finger: 2)
  tab.finger_up(finger: 2)
  tab.finger_up(finger: 1)
  draw_frame(tab)
  expect is_fur(tab.color_at(canvas, 216, 486)) and tab.is_disabled("Zoom out")

  // Using a tool would have ended the pause, as this tap does.
  expect tab.is_visible("Play")
  finger.tap(tab, (48, 416))
  expect tab.is_visible("Pause")
}

// ## Gestures that undo themselves

// Two fingers go down 80 pixels apart and slide 200, taking turns. They end `gap` apart.
fn slide(tab: BrowserTab, from: F64, step: F64, order: [Int], gap: F64) {
  canvas = css("canvas")
  for id in [1, 2] {
    tab.finger_down(canvas, from + F64(id - 1) * 80, 400, finger: id)
  }

  for k in 1..=25 {
    for id in order {
      tab.finger_move(canvas, from + F64(id - 1) * 80 + F64(k) * step, 400, finger: id)
    }
  }

  tab.finger_move(canvas, from + 25 * step + gap, 400, finger: 2)
  for id in order { tab.finger_up(finger: id) }
}

test "a slide with two fingers leaves the zoom as it was, whichever moves first" {
  set_time_limit(480s)
  (from, step) = each((260.0, -8.0), (60.0, 8.0))
  tab = open_page(width: 390, height: 844)
  slide(tab, from, step, each([1, 2], [2, 1]), 80)
  expect has_zoom(tab, 1)
}

test "after a slide with two fingers the view comes back for the fox, even if they wobbled" {
  set_time_limit(1920s)
  tab = open_page(width: 390, height: 844)

  // The fox is thirty paces below the middle, so a zoom of a fortieth draws it a little lower.
  (gap, drawn_at) = each((80.0, fox), (82.0, fox + vec2(0, 0.75)))
  slide(tab, 260, -8, [2, 1], gap)
  expect not shows_whole_ring(tab, drawn_at)
  tab.press("p")
  wait(25s)
  expect shows_whole_ring(tab, drawn_at)
}

fn leaves_in_view(tab: BrowserTab) -> List<Int> {
  draw_frame(tab)
  List
    .filled_by(19 * 25, k => k)
    .filter(
      k => is_leaf(tab.color_at(css("canvas"), F64(10 + k % 19 * 20), F64(200 + k / 19 * 20)))
    )
}

test "fingers that end twice as far apart zoom in, and the view stays where they left it" {
  set_time_limit(480s)
  tab = open_page(width: 390, height: 844)
  slide(tab, 260, -8, [1, 2], 160)
  before = leaves_in_view(tab)
  tab.press("p")
  wait(30s)

  // A bird may have walked in front of a few.
  after = leaves_in_view(tab)
  expect before.size >= 10 and before.count(k => after.has(k)) * 4 >= before.size * 3
  expect has_zoom(tab, 2)
}

test "small steps of the wheel in and out leave a view that follows, and steps in alone add up" {
  set_time_limit(480s)
  (tab, canvas) = (open_page(width: 700, height: 900), css("canvas"))
  tab.press("2")
  mouse.drag(tab, (600, 400), (200, 400))
  for step in [-4.0, 4.0] {
    for _ in 0..5 { tab.scroll_by(canvas, 0, step) }
  }

  expect not shows_whole_ring(tab, fox)
  tab.press("p")
  wait(25s)
  expect shows_whole_ring(tab, fox) and has_zoom(tab, 1)

  for _ in 0..40 { tab.scroll_by(canvas, 0, -1) }
  expect has_zoom(tab, 1.492)
}

fn somewhere(edit dice: Dice) -> Pixel { (F64(200 + dice.below(500)), F64(150 + dice.below(300))) }

// The first finger may have begun to slide as the others land. They wander, and may even meet, and
// then they take up their first pattern somewhere else.
fn wander_and_return(tab: BrowserTab, edit dice: Dice) {
  canvas = css("canvas")
  pattern =
    [(0.0, 0.0), (F64(40 + dice.below(100)), 20.0), (30.0, 90.0)][..2 + dice.below(2)].list()
  (x, y) = somewhere(edit dice)
  tab.finger_down(canvas, x + F64(dice.below(25)) - 12, y, finger: 1)
  tab.finger_move(canvas, x, y, finger: 1)
  for k in 1..pattern.size {
    tab.finger_down(canvas, x + pattern[k].0, y + pattern[k].1, finger: k + 1)
  }

  for _ in 0..dice.below(4) {
    (to_x, to_y) = if dice.chance(0.2) { (x, y) } else { somewhere(edit dice) }
    tab.finger_move(canvas, to_x, to_y, finger: 1 + dice.below(pattern.size))
  }

  (last_x, last_y) = somewhere(edit dice)
  for k, (across, down) in pattern {
    tab.finger_move(canvas, last_x + across, last_y + down, finger: k + 1)
  }

  for k in 0..pattern.size { tab.finger_up(finger: k + 1) }
}

test "fingers that end as far apart as they began leave any zoom as it was, whatever they did" {
  set_time_limit(480s)
  tab = open_page()
  var dice = Dice(1)
  for _ in 0..6 {
    for doublings, zoom in [1.0, 2.0, 4.0, 6.0] {
      for _ in 0..doublings { tab.press("+") }
      wander_and_return(tab, edit dice)
      expect has_zoom(tab, zoom)
    }
  }
}

test "any steps of the wheel in, and the same steps out, leave nothing to zoom out of" {
  set_time_limit(480s)
  tab = open_page()
  var dice = Dice(1)
  for _ in 0..20 {
    steps = List.filled_by(1 + dice.below(8), _ => F64(1 + dice.below(20)))
    for step in steps { tab.scroll_by(css("canvas"), 0, -step) }
    expect tab.is_enabled("Zoom out")
    for step in steps { tab.scroll_by(css("canvas"), 0, step) }
    expect tab.is_disabled("Zoom out")
  }
}
