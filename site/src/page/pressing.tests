// Presses that last as long as a real hand's, while the view moves under them.
import shading { Vec2, vec2 }
import test_tabs { BrowserTab, css, wait }
import ./framing { framing_of }
import ./looking { color_of, draw_frame, is_leaf, is_plumage, open_with_seed }

with test_tabs

type Hand = mouse | finger

fn Hand.press(self, tab: BrowserTab, pixel: (F64, F64)) {
  if self == :finger { return tab.finger_down(css("canvas"), pixel.0, pixel.1) }
  tab.point_at(css("canvas"), pixel.0, pixel.1)
  tab.pointer_down()
}

fn Hand.move(self, tab: BrowserTab, pixel: (F64, F64)) {
  if self == :finger { return tab.finger_move(css("canvas"), pixel.0, pixel.1) }
  tab.point_at(css("canvas"), pixel.0, pixel.1)
}

fn Hand.lift(self, tab: BrowserTab) {
  if self == :finger { tab.finger_up() } else { tab.pointer_up() }
}

fn open_playing(width: Int, height: Int, is_raid: Bool = false) -> BrowserTab {
  tab = open_with_seed(1000, width: width, height: height)
  tab.set_frame_rate(30)
  tab.press(if is_raid { "r" } else { "p" })
  tab
}

// However the view has moved, this gives the one that `color_of` expects.
fn show_whole_field(tab: BrowserTab) {
  tab.set_frame_rate(10)
  tab.resize(1024, 717)
  for _ in 0..3 { tab.press("-") }
  wait(100ms)
  draw_frame(tab)
}

// The keyboard's aim serves as a ruler, since its ring is white for just a fifth of a pace on each
// side of its radius. It starts four paces in front of the fox, and the key moves it down.
fn is_fox_at(tab: BrowserTab, at: Vec2) -> Bool {
  tab.press("shift+down")
  show_whole_field(tab)
  [vec2(4, 1.5), vec2(-4, 1.5)].any(ahead => {
    [vec2(1.3, 0), vec2(-1.3, 0), vec2(0, 1.3), vec2(0, -1.3)].all(
      edge => is_plumage(color_of(tab, at + ahead + edge))
    )
  })
}

// ## Where a press acts

const bush = vec2(35, 53)

test "in a narrow window a click sends the fox to the bush, however long it lasts" {
  set_time_limit(480s)
  (lasting, wobble, is_raid) = each(
    (0ms, 0.0, false),
    (120ms, 0.0, false),
    (4s, 0.0, false),
    (120ms, 2.0, false),
    (120ms, 0.0, true),
    (4s, 2.0, true),
  )

  tab = open_playing(700, 900, is_raid: is_raid)
  Hand.mouse.press(tab, (146, 564))
  wait(lasting / 2)
  Hand.mouse.move(tab, (146 + wobble, 564 - wobble))
  wait(lasting / 2)
  Hand.mouse.lift(tab)
  wait(4s - lasting)
  expect is_fox_at(tab, bush)
}

test "on a phone a finger sends the fox to the bush, however long it stays" {
  set_time_limit(480s)
  tab = open_playing(390, 844)
  Hand.finger.press(tab, framing_of(tab).pixel_of(bush))
  wait(each(100ms, 350ms, 1s))
  Hand.finger.lift(tab)
  wait(3s)
  expect is_fox_at(tab, bush)
}

test "zoomed in, an ordinary click sends the fox where an instant one does" {
  set_time_limit(480s)
  tab = open_playing(1280, 780)
  var framing = framing_of(tab)
  tab.press("+")
  framing.camera.zoom_by(2)
  Hand.mouse.press(tab, framing.pixel_of(bush))
  wait(each(0ms, 120ms))
  Hand.mouse.lift(tab)
  wait(4s)
  expect is_fox_at(tab, bush)
}

// The view drifts after the fox, which has just been sent off to the left.
test "while the view drifts, a slow press plants a bush where it went down" {
  set_time_limit(480s)
  (tab, open_ground) = (open_playing(700, 900), vec2(60, 68))
  framing = framing_of(tab)
  Hand.mouse.press(tab, framing.pixel_of(vec2(22, 68)))
  Hand.mouse.lift(tab)
  tab.press("3")
  Hand.mouse.press(tab, framing.pixel_of(open_ground))
  wait(500ms)
  Hand.mouse.lift(tab)
  wait(1s)
  show_whole_field(tab)
  expect is_leaf(color_of(tab, open_ground, 0.5))
}

// The view slides until the field's left edge is at the window's, and a pace is then 10.35 pixels.
test "a dragged press leads the fox to the ground that's under the pointer, as the view slides" {
  set_time_limit(480s)
  (tab, hand) = (open_playing(700, 900), each(Hand.mouse, Hand.finger))
  (_, row) = framing_of(tab).pixel_of(vec2(0, 70))
  hand.press(tab, (280, row))
  hand.move(tab, (180, row))
  wait(7s)
  hand.lift(tab)
  expect is_fox_at(tab, vec2(180 / 10.35, 70))
}
