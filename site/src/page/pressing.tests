// What a press on the field does, however long it lasts and whatever happens meanwhile.
import shading { Vec2, vec2 }
import test_tabs { BrowserTab, becomes_true, css, wait }
import ../life/dice { Dice }
import ../testing/hands { Hand, finger, mouse }
import ../testing/looking {
  color_of, colors_in, draw_frame, is_fur, is_leaf, is_plumage, pixel_of, shows_trunk,
}
import ../testing/tabs { open_page, tallies, tally }
import ../testing/windows { Framing, framing_of }
import ../testing/worlds { run_for }
import ../world { World }
import ./tool { Tool }

with test_tabs

// However the view has moved, this gives the one that `color_of` expects.
fn show_whole_field(tab: BrowserTab) {
  tab.set_frame_rate(10)
  tab.resize(1024, 717)
  for _ in 0..3 { tab.press("-") }
  wait(100ms)
  draw_frame(tab)
}

// The keyboard's aim serves as a ruler, since its ring is white for just a fifth of a pace on each
// side of its radius. It starts four paces in front of the fox, and the key moves it down.
fn is_fox_at(tab: BrowserTab, at: Vec2) -> Bool {
  tab.press("shift+down")
  show_whole_field(tab)
  [vec2(4, 1.5), vec2(-4, 1.5)].any(ahead => {
    [vec2(1.3, 0), vec2(-1.3, 0), vec2(0, 1.3), vec2(0, -1.3)].all(
      edge => is_plumage(color_of(tab, at + ahead + edge))
    )
  })
}

// ## Where a press acts

const bush = vec2(35, 53)

test "in a narrow window a click sends the fox to the bush, however long it lasts" {
  set_time_limit(480s)
  (lasting, wobble, is_raid) = each(
    (0ms, 0.0, false),
    (120ms, 0.0, false),
    (4s, 0.0, false),
    (120ms, 2.0, false),
    (120ms, 0.0, true),
    (4s, 2.0, true),
  )

  // In this seed's raid, the fox meets no feeder on its way to the bush.
  tab = open_page(width: 700, height: 900, raid_seed: 1003, frame_rate: 30)
  tab.press(if is_raid { "r" } else { "p" })
  mouse.press(tab, (146, 564))
  wait(lasting / 2)
  mouse.move(tab, (146 + wobble, 564 - wobble))
  wait(lasting / 2)
  mouse.lift(tab)
  wait(4s - lasting)
  expect is_fox_at(tab, bush)
}

test "on a phone a finger sends the fox to the bush, however long it stays" {
  set_time_limit(480s)
  tab = open_page(width: 390, height: 844, frame_rate: 30)
  tab.press("p")
  finger.press(tab, framing_of(tab).pixel_of(bush))
  wait(each(100ms, 350ms, 1s))
  finger.lift(tab)
  wait(3s)
  expect is_fox_at(tab, bush)
}

test "zoomed in, an ordinary click sends the fox where an instant one does" {
  set_time_limit(480s)
  tab = open_page(width: 1280, height: 780, frame_rate: 30)
  tab.press("p")
  var framing = framing_of(tab)
  tab.press("+")
  framing.camera.zoom_by(2)
  mouse.press(tab, framing.pixel_of(bush))
  wait(each(0ms, 120ms))
  mouse.lift(tab)
  wait(4s)
  expect is_fox_at(tab, bush)
}

// The view drifts after the fox, which has just been sent off to the left.
test "while the view drifts, a slow press plants a bush where it went down" {
  set_time_limit(480s)
  (tab, open_ground) = (open_page(width: 700, height: 900, frame_rate: 30), vec2(60, 68))
  tab.press("p")
  framing = framing_of(tab)
  mouse.tap(tab, framing.pixel_of(vec2(22, 68)))
  tab.press("3")
  mouse.press(tab, framing.pixel_of(open_ground))
  wait(500ms)
  mouse.lift(tab)
  wait(1s)
  show_whole_field(tab)
  expect is_leaf(color_of(tab, open_ground, 0.5))
}

// The view slides until the field's left edge is at the window's, and a pace is then 10.35 pixels.
test "a dragged press leads the fox to the ground that's under the pointer, as the view slides" {
  set_time_limit(480s)
  (tab, hand) = (open_page(width: 700, height: 900, frame_rate: 30), each(mouse, finger))
  tab.press("p")
  (_, row) = framing_of(tab).pixel_of(vec2(0, 70))
  hand.press(tab, (280, row))
  hand.move(tab, (180, row))
  wait(7s)
  hand.lift(tab)
  expect is_fox_at(tab, vec2(180 / 10.35, 70))
}

test "a drag that's let go before the next frame still leads the fox" {
  set_time_limit(480s)
  tab = open_page(width: 700, height: 900, frame_rate: 30)
  tab.press("p")
  framing = framing_of(tab)
  mouse.drag(tab, framing.pixel_of(vec2(34, 70)), framing.pixel_of(vec2(24, 70)))
  wait(3s)
  expect is_fox_at(tab, vec2(24, 70))
}

// Drags a place into view, in some window and at some zoom. The page has to be paused.
fn look_at(tab: BrowserTab, at: Vec2, edit dice: Dice) -> Framing {
  tab.resize(1024, 717)
  for _ in 0..3 { tab.press("-") }
  wait(100ms)
  (width, height) = [(390, 844), (700, 900), (844, 390), (1280, 780)][dice.below(4)]
  tab.resize(width, height)
  wait(100ms)

  // Having shown the whole field, the page is on its middle, and no longer keeps to the fox.
  var framing = framing_of(tab)
  framing.camera.drag(
    Vec2.zero(),
    vec2(F32(F64(width) / 2 - framing.pixel_of(vec2(64, 0)).0), 0),
    1,
  )
  for _ in 0..dice.below(3) {
    tab.press("+")
    framing.camera.zoom_by(2)
  }

  tab.press("4")
  bottom = tab.bounding_box(css(".toolbar")).y
  loop {
    (x, y) = framing.pixel_of(at)
    across: F32 = if x < 10 { 150 } else if x > F64(width) - 10 { -150 } else { 0 }
    down: F32 = if y < 10 { 150 } else if y > bottom - 10 { -150 } else { 0 }
    if across == 0 and down == 0 { return framing }
    mouse.drag(tab, (160, 160), (160 + F64(across), 160 + F64(down)))
    framing.camera.drag(Vec2.zero(), vec2(across, down), 1)
  }
}

// It leaves the page paused, as it finds it.
fn press_while_view_moves(tab: BrowserTab, tool: Tool, at: Vec2, edit dice: Dice) {
  (x, y) = look_at(tab, at, edit dice).pixel_of(at)
  hand = Hand.all[dice.below(2)]
  tab.click(tool.label)
  hand.press(tab, (x, y))
  for _ in 0..3 {
    match dice.below(3) {
      0 => tab.press("+")
      1 => tab.press("-")
      else => tab.resize(1280 + dice.below(200), 900)
    }

    wait(100ms * (1 + dice.below(3)))
    hand.move(tab, (x + F64(dice.between(-2, 2)), y + F64(dice.between(-2, 2))))
  }

  hand.lift(tab)
  tab.press("p")
}

test "whatever the view does under a press that isn't dragged, the fox goes where it went down" {
  set_time_limit(480s)
  var dice = Dice(each(1, 2, 3, 4))
  (tab, at) = (open_page(), vec2(dice.between(6, 24), dice.between(69, 76)))
  press_while_view_moves(tab, :fox, at, edit dice)
  tab.press("p")
  wait(5s)
  expect is_fox_at(tab, at)
}

test "whatever the view does under a press that isn't dragged, a tool is used where it went down" {
  set_time_limit(1920s)
  (tab, tool) = (open_page(), each(Tool.tree, Tool.bush, Tool.rain))
  spots = [
    vec2(112, 8), vec2(20, 8), vec2(88, 77), vec2(40, 3), vec2(88, 4), vec2(4, 50), vec2(55, 77),
    vec2(122, 56),
  ][..if tool == :rain { 3 } else { 8 }].list()
  var dice = Dice(u32(Int(tool)))
  for at in spots { press_while_view_moves(tab, tool, at, edit dice) }
  tab.press("p")
  wait(1500ms)
  show_whole_field(tab)
  for at in spots {
    expect match tool {
      :tree => shows_trunk(tab, at)
      :bush => is_leaf(color_of(tab, at, 0.5))
      else => colors_in(tab, at - vec2(3, 0), 48, 2).count(color => color.b > 110) >= 4
    }
  }
}

// ## Pausing or changing tools during a press

// Each tree, bush or shower costs a use, as raid.stet proves.
test "choosing a tool while leading the fox plants nothing and costs nothing" {
  set_time_limit(480s)
  tab = open_page()
  tab.press("r")
  mouse.press(tab, pixel_of(vec2(22, 68)))
  wait(2s)
  tab.press(each("2", "3", "4"))
  wait(1s)
  mouse.lift(tab)
  expect tally(tab, "Uses left") == "3"
}

test "a press that began with Tree plants one, unless another tool is chosen before it's let go" {
  set_time_limit(480s)
  (keys, uses_left): (List<Text>, Text) =
    each((["4"], "3"), (["4", "2"], "3"), (["2"], "2"), ([], "2"))
  tab = open_page()
  tab.press("r")
  tab.press("2")
  mouse.press(tab, pixel_of(vec2(30, 18)))
  wait(2s)
  for key in keys { tab.press(key) }
  wait(1s)
  mouse.lift(tab)
  expect tally(tab, "Uses left") == uses_left
}

test "letting go doesn't undo a pause, though a new click ends it" {
  set_time_limit(480s)
  tab = open_page()
  tab.press(each("r", "p"))
  mouse.press(tab, pixel_of(vec2(22, 68)))
  wait(2s)
  tab.press("p")
  before = tallies(tab)
  mouse.lift(tab)
  wait(1m)
  expect tab.is_visible("Play") and tallies(tab) == before
  mouse.tap(tab, pixel_of(vec2(22, 68)))
  expect tab.is_visible("Pause")
}

test "a press goes on leading the fox if the viewer pauses and plays again" {
  set_time_limit(480s)
  tab = open_page()
  tab.press("r")
  mouse.press(tab, pixel_of(vec2(22, 68)))
  wait(2s)
  tab.press("p")
  wait(1s)
  tab.press("p")
  mouse.move(tab, pixel_of(vec2(20, 75)))
  wait(2s)
  expect is_fox_at(tab, vec2(20, 75)) and tally(tab, "Uses left") == "3"
}

// What the viewer may do with the pointer still down.
type Meanwhile = wait | drag | zoom | pause_key | tool_key

// This works out from the README's rules whether the raid is paused and how many uses it has left.
fn check_random_press(tab: BrowserTab, edit dice: Dice) {
  (hand, tool) = (Hand.all[dice.below(2)], Tool.all[dice.below(2) * (1 + dice.below(3))])
  var is_paused = dice.chance(0.5), is_called_off = false, is_dragged = false
  if is_paused { tab.press("p") }
  tab.click(tool.label)
  hand.press(tab, (240, 232))
  if tool == :fox and hand == :mouse { is_paused = false }
  for _ in 0..dice.below(5) {
    match Meanwhile.all[dice.below(5)] {
      :wait => {
        wait(300ms)
        if tool == :fox and not is_called_off { is_paused = false }
      }
      :drag => {
        hand.move(tab, (340, 232))
        is_dragged = true
      }
      :zoom => tab.press("+")
      :pause_key => {
        tab.press("p")
        is_paused = not is_paused
        if is_paused { is_called_off = true }
      }
      :tool_key => {
        chosen = Tool.all[dice.below(4)]
        tab.press("{Int(chosen) + 1}")
        if chosen != tool { is_called_off = true }
      }
    }

    expect tab.is_visible("Play") == is_paused and tally(tab, "Uses left") == "3"
  }

  hand.lift(tab)
  wait(300ms)
  is_used = not is_called_off and (tool == :fox or not is_dragged)
  expect tab.is_visible("Play") == (is_paused and not is_used)
  expect tally(tab, "Uses left") == (if is_used and tool != :fox { "2" } else { "3" })
}

test "whatever happens during a press, it uses only its own tool, and ends no later pause" {
  set_time_limit(1920s)
  tab = open_page()
  tab.press("r")
  var dice = Dice(each(1, 2))
  for _ in 0..40 {
    check_random_press(tab, edit dice)
    tab.press("l")
    tab.press("r")
  }
}

// A finger waits a fifth of a second for a second one before it leads.
test "a pause that comes just after a finger goes down isn't ended when that finger starts to lead" {
  set_time_limit(480s)
  tab = open_page()
  tab.press("r")
  finger.press(tab, (176, 520))
  wait(100ms)
  tab.press("p")
  wait(1s)
  expect tab.is_visible("Play")
}

// Using a tool would end the pause that the viewer's field was left in.
test "a press that began in a raid does nothing to the viewer's own field" {
  set_time_limit(480s)
  tab = open_page()
  tab.press(each("1", "2"))
  tab.press("r")
  mouse.press(tab, pixel_of(vec2(22, 46)))
  tab.key_down("up")
  tab.press("l")
  mouse.lift(tab)
  expect tab.is_visible("Play")
  tab.press("p")
  wait(5s)
  draw_frame(tab)
  expect is_fur(color_of(tab, vec2(27, 63), 0.6))
}

// ## Telling a press from looking around

test "a finger that taps or flicks leads the fox, however soon it's lifted" {
  set_time_limit(480s)
  from = each(168.0, 216.0)
  tab = open_page()
  finger.drag(tab, (from, 393), (168, 393))
  expect becomes_true(5s, () => tally(tab, "Fox foiled") == "1")
}

// The fingers are on the gold, where the fox would soon be spotted.
test "one finger leads the fox, but a pinch doesn't" {
  set_time_limit(480s)
  (tab, canvas) = (open_page(), css("canvas"))
  tab.finger_down(canvas, 168, 393, finger: 1)
  wait(300ms)
  tab.finger_down(canvas, 228, 393, finger: 2)
  tab.finger_move(canvas, 288, 393, finger: 2)
  wait(2s)
  tab.finger_up(finger: 2)
  wait(1s)
  tab.finger_up(finger: 1)
  wait(2s)
  expect tab.is_enabled("Zoom out")
  tab.click("Show all")
  draw_frame(tab)

  // The second finger was late, so the first had led it for a tenth of a second.
  var world = World.opening()
  world.lead_fox(vec2(21, 46))
  run_for(edit world, 100ms)
  expect is_fur(color_of(tab, world.hunt.fox.at, 0.6)) and tally(tab, "Fox foiled") == "0"

  finger.press(tab, (168, 393))
  expect becomes_true(5s, () => tally(tab, "Fox foiled") == "1")
}

test "a pinch's first finger doesn't end a pause or nudge the fox" {
  set_time_limit(480s)
  (tab, canvas) = (open_page(), css("canvas"))
  tab.finger_down(canvas, 168, 393, finger: 1)
  wait(100ms)
  tab.finger_down(canvas, 228, 393, finger: 2)
  tab.finger_up(finger: 2)
  tab.finger_up(finger: 1)
  expect tab.is_visible("Play")
  tab.click("Play")
  wait(1s)
  draw_frame(tab)
  expect is_fur(color_of(tab, World.opening().hunt.fox.at, 0.6))
}

test "a pinch that's interrupted leaves no finger behind" {
  set_time_limit(480s)
  (tab, canvas) = (open_page(), css("canvas"))
  tab.finger_down(canvas, 600, 300, finger: 1)
  tab.finger_down(canvas, 700, 300, finger: 2)
  tab.cancel_touch()
  tab.finger_down(canvas, 168, 393, finger: 3)
  expect becomes_true(5s, () => tally(tab, "Fox foiled") == "1")
}

// The click lands in the middle of the window, where a shower would start.
test "a right click doesn't use the tool" {
  set_time_limit(480s)
  tab = open_page()
  tab.click("Rain")
  for _ in 0..4 { tab.right_click(css("canvas")) }
  expect not tab.is_visible("The clouds are spent. Wait for a shower to pass.")
  for _ in 0..4 { mouse.tap(tab, pixel_of(vec2(64, 32))) }
  expect tab.is_visible("The clouds are spent. Wait for a shower to pass.")
}

// The second finger comes up to 0.15 seconds after the first, which may have begun to slide.
fn pinch(tab: BrowserTab, edit dice: Dice) {
  canvas = css("canvas")
  (x, y) = (F64(dice.between(200, 700)), F64(dice.between(150, 450)))
  tab.finger_down(canvas, x, y, finger: 1)
  if dice.chance(0.5) { tab.finger_move(canvas, x - 30, y, finger: 1) }
  wait(50ms * dice.below(4))
  tab.finger_down(canvas, x + 80, y, finger: 2)
  if dice.chance(0.5) { tab.finger_move(canvas, x + 140, y, finger: 2) }
  for id in if dice.chance(0.5) { [1, 2] } else { [2, 1] } {
    wait(300ms * dice.below(2))
    tab.finger_up(finger: id)
  }
}

// Using a tool or leading the fox ends a pause, so a page that stays paused has done neither.
test "no way of looking around changes the field, whichever tool is chosen" {
  set_time_limit(1920s)
  (tab, canvas) = (open_page(), css("canvas"))
  var dice = Dice(1)
  for tool in Tool.all {
    tab.click(tool.label)
    for _ in 0..10 {
      match dice.below(6) {
        0 => tab.right_click(canvas)
        1 => tab.scroll_by(canvas, 0, F64(dice.between(-200, 200)))
        2 => {
          finger.press(tab, (500, 300))
          tab.cancel_touch()
        }
        else => pinch(tab, edit dice)
      }

      wait(300ms)
      expect tab.is_visible("Play")
    }
  }
}
