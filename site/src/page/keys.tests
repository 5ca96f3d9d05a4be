// Leading the fox, aiming and giving commands from the keyboard.
import shading { vec2 }
import test_tabs { BrowserTab, css, wait }
import ../testing/looking { color_of, draw_frame, is_earth, is_fur, is_leaf, is_plumage }
import ../testing/tabs { open_page, tally }

with test_tabs

test "the arrow keys lead the fox, and other keys choose a tool and use it" {
  set_time_limit(480s)
  tab = open_page()
  tab.key_down("down")
  wait(4s)
  tab.key_up("down")
  tab.press("3")
  tab.press("e")
  wait(1s)
  tab.press("p")
  expect tab.is_visible("Play")
  draw_frame(tab)
  expect is_fur(color_of(tab, vec2(27, 79.5), 0.6)) and is_leaf(color_of(tab, vec2(31, 79.5), 0.5))
}

// The aim starts at (31, 63), in front of the fox, and each press moves it a pace and a half.
fn aim_by(tab: BrowserTab, right: Int, down: Int) {
  for _ in 0..right.abs() {
    tab.press(if right > 0 { "shift+right" } else { "shift+left" })
  }

  for _ in 0..down.abs() {
    tab.press(if down > 0 { "shift+down" } else { "shift+up" })
  }
}

test "the keyboard can fell a sentry's tree, which the fox couldn't get near unseen" {
  set_time_limit(480s)
  tab = open_page()
  tab.press("2")
  aim_by(tab, 8, -12)
  tab.press("e")
  wait(1s)
  expect tally(tab, "On watch") == "2"
  expect tally(tab, "Fox foiled") == "0" and tally(tab, "Feathers") == "0"
}

// Zoomed in, the window stops at the field's edges, and a pace is sixteen pixels.
test "the keyboard reaches the field's far corners, and brings them into view, while the fox stays" {
  set_time_limit(480s)
  (tab, canvas) = (open_page(), css("canvas"))
  tab.press("+")
  tab.press("3")
  aim_by(tab, 70, 15)
  expect tab.is_visible("Play")
  tab.press("e")
  wait(1s)
  draw_frame(tab)
  expect is_leaf(tab.color_at(canvas, 1016, 540))

  aim_by(tab, -90, -55)
  tab.press("e")
  tab.click("Show all")
  wait(1s)
  draw_frame(tab)
  expect is_leaf(color_of(tab, vec2(0.5, 0.5), 0.5)) and is_fur(color_of(tab, vec2(27, 63), 0.6))
}

test "the aim is marked until an arrow leads the fox, and then the tool is used beside the fox" {
  set_time_limit(480s)
  tab = open_page()
  mark = vec2(23.5, 70.5)
  tab.press("3")
  aim_by(tab, -5, 5)
  draw_frame(tab)
  expect is_plumage(color_of(tab, mark + vec2(1.3, 0)))

  tab.press("right")
  tab.press("e")
  wait(1s)
  draw_frame(tab)
  expect is_earth(color_of(tab, mark + vec2(1.3, 0))) and is_leaf(color_of(tab, vec2(31, 63), 0.5))
}

test "an arrow that was aiming doesn't lead the fox if Shift is let go first" {
  set_time_limit(480s)
  tab = open_page()
  tab.key_down("shift")
  tab.key_down("up")
  tab.key_up("shift")
  tab.key_repeat("up")
  expect tab.is_visible("Play")
}

test "the plus key zooms in, though it's typed with Shift" {
  set_time_limit(480s)
  tab = open_page()
  tab.press("+")
  expect tab.is_enabled("Zoom out")
}

test "holding P ends a pause, and doesn't start another" {
  set_time_limit(480s)
  tab = open_page()
  tab.key_down("p")
  tab.key_repeat("p")
  expect tab.is_visible("Pause")
}

// A Mac doesn't report that a key has come up if Command is down.
test "the fox isn't left running by an arrow key that's let go under Command" {
  set_time_limit(480s)
  tab = open_page()
  tab.key_down("up")
  tab.key_down("meta")
  tab.key_up("meta")
  wait(5s)
  expect tally(tab, "Fox foiled") == "0"
}

fn controls_of(tab: BrowserTab) -> (List<Text>, Bool, Bool, Bool, Bool, Int) {
  (
    tab.texts(css(".hint")),
    tab.is_visible("Play"),
    tab.is_enabled("Zoom in"),
    tab.is_enabled("Zoom out"),
    tab.is_visible("The clouds are spent. Wait for a shower to pass."),
    tab.count(css("dialog")),
  )
}

// Each key has something to change when its turn comes. A fourth shower would be refused.
test "each key acts once however long it's held, and leaves the browser's shortcuts alone" {
  set_time_limit(480s)
  tab = open_page()
  for key in ["left", "right", "up", "down", "2", "3", "1", "4", "e", "p", "+", "-", "?"] {
    before = controls_of(tab)
    for modifier in ["ctrl", "alt", "meta"] {
      tab.press("{modifier}+{key}")
      expect controls_of(tab) == before
    }

    if key is "+" | "?" { tab.key_down("shift") }
    tab.key_down(key)
    after = controls_of(tab)
    expect after != before
    for _ in 0..3 {
      tab.key_repeat(key)
      expect controls_of(tab) == after
    }

    tab.key_up(key)
    if key is "+" | "?" { tab.key_up("shift") }
    if key is "left" | "right" | "up" | "down" { tab.press("p") }
  }
}
