import shading { Vec2, vec2 }
import test_tabs { BrowserTab, TestColor, css, open_blank_tab, open_tab, wait }

with test_tabs

// At this size the field just fills the window's width, and a pace is eight pixels.
fn open_with_gpu() -> BrowserTab {
  tab = open_blank_tab()
  tab.add_gpu()
  tab.resize(1024, 624)
  tab.visit("/")
  wait(50ms)
  tab
}

// This is worked out by hand, so that it doesn't share a mistake with the camera.
fn pixel_of(at: Vec2, height: F32) -> (F64, F64) {
  (F64(at.x * 8), F64((at.y * 0.72 - height + 16) * 8))
}

fn color_of(tab: BrowserTab, at: Vec2, height: F32 = 0) -> TestColor {
  (x, y) = pixel_of(at, height)
  tab.color_at(css("canvas"), x, y)
}

fn is_earth(color: TestColor) -> Bool { color.r > 110 and color.r > color.g * 2 }

fn is_leaf(color: TestColor) -> Bool { color.g > color.r }

fn is_wood(color: TestColor) -> Bool { color.r < 175 and (color.r - color.b).abs() < 30 }

test "the first screen has a red field under a blue sky, with bushes and dead trees" {
  set_time_limit(120s)
  tab = open_with_gpu()
  world = World()
  sky = tab.color_at(css("canvas"), 400, 4)
  expect sky.b > sky.r + 40 and is_earth(color_of(tab, vec2(10, 83)))
  for bush in world.scrub.bushes { expect is_leaf(color_of(tab, bush.at, 0.5)) }
  for tree in world.grove.trees { expect is_wood(color_of(tab, tree.at, 0.3)) }
}

test "a browser with no GPU is told so" {
  expect open_tab("/").is_visible("This page needs WebGPU.")
}
