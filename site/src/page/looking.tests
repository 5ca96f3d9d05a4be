// Helpers for the tests that open the page and look at its picture.
import shading { Vec2, vec2 }
import test_tabs { BrowserTab, TestColor, css, open_blank_tab, wait }

// The page opens paused, since it's told to reduce motion, so it shows just `World.opening()`.
// At this size the field fills the window's width, and a pace is eight pixels. The picture is 624
// high, and the toolbar takes the rest.
pub fn open_field(width: Int = 1024, height: Int = 717) -> BrowserTab {
  tab = blank_window(width, height, is_still: true)
  tab.visit("/")
  wait(300ms)
  tab
}

// The page takes its first raid's seed from the clock. A touch screen gets larger buttons.
pub fn open_with_seed(
  seed: u32,
  width: Int = 1024,
  height: Int = 717,
  has_touch: Bool = false,
) -> BrowserTab {
  tab = blank_window(width, height, is_still: true)
  if has_touch { tab.add_touch_screen() }
  wait(Duration.from_ms(seed -% u32.wrap(Clock.now().ms())))
  tab.visit("/")
  wait(300ms)
  tab
}

pub fn tallies(tab: BrowserTab) -> List<Text> { tab.texts(css(".tallies dd")) }

pub fn blank_window(width: Int, height: Int, is_still: Bool) -> BrowserTab {
  tab = open_blank_tab()
  tab.add_gpu()
  tab.set_gpu_drawing(false)
  tab.resize(width, height)
  tab.set_frame_rate(10)
  tab.set_reduced_motion(is_still)
  tab
}

// Drawing is slow without a real GPU, so a test asks for each frame that it wants to look at.
pub fn draw_frame(tab: BrowserTab) {
  tab.set_gpu_drawing(true)
  wait(100ms)
  tab.set_gpu_drawing(false)
}

// This is worked out by hand, so that it doesn't share a mistake with the camera.
fn pixel_of(at: Vec2, height: F32) -> (F64, F64) {
  (F64(at.x * 8), F64((at.y * 0.72 - height + 16) * 8))
}

pub fn color_of(tab: BrowserTab, at: Vec2, height: F32 = 0) -> TestColor {
  (x, y) = pixel_of(at, height)
  tab.color_at(css("canvas"), x, y)
}

// Every pixel of a box on the ground, row by row.
pub fn colors_in(tab: BrowserTab, corner: Vec2, columns: Size, rows: Size) -> List<TestColor> {
  List.filled_by(
    columns * rows,
    k => color_of(tab, corner + vec2(F32(k % columns), F32(k / columns) / 0.72) / 8),
  )
}

pub fn hold(tab: BrowserTab, at: Vec2) {
  (x, y) = pixel_of(at, 0)
  tab.point_at(css("canvas"), x, y)
  tab.pointer_down()
}

pub fn tap(tab: BrowserTab, at: Vec2) {
  hold(tab, at)
  tab.pointer_up()
}

pub fn is_earth(color: TestColor) -> Bool { color.r > 110 and color.r > color.g * 2 }

pub fn is_gold(color: TestColor) -> Bool {
  color.r > 160 and color.g > 90 and color.b < color.g * 3 / 4
}

pub fn is_leaf(color: TestColor) -> Bool { color.g > color.r }

pub fn is_plumage(color: TestColor) -> Bool { color.r > 215 and color.g > 200 and color.b > 190 }

pub fn is_fur(color: TestColor) -> Bool { color.r > 225 and 90 < color.g < 160 and color.b < 70 }

pub fn is_warning(color: TestColor) -> Bool { color.r > 240 and color.g < 70 }

// A bird may be standing in front of part of it.
pub fn shows_trunk(tab: BrowserTab, foot: Vec2) -> Bool {
  [0.3, 0.8, 1.3].any(height => {
    color = color_of(tab, foot, F32(height))
    color.r < 175 and (color.r - color.b).abs() < 30
  })
}
