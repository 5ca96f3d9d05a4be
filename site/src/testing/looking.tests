// Helpers that read the picture, in the window that `open_page` opens unless it's told otherwise.
import shading { Vec2, vec2 }
import test_tabs { BrowserTab, TestColor, css, wait }
import ./hands { Pixel }

// Drawing is slow without a real GPU, so a test asks for each frame that it wants to look at.
pub fn draw_frame(tab: BrowserTab) {
  tab.set_gpu_drawing(true)
  wait(100ms)
  tab.set_gpu_drawing(false)
}

// This is worked out by hand, so that it doesn't share a mistake with the camera.
pub fn pixel_of(at: Vec2, height: F32 = 0) -> Pixel {
  (F64(at.x * 8), F64((at.y * 0.72 - height + 16) * 8))
}

pub fn color_of(tab: BrowserTab, at: Vec2, height: F32 = 0) -> TestColor {
  (x, y) = pixel_of(at, height)
  tab.color_at(css("canvas"), x, y)
}

// Every pixel of a box on the ground, row by row.
pub fn colors_in(tab: BrowserTab, corner: Vec2, columns: Size, rows: Size) -> List<TestColor> {
  List.filled_by(
    columns * rows,
    k => color_of(tab, corner + vec2(F32(k % columns), F32(k / columns) / 0.72) / 8),
  )
}

pub fn is_earth(color: TestColor) -> Bool { color.r > 110 and color.r > color.g * 2 }

pub fn is_gold(color: TestColor) -> Bool {
  color.r > 160 and color.g > 90 and color.b < color.g * 3 / 4
}

pub fn is_leaf(color: TestColor) -> Bool { color.g > color.r }

pub fn is_plumage(color: TestColor) -> Bool { color.r > 215 and color.g > 200 and color.b > 190 }

pub fn is_fur(color: TestColor) -> Bool { color.r > 225 and 90 < color.g < 160 and color.b < 70 }

pub fn is_warning(color: TestColor) -> Bool { color.r > 240 and color.g < 70 }

// A bird may be standing in front of part of it.
pub fn shows_trunk(tab: BrowserTab, foot: Vec2) -> Bool {
  [0.3, 0.8, 1.3].any(height => {
    color = color_of(tab, foot, F32(height))
    color.r < 175 and (color.r - color.b).abs() < 30
  })
}
