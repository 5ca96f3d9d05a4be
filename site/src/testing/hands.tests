// Helpers that press on the field, with the mouse or with one finger.
import test_tabs { BrowserTab, css }

// It's measured across and down from the window's corner.
pub type Pixel = (F64, F64)

pub type Hand = mouse | finger

pub const mouse = Hand.mouse
pub const finger = Hand.finger

pub fn Hand.press(self, tab: BrowserTab, at: Pixel) {
  if self == :finger { return tab.finger_down(css("canvas"), at.0, at.1) }
  @move(tab, at)
  tab.pointer_down()
}

pub fn Hand.move(self, tab: BrowserTab, to: Pixel) {
  if self == :finger { return tab.finger_move(css("canvas"), to.0, to.1) }
  tab.point_at(css("canvas"), to.0, to.1)
}

pub fn Hand.lift(self, tab: BrowserTab) {
  if self == :finger { tab.finger_up() } else { tab.pointer_up() }
}

pub fn Hand.tap(self, tab: BrowserTab, at: Pixel) {
  @press(tab, at)
  @lift(tab)
}

pub fn Hand.drag(self, tab: BrowserTab, from: Pixel, to: Pixel) {
  @press(tab, from)
  @move(tab, to)
  @lift(tab)
}
