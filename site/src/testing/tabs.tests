// Helpers that open the page, and read what its controls say.
import test_tabs { BrowserTab, css, open_blank_tab, wait }

// The page opens paused, since it's told to reduce motion, so it shows just `World.opening()`.
// At the usual size the field fills the window's width, and a pace is eight pixels. The picture is
// 624 high, and the toolbar takes the rest. A touch screen gets larger buttons.
pub fn open_page(
  width: Int = 1024,
  height: Int = 717,
  raid_seed: u32 = 1000,
  has_touch: Bool = false,
  frame_rate: Int = 10,
) -> BrowserTab {
  tab = blank_window(width, height, is_still: true)
  if has_touch { tab.add_touch_screen() }

  // The page takes its first raid's seed from the clock.
  wait(Duration.from_ms(raid_seed -% u32.wrap(Clock.now().ms())))
  tab.visit("/")
  wait(300ms)
  tab.set_frame_rate(frame_rate)
  tab
}

// This is for a test of the loading itself, which has to visit the page.
pub fn blank_window(width: Int, height: Int, is_still: Bool) -> BrowserTab {
  tab = open_blank_tab()
  tab.add_gpu()
  tab.set_gpu_drawing(false)
  tab.resize(width, height)
  tab.set_frame_rate(10)
  tab.set_reduced_motion(is_still)
  tab
}

// The tallies as a raid starts.
pub const fresh_counts: List<Text> = ["0/3", "0/3", "5:00", "3"]

pub fn tallies(tab: BrowserTab) -> List<Text> { tab.texts(css(".tallies dd")) }

// The figure that has this label, which has to be showing.
pub fn tally(tab: BrowserTab, label: Str) -> Text {
  texts = tab.texts(css(".tallies :is(dt, dd)"))
  texts[(texts.find(label) else panic("there's no tally called {label}")) + 1]
}

pub fn hint_of(tab: BrowserTab) -> Text { tab.texts(css(".hint")).join("") }
