// How a raid's den and its feathers are drawn.
import test_tabs { BrowserTab, TestColor, wait }
import ../life/fox { Fox }
import ../raid { Raid }
import ../testing/hands { mouse }
import ../testing/looking { color_of, colors_in, draw_frame, is_leaf, is_plumage, pixel_of }
import ../testing/player { heading_for, play, play_until_carrying }
import ../testing/tabs { open_page, tally }

with test_tabs

// Whether each of the three feathers stands on the den's bank. This looks near their tips.
fn feathers_on_den(tab: BrowserTab) -> List<Bool> {
  draw_frame(tab)
  [(-2.65, 4.15), (0.2, 4.8), (2.65, 4.15)].map(((across, up)) => {
    is_plumage(color_of(tab, vec2(27 + F32(across), 63), F32(up)))
  })
}

fn shows_burrow(tab: BrowserTab) -> Bool { color_of(tab, vec2(26.5, 63), -0.6).r < 50 }

fn is_sand(color: TestColor) -> Bool { color.r > 180 and color.g > 120 and color.b > 80 }

fn shows_prize(tab: BrowserTab, fox: Fox) -> Bool {
  draw_frame(tab)
  colors_in(tab, fox.at + vec2(fox.facing * 3.9 - 0.5, -3.9), 8, 8).count(is_plumage) >= 16
}

test "a raid's den is a burrow, and a feather shows in the fox's mouth and then on the den" {
  set_time_limit(1920s)
  tab = open_page(raid_seed: 1100)
  draw_frame(tab)
  expect not shows_burrow(tab)

  var raid = Raid(1100)
  tab.press("r")
  tab.press("p")
  expect feathers_on_den(tab) == [false, false, false] and shows_burrow(tab)
  expect not shows_prize(tab, raid.world.hunt.fox)
  tab.press("p")
  play_until_carrying(tab, edit raid)
  tab.press("p")
  expect shows_prize(tab, raid.world.hunt.fox) and feathers_on_den(tab) == [false, false, false]
  tab.press("p")
  play_until_carrying(tab, edit raid, is_carrying: false)
  tab.press("p")
  expect feathers_on_den(tab) == [true, false, false] and tally(tab, "Feathers home") == "1/3"
  expect not shows_prize(tab, raid.world.hunt.fox)
  tab.press("p")
  play(tab, edit raid, now => heading_for(now.world, true))
  draw_frame(tab)
  expect feathers_on_den(tab) == [true, true, true]
}

// Sends the fox away, plants a bush on the den's spot, and returns the middle of it when it's
// grown.
fn bush_on_den(tab: BrowserTab) -> List<TestColor> {
  mouse.tap(tab, pixel_of(vec2(12, 62)))
  wait(4s)
  tab.click("Bush")
  mouse.tap(tab, pixel_of(vec2(27, 63)))
  wait(1s)
  draw_frame(tab)
  colors_in(tab, vec2(26, 62.5), 16, 8)
}

// Earth that showed through the leaves would redden them, and the hole darkens them.
test "a raid's den shows through a bush, and the same bush is solid on the viewer's own field" {
  set_time_limit(480s)
  tab = open_page()
  solid = bush_on_den(tab)
  expect solid.all(is_leaf) and not is_sand(color_of(tab, vec2(24, 63)))

  tab.press("r")
  over_hole = bush_on_den(tab)
  expect over_hole.count(is_leaf) * 4 > over_hole.size * 3 and is_sand(color_of(tab, vec2(24, 63)))
  expect over_hole.sum(color => color.g) * 4 < solid.sum(color => color.g) * 3
}
