// How a raid's den and its feathers are drawn.
import test_tabs { BrowserTab }
import ../life/fox { Fox }
import ../raid { Raid }
import ../testing/looking { color_of, colors_in, draw_frame, is_plumage }
import ../testing/player { heading_for, play, play_until_carrying }
import ../testing/tabs { open_page, tally }

with test_tabs

// Whether each of the three feathers stands on the den's bank. This looks near their tips.
fn feathers_on_den(tab: BrowserTab) -> List<Bool> {
  draw_frame(tab)
  [(-2.65, 4.15), (0.2, 4.8), (2.65, 4.15)].map(((across, up)) => {
    is_plumage(color_of(tab, vec2(27 + F32(across), 63), F32(up)))
  })
}

fn shows_burrow(tab: BrowserTab) -> Bool { color_of(tab, vec2(26.5, 63), -0.6).r < 50 }

fn shows_prize(tab: BrowserTab, fox: Fox) -> Bool {
  draw_frame(tab)
  colors_in(tab, fox.at + vec2(fox.facing * 3.9 - 0.5, -3.9), 8, 8).count(is_plumage) >= 16
}

test "a raid's den is a burrow, and a feather shows in the fox's mouth and then on the den" {
  set_time_limit(1920s)
  tab = open_page(raid_seed: 1100)
  draw_frame(tab)
  expect not shows_burrow(tab)

  var raid = Raid(1100)
  tab.press("r")
  tab.press("p")
  expect feathers_on_den(tab) == [false, false, false] and shows_burrow(tab)
  expect not shows_prize(tab, raid.world.hunt.fox)
  tab.press("p")
  play_until_carrying(tab, edit raid)
  tab.press("p")
  expect shows_prize(tab, raid.world.hunt.fox) and feathers_on_den(tab) == [false, false, false]
  tab.press("p")
  play_until_carrying(tab, edit raid, is_carrying: false)
  tab.press("p")
  expect feathers_on_den(tab) == [true, false, false] and tally(tab, "Feathers home") == "1/3"
  expect not shows_prize(tab, raid.world.hunt.fox)
  tab.press("p")
  play(tab, edit raid, now => heading_for(now.world, true))
  draw_frame(tab)
  expect feathers_on_den(tab) == [true, true, true]
}
