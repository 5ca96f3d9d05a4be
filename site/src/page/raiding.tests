// Raids as the viewer plays them. Where a test has a raid of its own with the same seed, that says
// what the page has to show.
import shading { vec2 }
import test_tabs { BrowserTab, TestColor, becomes_true, css, wait }
import ../testing/hands { mouse }
import ../testing/looking {
  color_of, draw_frame, is_fur, is_leaf, is_plumage, pixel_of, shows_trunk,
}
import ../testing/player { heading_for, lose_raid, play, play_until_carrying }
import ../testing/tabs { fresh_counts, hint_of, open_page, tallies, tally }

with test_tabs

// Enough pixels to tell one flock from another, or one hour from the next.
fn picture_of(tab: BrowserTab) -> List<TestColor> {
  draw_frame(tab)
  List.filled_by(300, k => color_of(tab, vec2(F32(5 + k % 20 * 6), F32(k / 20 * 6 - 10))))
}

test "a raid has a fresh field and its own counts, and leaving it gives the viewer's field back" {
  set_time_limit(1920s)
  tab = open_page()
  (tree, bush) = (vec2(122, 58), vec2(120, 22))
  tab.click("Tree")
  mouse.tap(tab, pixel_of(tree))
  tab.click("Bush")
  mouse.tap(tab, pixel_of(bush))
  wait(60s)
  tab.click("Pause")
  (own_picture, own_tallies) = (picture_of(tab), tallies(tab))
  expect shows_trunk(tab, tree) and not is_leaf(color_of(tab, bush, 0.5))

  tab.click("Raid")
  expect tab.texts(css(".tallies dt")) == ["Feathers home", "Alarms", "Time left", "Uses left"]
  expect tallies(tab) == fresh_counts and tab.attribute("Fox", "aria-pressed") == "true"
  expect hint_of(tab) == "Lead the fox through the shadows, to a feeder that's off the gold."
  first_picture = picture_of(tab)
  expect not shows_trunk(tab, tree) and is_leaf(color_of(tab, bush, 0.5))
  expect is_fur(color_of(tab, vec2(27, 63), 0.6))

  mouse.tap(tab, pixel_of(vec2(22, 46)))
  expect becomes_true(10s, () => tally(tab, "Alarms") == "1/3")
  expect hint_of(tab) == "The fox is running for cover. Lead it again once it stops."
  tab.click("Leave")
  expect tallies(tab) == own_tallies and picture_of(tab) == own_picture
  expect tab.is_visible("Play") and tab.attribute("Bush", "aria-pressed") == "true"

  tab.click("Raid")
  expect tallies(tab) == fresh_counts and picture_of(tab) != first_picture
}

test "a raid starts running, with Fox and zoomed out, and gives back the tool, view and pause" {
  set_time_limit(1920s)
  tab = open_page()
  tab.click("Bush")
  for _ in 0..2 { tab.press("+") }
  undragged = picture_of(tab)
  mouse.drag(tab, (300, 300), (500, 200))
  own_picture = picture_of(tab)
  expect own_picture != undragged

  tab.click("Raid")
  expect tab.is_visible("Pause") and tab.attribute("Fox", "aria-pressed") == "true"
  expect tab.is_disabled("Zoom out")
  wait(2s)
  tab.press("+")
  tab.press("2")
  tab.click("Leave")
  expect tab.is_visible("Play") and tab.attribute("Bush", "aria-pressed") == "true"
  expect picture_of(tab) == own_picture
}

test "the page's first raid has the luck of the moment that it was opened" {
  set_time_limit(480s)
  seed: u32 = each(1000, 2000)
  tab = open_page(raid_seed: seed)
  tab.press("r")
  tab.press("p")
  draw_frame(tab)
  birds = Raid(seed).world.flock.birds
  expect birds[..40].count(bird => is_plumage(color_of(tab, bird.at, bird.height + 0.55))) >= 28
}

test "a pause or the help stops a raid's clock, though the help doesn't stop the viewer's field" {
  set_time_limit(480s)
  tab = open_page()
  tab.press("r")
  wait(2500ms)
  expect tally(tab, "Time left") == "4:58"
  tab.press("p")
  wait(10s)
  tab.press("p")
  tab.press("?")
  expect tab.has_text(css("dialog"), "Carry three feathers home to the den")
  wait(10s)
  expect tally(tab, "Time left") == "4:58"
  tab.press("escape")
  wait(1s)
  expect tally(tab, "Time left") == "4:57"

  tab.press("l")
  tab.press("p")
  tab.press("?")
  turns = tally(tab, "Turns")
  expect becomes_true(60s, () => tally(tab, "Turns") != turns)
}

// R is next to E, which uses the tool.
test "R doesn't throw away a raid that's under way" {
  set_time_limit(480s)
  tab = open_page()
  tab.press("r")
  wait(2500ms)
  tab.press("r")
  expect tally(tab, "Time left") == "4:58"
}

// ## The card

fn card_of(tab: BrowserTab) -> List<Text> { tab.texts(css(".raid-card :is(h2, p, button)")) }

test "a raid is won by keys alone, and then nothing changes until the viewer leaves its card" {
  set_time_limit(1920s)
  tab = open_page(raid_seed: 1100)
  own_tallies = tallies(tab)
  var raid = Raid(1100)
  tab.press("r")
  play_until_carrying(tab, edit raid)
  expect hint_of(tab) == "Carry the feather home to the den. An alarm would lose it."
  expect tally(tab, "Feathers home") == "0/3" and tab.count(css(".raid-card")) == 0
  play(tab, edit raid, now => heading_for(now.world, true))
  card = card_of(tab)
  expect card == ["Raid won!", "3 feathers home, 0 alarms, in 0:34", "Raid again", "My field"]
  expect tallies(tab) == ["3/3", "0/3", "4:26", "3"]

  last_picture = picture_of(tab)
  for key in ["1", "2", "3", "4"] {
    tab.press(key)
    mouse.tap(tab, pixel_of(vec2(30, 18)))
    tab.press("shift+up")
    tab.press("e")
    tab.key_down("up")
    wait(2500ms)
    tab.key_up("up")
  }

  expect picture_of(tab) == last_picture and card_of(tab) == card
  expect tallies(tab) == ["3/3", "0/3", "4:26", "3"] and tab.count(css(".notice")) == 0
  tab.press_in("Raid again", "tab")
  tab.press("enter")
  expect tallies(tab) == own_tallies and tab.count(css(".raid-card")) == 0
}

test "a raid is started, started again from its card, and left, by taps or by keys alone" {
  set_time_limit(480s)
  (width, height) = each((320, 568), (844, 390), (1280, 780))
  by_touch = each(true, false)
  tab = open_page(width: width, height: height, has_touch: by_touch)
  own_tallies = tallies(tab)
  if by_touch { tab.tap("Raid") } else { tab.press("r") }
  lose_raid(tab)
  expect tally(tab, "Alarms") == "3/3" and tab.is_focused("Raid again")
  if by_touch { tab.tap("Raid again") } else { tab.press("enter") }
  expect tallies(tab) == ["0/3", "0/3", "5:00", "3"] and tab.count(css(".raid-card")) == 0
  if by_touch { tab.tap("Leave") } else { tab.press("l") }
  expect tallies(tab) == own_tallies
}

test "a raid that reaches five minutes is lost on time" {
  set_time_limit(1920s)
  tab = open_page()
  tab.click("Raid")
  mouse.tap(tab, pixel_of(vec2(12, 62)))
  wait(299s)
  expect tally(tab, "Time left") == "0:01" and tab.count(css(".raid-card")) == 0
  wait(1s)
  expect card_of(tab)[..2] == ["Raid lost: out of time", "0 feathers home, 0 alarms, in 5:00"]
  expect tallies(tab) == ["0/3", "0/3", "0:00", "3"]
  tab.press("r")
  expect tallies(tab) == fresh_counts
}

// ## The way home

test "on a small phone, the way home is shown while the fox has a feather and the den is out of view" {
  set_time_limit(480s)
  (tab, signpost) = (open_page(width: 320, height: 568, raid_seed: 1100), css(".way-home"))
  var raid = Raid(1100)
  tab.press("r")
  tab.press("p")
  for _ in 0..40 { tab.press("shift+right") }
  wait(100ms)
  expect tab.count(signpost) == 0

  tab.press("p")
  play_until_carrying(tab, edit raid)
  tab.press("p")
  for _ in 0..40 { tab.press("shift+right") }
  wait(100ms)
  box = tab.bounding_box(signpost)
  expect tab.texts(signpost) == ["Den"] and 0 < box.x < 10 and 300 < box.y < 350
  expect (tab.attribute(css(".way-home svg"), "style") else "").contains("rotate: 3.14")

  for _ in 0..40 { tab.press("shift+left") }
  wait(100ms)
  expect tab.count(signpost) == 0
  for _ in 0..40 { tab.press("shift+right") }
  wait(100ms)
  expect tab.count(signpost) == 1
  tab.press("l")
  wait(100ms)
  expect tab.count(signpost) == 0
}
