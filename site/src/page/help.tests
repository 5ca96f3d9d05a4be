// The sheet that says how it works.
import test_tabs { css }
import ../testing/tabs { open_page }

with test_tabs

test "the help opens and closes" {
  set_time_limit(480s)
  tab = open_page()
  tab.click("How it works")
  expect tab.has_text(css("dialog"), "Nobody keeps a roster.")
    and tab.has_text(css("dialog"), "A new tree calls a lookout.")
    and tab.has_text(css("dialog"), "Pause or play")
  tab.click("Back to the field")
  expect tab.count(css("dialog")) == 0
}

test "the help opens at its top, even in a window that's too short for it" {
  set_time_limit(480s)
  tab = open_page()
  for (width, height) in [(360, 740), (740, 360), (1024, 624)] {
    tab.resize(width, height)
    tab.click("How it works")
    expect tab.bounding_box(css("dialog h2")).y > tab.bounding_box(css("dialog")).y
    tab.press("escape")
  }
}
