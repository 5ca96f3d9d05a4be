// The notice that says why a tap was refused.
import shading { vec2 }
import test_tabs { BrowserTab, css, wait }
import ./framing { Framing, framing_of }
import ./looking { open_with_seed, tallies }
import ./pressing { is_fox_at }

with test_tabs

const notice = ".toast"

fn shows_only(tab: BrowserTab, reason: Str) -> Bool {
  tab.count(css(notice)) == 1 and tab.has_text(css(notice), reason)
}

// The field's box takes in the ring of a fox that's anywhere on it.
fn is_notice_in_the_way(tab: BrowserTab, framing: Framing) -> Bool {
  box = tab.bounding_box(css(notice))
  box.overlaps(framing.box_around(vec2(0.5, 0.5), vec2(127.5, 79.5)))
    or tab.bounding_boxes(css(".tools, .zoom button, .tallies")).any(other => other.overlaps(box))
}

test "refusals in a raid show one at a time, clear of the field, and the next tap gets through" {
  set_time_limit(480s)
  (width, height) = each((844, 390), (320, 568))
  tab = open_with_seed(1000, width: width, height: height, has_touch: true)
  framing = framing_of(tab)
  tab.click("Raid")
  tab.click("Tree")
  for _ in 0..3 {
    framing.tap(tab, vec2(60, -4))
    wait(300ms)
  }

  expect shows_only(tab, "That's outside the field.")
  framing.tap(tab, vec2(43, 45))
  expect shows_only(tab, "No tree can be felled in a raid.")
  expect framing_of(tab) == framing and not is_notice_in_the_way(tab, framing)

  tab.click("Fox")
  framing.tap(tab, vec2(30, 69))
  wait(2900ms)
  expect shows_only(tab, "No tree can be felled in a raid.")
  wait(100ms)
  expect tab.count(css(notice)) == 0 and tallies(tab)[3] == "3"
  expect is_fox_at(tab, vec2(30, 69))
}
