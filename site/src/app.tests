import test_tabs { BrowserTab, TestColor, css, open_blank_tab, open_tab, wait }

with test_tabs

fn open_with_gpu() -> BrowserTab {
  tab = open_blank_tab()
  tab.add_gpu()
  tab.resize(800, 500)
  tab.visit("/")
  wait(50ms)
  tab
}

test "there's a red field under a blue sky" {
  set_time_limit(120s)
  tab = open_with_gpu()
  (sky, earth) = (tab.color_at(css("canvas"), 300, 4), tab.color_at(css("canvas"), 100, 490))
  expect sky.b > sky.r + 40 and earth.r > earth.g * 2
}

test "a browser with no GPU is told so" {
  expect open_tab("/").is_visible("This page needs WebGPU.")
}
