// The page on a browser that has no GPU, or loses it.
import shading { vec2 }
import test_tabs { open_tab, wait }
import ./testing/hands { mouse }
import ./testing/looking { color_of, draw_frame, is_leaf, pixel_of }
import ./testing/tabs { open_page }

with test_tabs

test "a browser with no GPU is told so" {
  expect open_tab("/").is_visible("This page needs WebGPU.")
}

test "the world outlasts the loss of the GPU" {
  set_time_limit(480s)
  tab = open_page()
  tab.click("Bush")
  mouse.tap(tab, pixel_of(vec2(6, 50)))
  tab.lose_gpu(missing_for: 3s)
  wait(8s)
  draw_frame(tab)
  expect is_leaf(color_of(tab, vec2(6, 50), 0.5))
}
