import shading { vec2 }
import test_tabs { css, open_tab }
import ./town { Town }
import ./viewer { brightness, color_of, draw_frame, open_town }

with test_tabs

test "a browser with no GPU is told what's missing" {
  expect open_tab("/").has_text(css("main"), "needs WebGPU")
}

test "the river is darker than the snow on its bank" {
  set_time_limit(2m)
  tab = open_town()
  draw_frame(tab)
  water = vec2(Town(viewer.seed).layout.river.x_at(-470), -470)
  expect brightness(color_of(tab, water)) < brightness(color_of(tab, water + vec2(36, 0))) - 20
}
