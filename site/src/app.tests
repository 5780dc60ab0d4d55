import shading { vec2 }
import test_tabs { css, open_tab, wait }
import ./page_helpers {
  expect_badgers_as_in, expect_panels_fit, open_burrow, open_without_looking, pixel_of, show_all,
  twin,
}
import ./rules/grid
import ./scene/land { center_of }

with test_tabs

test "without a GPU, the page says what it needs" {
  expect open_tab("/").is_visible("This page needs WebGPU.")
}

test "the same burrow comes back after the GPU is lost" {
  set_time_limit(480s)
  (tab, same) = (open_burrow(), twin())
  tab.lose_gpu(1s)
  wait(5s)
  expect_badgers_as_in(tab, same)
}

test "the panels fit a small phone, whose buttons are larger for fingers" {
  set_time_limit(240s)
  expect_panels_fit(open_without_looking(has_touch_screen: true), 320, 568)
}

test "the panels fit a window of any width, with a mouse or a touch screen" {
  set_time_limit(480s)
  tab = open_without_looking(has_touch_screen: each(false, true))
  for step in reverse 32..=110 { expect_panels_fit(tab, step * 10, 568) }
}

test "when all the land is shown, no panel hides a chamber or any other spot" {
  set_time_limit(240s)
  tab = open_without_looking()
  var same = twin()
  show_all(tab, edit same)
  for box in tab.bounding_boxes(css(".panel, .zoom button")) {
    // A chamber's floor is this far below its spots.
    for (x, y) in grid.all_spots().map(spot => pixel_of(same, center_of(spot) + vec2(0, 0.7))) {
      expect not (box.x < x < box.x + box.width and box.y < y < box.y + box.height)
    }
  }
}
