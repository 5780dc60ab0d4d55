import shading { vec2 }
import test_tabs { becomes_true, css, open_tab, wait }
import ./page_helpers {
  click_at, drag_through, expect_badgers_as_in, expect_page_says, expect_panels_fit, open_burrow,
  open_without_looking, pixel_of, show_all, tunnel_spots_in_view, twin,
}
import ./rules/grid
import ./rules/helpers { at }
import ./scene/land { center_of }
import ./toolbox/spade

with test_tabs

test "without a GPU, the page says what it needs" {
  expect open_tab("/").is_visible("This page needs WebGPU.")
}

test "the same burrow comes back after the GPU is lost" {
  set_time_limit(480s)
  (tab, same) = (open_burrow(), twin())
  tab.lose_gpu(1s)
  wait(5s)
  expect_badgers_as_in(tab, same)
}

test "the panels fit a small phone, whose buttons are larger for fingers" {
  set_time_limit(240s)
  expect_panels_fit(open_without_looking(has_touch_screen: true), 320, 568)
}

test "the panels fit a window of any width, with a mouse or a touch screen" {
  set_time_limit(480s)
  tab = open_without_looking(has_touch_screen: each(false, true))
  for step in reverse 32..=110 { expect_panels_fit(tab, step * 10, 568) }
}

test "when all the land is shown, no panel hides a chamber or any other spot" {
  set_time_limit(240s)
  tab = open_without_looking()
  var same = twin()
  show_all(tab, edit same)
  for box in tab.bounding_boxes(css(".panel, .zoom button")) {
    // A chamber's floor is this far below its spots.
    for (x, y) in grid.all_spots().map(spot => pixel_of(same, center_of(spot) + vec2(0, 0.7))) {
      expect not (box.x < x < box.x + box.width and box.y < y < box.y + box.height)
    }
  }
}

test "the first game in README.md goes as it says" {
  set_time_limit(240s)
  (tab, same) = (open_without_looking(), twin())
  colony = same.burrow.colony
  shiniest = tunnel_spots_in_view(same).max_by(spot => colony.wear.polish[spot])
  tunnel = center_of(shiniest else panic("there's no tunnel in view"))
  click_at(tab, same, tunnel)
  expect_page_says(tab, 1)

  tab.press("t")
  click_at(tab, same, center_of(spade.plan_tap(tunnel, colony)[1]))
  expect_page_says(tab, 0)
  tab.press("z")
  expect_page_says(tab, 1)

  tab.press("d")
  drag_through(tab, same, [at(7, 23), at(12, 22)])
  expect tab.texts(css("#heap")) != ["Spoil heap: 1 of 200"]
  tab.press("p")
  expect becomes_true(10s, () => tab.texts(css("#rate")) != ["212 loads a minute"])
}
