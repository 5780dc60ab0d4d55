// The trowel, played on the page.
import shading { vec2 }
import test_tabs { BrowserTab, wait }
import ../page_helpers {
  asks_at_reload, click_at, color_of, dig_and_take_trowel, drag_through, expect_page_says,
  hurry_to_night, is_dark, look, open_without_looking, point_at, show_all, twin,
}
import ../rules/helpers { at }
import ../scene/land { center_of }
import ../world { World }
import ../world_helpers { between }

with test_tabs

fn open_with_trowel(edit same: World) -> BrowserTab {
  tab = open_without_looking()
  show_all(tab, edit same)
  tab.click("Fill in")
  tab
}

test "the page says how many marks are waiting, and why the oldest is, until they close" {
  set_time_limit(480s)
  var same = twin()
  tab = open_with_trowel(edit same)
  click_at(tab, same, center_of(at(2, 11)))
  expect_page_says(tab, 0, ["1 waiting", "No earth on the heap."])
  dig_and_take_trowel(tab, same, [at(12, 16), at(13, 16)])
  expect_page_says(tab, 0)

  dig_and_take_trowel(tab, same, [at(13, 16), at(16, 16)])
  drag_through(tab, same, [at(12, 16), at(13, 16), at(14, 16)])
  expect_page_says(tab, 3, ["2 waiting", "That would cut off a tunnel."])
  tab.click("Clear marks")

  click_at(tab, same, between(at(0, 4), at(1, 4)))
  click_at(tab, same, center_of(at(34, 34)))
  expect_page_says(tab, 3, ["2 waiting", "Chambers and haystacks need two ways in."])
  dig_and_take_trowel(tab, same, [at(1, 4), at(0, 5)])
  expect_page_says(tab, 3, ["1 waiting", "A badger is in the way."])
  for _ in 0..3 {
    expect tab.is_visible("1 waiting")
    tab.click("One step")
    wait(1s)
  }

  expect_page_says(tab, 2)
  expect asks_at_reload(tab)
}

test "some taps mark nothing, a second tap unmarks, and marks can be cleared" {
  set_time_limit(480s)
  var same = twin()
  tab = open_with_trowel(edit same)
  (left, right) = land.ends_of(same.burrow.colony.sites[1].floor)
  for point in [
    between(at(0, 26), at(0, 27)),
    left.mix(right, 0.5),
    center_of(same.hill.buried[0]),
  ] {
    click_at(tab, same, point)
    expect_page_says(tab, 0)
  }

  for _ in 0..2 { click_at(tab, same, center_of(at(2, 11))) }
  expect_page_says(tab, 0)

  click_at(tab, same, center_of(at(2, 11)))
  click_at(tab, same, between(at(0, 4), at(1, 4)))
  expect_page_says(tab, 0, ["2 waiting", "No earth on the heap."])
  tab.click("Clear marks")
  expect_page_says(tab, 0)
  dig_and_take_trowel(tab, same, [at(12, 16), at(13, 16)])
  expect_page_says(tab, 1)
}

test "hovering lights a passage up, and its mark is as red by night as by day" {
  set_time_limit(960s)
  (tab, same) = (open_without_looking(), twin())
  (middle, beside) =
    (between(at(7, 23), at(7, 24)), center_of(at(7, 23)).mix(center_of(at(7, 24)), 0.2))
  tab.press("t")
  point_at(tab, same, middle)
  look(tab)
  expect color_of(tab, same, beside).b > 140

  click_at(tab, same, middle)
  look(tab)
  expect is_dark(color_of(tab, same, beside - vec2(0.1, 0)))
  by_day = color_of(tab, same, middle)
  expect by_day.r > 200 and by_day.g < 60 and by_day.b < 60

  hurry_to_night(tab)
  look(tab)
  expect color_of(tab, same, middle) == by_day
}
