import test_tabs { css, open_tab }
import ./page_helpers {
  asks_at_reload, click_at, drag_through, expect_page_says, open_without_looking, solid_row, twin,
}
import ./rules/helpers { at }
import ./scene/land { center_of }
import ./world_helpers { between }

with test_tabs

test "a burrow that can't be seen can't be dug" {
  tab = open_tab("/")
  tab.point_at(css("body"), 400.0, 400.0)
  tab.pointer_down()
  tab.pointer_up()
  for key in ["k", "shift+k", "shift+l"] { tab.press(key) }
  expect not asks_at_reload(tab)
}

test "a slip from M to N doesn't throw away what was dug" {
  set_time_limit(240s)
  (tab, same) = (open_without_looking(), twin())
  tally = tab.texts(css("#straws"))
  click_at(tab, same, center_of(solid_row(same)[0]))
  tab.press("n")
  tab.press("escape")
  expect tab.texts(css("#straws")) == tally
}

test "once the viewer has agreed to a new burrow, there's nothing more to ask about" {
  set_time_limit(240s)
  (tab, same) = (open_without_looking(), twin())
  tally = tab.texts(css("#straws"))
  click_at(tab, same, center_of(solid_row(same)[0]))
  tab.click("New burrow")
  tab.click("Start over")
  expect tab.texts(css("#straws")) != tally
  expect not asks_at_reload(tab)
}

test "the page asks before a new burrow even if all the digging has been undone" {
  set_time_limit(240s)
  (tab, same) = (open_without_looking(), twin())
  drag_through(tab, same, [at(12, 16), at(15, 16)])
  tab.press("z")
  expect_page_says(tab, 0)
  tab.press("n")
  expect tab.is_visible("Start a new burrow?")
}

test "marks alone are lost to a new burrow without a question" {
  set_time_limit(240s)
  (tab, same) = (open_without_looking(), twin())
  tab.press("t")
  click_at(tab, same, between(at(7, 23), at(7, 24)))
  expect_page_says(tab, 0, ["1 waiting", "No earth on the heap."])
  tab.press("n")
  expect not tab.is_visible("Start a new burrow?")
  expect_page_says(tab, 0)
}
