import test_tabs { css }
import ./looking { click_at, open_without_looking, solid_row, twin }
import ./scene/land { center_of }

with test_tabs

test "a slip from M to N doesn't throw away what was dug" {
  set_time_limit(240s)
  (tab, same) = (open_without_looking(), twin())
  tally = tab.texts(css("#straws"))
  click_at(tab, same, center_of(solid_row(same)[0]))
  tab.press("n")
  tab.press("escape")
  expect tab.texts(css("#straws")) == tally
}
