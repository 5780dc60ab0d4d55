import test_tabs { css }
import ./page_helpers { badgers_in_reach, click_at, eldest_of, open_burrow, twin }

with test_tabs

test "the card names the eldest, until another badger is picked to follow" {
  set_time_limit(480s)
  (tab, same) = (open_burrow(), twin())
  (eldest, picked) = (eldest_of(same), badgers_in_reach(same)[0])
  expect tab.texts(css("aside h2")) == [report.name_of(eldest)]
  expect tab.has_text(css("aside p"), "so everyone gives way")
  tab.click("Pan and follow")
  click_at(tab, same, same.poses[picked].at)
  expect tab.texts(css("aside h2")) == [report.name_of(picked)]
  expect tab.texts(css("aside p")) == [report.describe(same.burrow.colony, picked)]
  tab.click("Let go")
  expect tab.texts(css("aside h2")) == [report.name_of(eldest)]
}
