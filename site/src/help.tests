import test_tabs { css, wait }
import ./page_helpers { expect_panels_fit, open_burrow, open_without_looking }

with test_tabs

test "the help explains the ribbons and the tools, and the panels fit a phone" {
  set_time_limit(480s)
  tab = open_burrow()
  tab.press("?")
  ribbons = "A turquoise ribbon joins a chain of pushes if anyone in it is backing up or asleep. "
    + "Its bright end is the leader, who is pushing the rest."
  expect tab.is_visible(ribbons)
  expect tab.has_text(css("dialog"), "puts a barrow on the spoil heap, which holds 200.")
  expect tab.has_text(css("dialog"), "With the trowel, tap a passage to mark or unmark it")
  expect tab.has_text(css("dialog"), "each further press goes one further back, up to 20.")
  tab.click("Back to the burrow")
  expect not tab.is_visible(ribbons)

  expect_panels_fit(tab, 390, 800)
}

test "the help opens at its top in a short window" {
  set_time_limit(240s)
  tab = open_without_looking()
  tab.resize(1280, 500)
  tab.press("?")
  wait(1s)
  expect tab.bounding_box(css("dialog h2")).y > 0.0
}

test "the help only tells of the keys in a wide window" {
  set_time_limit(240s)
  tab = open_without_looking()
  tab.press("?")
  for (width, is_wide) in [(700, false), (800, true)] {
    tab.resize(width, 800)
    expect tab.texts(css("dialog p")).any(words => words.starts_with("By keyboard")) == is_wide
    expect tab.has_text(css("dialog"), "One step") == is_wide
  }
}
