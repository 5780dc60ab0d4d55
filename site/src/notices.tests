import test_tabs { BrowserTab, css, wait }
import ./page_helpers {
  click_at, drag_through, expect_page_says, expect_panels_fit, heap_is_full, open_without_looking,
  show_all, twin,
}
import ./rules/helpers { at }
import ./world_helpers { between, dig_elsewhere }

with test_tabs

test "the panels fit a window of any width, even with both notices showing" {
  set_time_limit(480s)
  tab = open_without_looking(has_touch_screen: each(false, true))
  var same = twin()
  show_all(tab, edit same)
  for spots in dig_elsewhere(edit same, until: 200) { drag_through(tab, same, spots) }
  tab.press("t")
  click_at(tab, same, between(at(0, 4), at(1, 4)))
  expect_page_says(tab, 200, [
    heap_is_full,
    "1 waiting",
    "Chambers and haystacks need two ways in.",
  ])
  for width in [1280, 1047, 1046, 1001, 1000, 941, 940, 600, 456, 455, 410, 409, 360, 320] {
    expect_panels_fit(tab, width, 568)
  }
}

fn expect_tally(tab: BrowserTab, is_whole: Bool) {
  expect tab.texts(css("#rate, #reversing")) == ["212 loads a minute", "34 backing up"]
  expect tab.texts(css("hgroup p, #straws"))
    == if is_whole {
      [
        "Where the walls shine, drag a loop or tap a side room.",
        "442 stacked + 580 carried + 1,378 in beds = 2,400 straws",
      ]
    } else {
      List<Text>()
    }
}

test "under 600 wide, the tally has no hint or sum of straw while either notice shows" {
  set_time_limit(480s)
  tab = open_without_looking(has_touch_screen: true)
  var same = twin()
  show_all(tab, edit same)
  for spots in dig_elsewhere(edit same, until: 200) { drag_through(tab, same, spots) }
  tab.press("t")
  click_at(tab, same, between(at(0, 4), at(1, 4)))
  for width in [600, 599, 320] {
    expect_panels_fit(tab, width, 568)
    expect_tally(tab, is_whole: width == 600)
  }

  waiting: List<Text> = ["1 waiting", "Chambers and haystacks need two ways in."]
  expect_page_says(tab, 200, [heap_is_full] + waiting)
  buttons = tab.bounding_boxes(css(".toolbar button"))
  expect buttons.size == 9 and buttons.all(box => box.y + box.height <= 568.0)

  tab.click("Undo")
  expect_page_says(tab, 200, [heap_is_full])
  expect_tally(tab, is_whole: false)
  tab.click("Undo")
  expect_page_says(tab, 199)
  expect_tally(tab, is_whole: true)

  tab.resize(1280, 800)
  wait(200ms)
  click_at(tab, same, between(at(0, 4), at(1, 4)))
  tab.resize(320, 568)
  expect_page_says(tab, 199, waiting)
  expect_tally(tab, is_whole: false)
}
