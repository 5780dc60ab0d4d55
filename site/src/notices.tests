import shading { vec2 }
import test_tabs { BrowserTab, css, wait }
import ./looking {
  click_at, color_of, drag_through, is_dark, look, open_without_looking, show_all, twin,
}
import ./opening { dig_elsewhere }
import ./rules/helpers { at }
import ./scene/heap
import ./scene/land { center_of }

with test_tabs

const heap_is_full = "The heap is full. Fill something in to dig more."

fn expect_page_says(tab: BrowserTab, barrows: Int, notices: [Text] = []) {
  expect tab.texts(css("#heap")) == ["Spoil heap: {barrows} of 200"]
  expect tab.texts(css(".notices p")) == notices
}

test "a drag that fills the heap digs no further, and the page says so and shows a mound" {
  set_time_limit(960s)
  tab = open_without_looking()
  var same = twin()
  expect_page_says(tab, 0)
  show_all(tab, edit same)
  look(tab)
  in_mound = vec2(heap.middle, land.ground_level(heap.middle) - 1.2)
  hills = color_of(tab, same, in_mound)
  expect hills.g > hills.r

  for spots in dig_elsewhere(edit same, until: 198) { drag_through(tab, same, spots) }
  expect_page_says(tab, 198)
  drag_through(tab, same, [at(12, 16), at(17, 16)])
  expect_page_says(tab, 200, [heap_is_full])

  click_at(tab, same, center_of(at(15, 16)))
  for key in ["k", "shift+k", "shift+l"] { tab.press(key) }
  expect_page_says(tab, 200, [heap_is_full])
  wait(1s)
  look(tab)
  expect is_dark(color_of(tab, same, center_of(at(14, 16))))
  expect not is_dark(color_of(tab, same, center_of(at(15, 16))))
  mound = color_of(tab, same, in_mound)
  expect mound.r > mound.g + 20
}

test "the tally gives the heap at every width" {
  set_time_limit(240s)
  tab = open_without_looking()
  for width in [320, 940, 941, 1280] {
    tab.resize(width, 568)
    expect_page_says(tab, 0)
  }
}
