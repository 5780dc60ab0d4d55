import shading { Vec2, vec2 }
import test_tabs { BrowserTab, css, wait }
import ./page_helpers {
  asks_at_reload, click_at, color_of, drag_through, expect_page_says, expect_panels_fit,
  heap_is_full, hurry_to_night, is_dark, is_earth, look, open_without_looking, point_at, show_all,
  twin,
}
import ./world_helpers { between, dig_elsewhere }
import ./rules/grid { Spot }
import ./rules/helpers { at }
import ./scene/heap
import ./scene/land { center_of }
import ./world { World }

with test_tabs

test "a drag that fills the heap digs no further, and the page says so and shows a mound" {
  set_time_limit(960s)
  tab = open_without_looking()
  var same = twin()
  expect_page_says(tab, 0)
  show_all(tab, edit same)
  look(tab)
  in_mound = vec2(heap.middle, land.ground_level(heap.middle) - 1.2)
  hills = color_of(tab, same, in_mound)
  expect hills.g > hills.r

  for spots in dig_elsewhere(edit same, until: 198) { drag_through(tab, same, spots) }
  expect_page_says(tab, 198)
  drag_through(tab, same, [at(12, 16), at(17, 16)])
  expect_page_says(tab, 200, [heap_is_full])

  click_at(tab, same, center_of(at(15, 16)))
  for key in ["k", "shift+k", "shift+l"] { tab.press(key) }
  expect_page_says(tab, 200, [heap_is_full])
  wait(1s)
  look(tab)
  expect is_dark(color_of(tab, same, center_of(at(14, 16))))
  expect not is_dark(color_of(tab, same, center_of(at(15, 16))))
  mound = color_of(tab, same, in_mound)
  expect mound.r > mound.g + 20

  tab.press("t")
  click_at(tab, same, center_of(at(14, 16)))
  expect_page_says(tab, 199)
  tab.press("d")
  click_at(tab, same, center_of(at(15, 16)))
  expect_page_says(tab, 200, [heap_is_full])
}

test "the tally gives the heap at every width" {
  set_time_limit(240s)
  tab = open_without_looking()
  for width in [320, 940, 941, 1280] {
    tab.resize(width, 568)
    expect_page_says(tab, 0)
  }
}

fn open_with_trowel(edit same: World) -> BrowserTab {
  tab = open_without_looking()
  show_all(tab, edit same)
  tab.click("Fill in")
  tab
}

fn dig_through(tab: BrowserTab, same: World, spots: [Spot]) {
  tab.press("d")
  drag_through(tab, same, spots)
  tab.press("t")
}

test "the page says how many marks are waiting, and why the oldest is, until they close" {
  set_time_limit(480s)
  var same = twin()
  tab = open_with_trowel(edit same)
  click_at(tab, same, center_of(at(2, 11)))
  expect_page_says(tab, 0, ["1 waiting", "No earth on the heap."])
  dig_through(tab, same, [at(12, 16), at(13, 16)])
  expect_page_says(tab, 0)

  dig_through(tab, same, [at(13, 16), at(16, 16)])
  drag_through(tab, same, [at(12, 16), at(13, 16), at(14, 16)])
  expect_page_says(tab, 3, ["2 waiting", "That would cut off a tunnel."])
  tab.click("Clear marks")

  click_at(tab, same, between(at(0, 4), at(1, 4)))
  click_at(tab, same, center_of(at(34, 34)))
  expect_page_says(tab, 3, ["2 waiting", "Chambers and haystacks need two ways in."])
  dig_through(tab, same, [at(1, 4), at(0, 5)])
  expect_page_says(tab, 3, ["1 waiting", "A badger is in the way."])
  for _ in 0..3 {
    expect tab.is_visible("1 waiting")
    tab.click("One step")
    wait(1s)
  }

  expect_page_says(tab, 2)
  expect asks_at_reload(tab)
}

test "some taps mark nothing, a second tap unmarks, and marks can be cleared" {
  set_time_limit(480s)
  var same = twin()
  tab = open_with_trowel(edit same)
  (left, right) = land.ends_of(same.burrow.colony.sites[1].floor)
  for point in [
    between(at(0, 26), at(0, 27)),
    left.mix(right, 0.5),
    center_of(same.hill.buried[0]),
  ] {
    click_at(tab, same, point)
    expect_page_says(tab, 0)
  }

  for _ in 0..2 { click_at(tab, same, center_of(at(2, 11))) }
  expect_page_says(tab, 0)

  click_at(tab, same, center_of(at(2, 11)))
  click_at(tab, same, between(at(0, 4), at(1, 4)))
  expect_page_says(tab, 0, ["2 waiting", "No earth on the heap."])
  tab.click("Clear marks")
  expect_page_says(tab, 0)
  dig_through(tab, same, [at(12, 16), at(13, 16)])
  expect_page_says(tab, 1)
}

test "hovering lights a passage up, and its mark is as red by night as by day" {
  set_time_limit(960s)
  (tab, same) = (open_without_looking(), twin())
  (middle, beside) =
    (between(at(7, 23), at(7, 24)), center_of(at(7, 23)).mix(center_of(at(7, 24)), 0.2))
  tab.press("t")
  point_at(tab, same, middle)
  look(tab)
  expect color_of(tab, same, beside).b > 140

  click_at(tab, same, middle)
  look(tab)
  expect is_dark(color_of(tab, same, beside - vec2(0.1, 0)))
  by_day = color_of(tab, same, middle)
  expect by_day.r > 200 and by_day.g < 60 and by_day.b < 60

  hurry_to_night(tab)
  look(tab)
  expect color_of(tab, same, middle) == by_day
}

test "the panels fit a window of any width, even with both notices showing" {
  set_time_limit(480s)
  tab = open_without_looking(has_touch_screen: each(false, true))
  var same = twin()
  show_all(tab, edit same)
  for spots in dig_elsewhere(edit same, until: 200) { drag_through(tab, same, spots) }
  tab.press("t")
  click_at(tab, same, between(at(0, 4), at(1, 4)))
  expect_page_says(tab, 200, [
    heap_is_full,
    "1 waiting",
    "Chambers and haystacks need two ways in.",
  ])
  for width in [1280, 1047, 1046, 1001, 1000, 941, 940, 600, 456, 455, 410, 409, 360, 320] {
    expect_panels_fit(tab, width, 568)
  }
}

fn expect_tally(tab: BrowserTab, is_whole: Bool) {
  expect tab.texts(css("#rate, #reversing")) == ["212 loads a minute", "34 backing up"]
  expect tab.texts(css("hgroup p, #straws"))
    == if is_whole {
      [
        "Where the walls shine, drag a loop or tap a side room.",
        "442 stacked + 580 carried + 1,378 in beds = 2,400 straws",
      ]
    } else {
      List<Text>()
    }
}

test "under 600 wide, the tally has no hint or sum of straw while either notice shows" {
  set_time_limit(480s)
  tab = open_without_looking(has_touch_screen: true)
  var same = twin()
  show_all(tab, edit same)
  for spots in dig_elsewhere(edit same, until: 200) { drag_through(tab, same, spots) }
  tab.press("t")
  click_at(tab, same, between(at(0, 4), at(1, 4)))
  for width in [600, 599, 320] {
    expect_panels_fit(tab, width, 568)
    expect_tally(tab, is_whole: width == 600)
  }

  waiting: List<Text> = ["1 waiting", "Chambers and haystacks need two ways in."]
  expect_page_says(tab, 200, [heap_is_full] + waiting)
  buttons = tab.bounding_boxes(css(".toolbar button"))
  expect buttons.size == 9 and buttons.all(box => box.y + box.height <= 568.0)

  tab.click("Undo")
  expect_page_says(tab, 200, [heap_is_full])
  expect_tally(tab, is_whole: false)
  tab.click("Undo")
  expect_page_says(tab, 199)
  expect_tally(tab, is_whole: true)

  tab.resize(1280, 800)
  wait(200ms)
  click_at(tab, same, between(at(0, 4), at(1, 4)))
  tab.resize(320, 568)
  expect_page_says(tab, 199, waiting)
  expect_tally(tab, is_whole: false)
}

test "the picture shows earth across a closed tunnel, and across a chamber's closed door" {
  set_time_limit(960s)
  (tab, same) = (open_without_looking(), twin())
  (tunnel, door) = (between(at(7, 23), at(7, 24)), between(at(13, 28), at(14, 29)))
  dig_through(tab, same, [at(12, 16), at(14, 16)])
  tab.press("m")
  look(tab)
  expect is_dark(color_of(tab, same, tunnel)) and not is_earth(color_of(tab, same, door))

  tab.press("t")
  for point in [tunnel, door] { click_at(tab, same, point) }
  expect_page_says(tab, 0)
  wait(1s)
  look(tab)
  for point in [tunnel, door] { expect is_earth(color_of(tab, same, point)) }
  for spot in [at(7, 23), at(7, 24)] { expect is_dark(color_of(tab, same, center_of(spot))) }
}
