// The spade, played on the page.
import shading { vec2 }
import test_tabs { BrowserTab, css, wait }
import ../page_helpers {
  click_at, color_of, drag_through, expect_page_says, heap_is_full, is_dark, look, look_lower,
  open_burrow, open_without_looking, point_at, show_all, solid_row, twin,
}
import ../rules/helpers { at }
import ../scene/heap
import ../scene/land { center_of }
import ../world { World }
import ../world_helpers { dig_elsewhere }
import ./spade

with test_tabs

test "a drag digs a tunnel under the pointer, and throws up dust" {
  set_time_limit(480s)
  (tab, same) = (open_burrow(), twin())
  row = solid_row(same)
  drag_through(tab, same, [row[0], row[3]])
  look(tab)
  expect not is_dark(color_of(tab, same, center_of(row[1]) + vec2(0, 0.2)))
  wait(1s)
  look(tab)
  for spot in row { expect is_dark(color_of(tab, same, center_of(spot))) }
}

test "a click digs the room that was outlined, but not when the spade has been put down" {
  set_time_limit(480s)
  (tab, same) = (open_burrow(), twin())
  room = center_of(solid_row(same)[0])
  earth = color_of(tab, same, room)
  tab.click("Pan and follow")
  click_at(tab, same, room)
  tab.click("Dig")
  point_at(tab, same, room)
  wait(1s)
  look(tab)
  expect color_of(tab, same, room).r > earth.r + 50

  click_at(tab, same, room)
  wait(1s)
  look(tab)
  expect is_dark(color_of(tab, same, room))
}

test "a drag that fills the heap digs no further, and the page says so and shows a mound" {
  set_time_limit(960s)
  tab = open_without_looking()
  var same = twin()
  expect_page_says(tab, 0)
  show_all(tab, edit same)
  look(tab)
  in_mound = vec2(heap.middle, land.ground_level(heap.middle) - 1.2)
  hills = color_of(tab, same, in_mound)
  expect hills.g > hills.r

  for spots in dig_elsewhere(edit same, until: 198) { drag_through(tab, same, spots) }
  expect_page_says(tab, 198)
  drag_through(tab, same, [at(12, 16), at(17, 16)])
  expect_page_says(tab, 200, [heap_is_full])

  click_at(tab, same, center_of(at(15, 16)))
  for key in ["k", "shift+k", "shift+l"] { tab.press(key) }
  expect_page_says(tab, 200, [heap_is_full])
  wait(1s)
  look(tab)
  expect is_dark(color_of(tab, same, center_of(at(14, 16))))
  expect not is_dark(color_of(tab, same, center_of(at(15, 16))))
  mound = color_of(tab, same, in_mound)
  expect mound.r > mound.g + 20

  tab.press("t")
  click_at(tab, same, center_of(at(14, 16)))
  expect_page_says(tab, 199)
  tab.press("d")
  click_at(tab, same, center_of(at(15, 16)))
  expect_page_says(tab, 200, [heap_is_full])
}

// The room that a click on this pixel would dig is paler than any earth.
fn expect_outline(tab: BrowserTab, same: World, x: F64, y: F64) {
  room = spade.plan_tap(same.camera.point_under(x, y), same.burrow.colony).last()
    else panic("there's nothing to dig")
  expect color_of(tab, same, center_of(room)).r > 170
}

test "the outline stays under a resting pointer when the arrow keys pan" {
  set_time_limit(480s)
  tab = open_without_looking()
  var same = twin()
  tab.point_at(css("canvas"), 900.0, 500.0)
  look_lower(tab, edit same, 2)
  expect_outline(tab, same, 900.0, 500.0)
}

type ViewChange = zoom | follow | show_all

test "the outline shows what a click would dig, whatever else moves the view" {
  set_time_limit(480s)
  tab = open_without_looking()
  var same = twin()
  tab.point_at(css("canvas"), 900.0, 500.0)
  for change in ViewChange.all {
    match change {
      :zoom => {
        tab.press_in("Zoom in", "enter")
        same.camera.zoom_by(2.0)
      }
      :follow => {
        tab.press_in("Follow", "enter")
        same.follow(same.burrow.colony.eldest())
      }
      :show_all => {
        tab.press_in("Show all", "enter")
        same.camera.zoom_by(0.0)
      }
    }

    wait(4s)
    same.advance(4.0, is_paused: true)
    look(tab)
    expect_outline(tab, same, 900.0, 500.0)
  }
}
