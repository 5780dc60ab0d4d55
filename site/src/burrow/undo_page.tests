// Undo, played on the page.
import test_tabs { BrowserTab, css, wait }
import ../page_helpers {
  click_at, color_of, drag_through, expect_page_says, heap_is_full, hold_drag_through, is_dark,
  is_earth, look, open_without_looking, pixel_of, point_at, show_all, twin,
}
import ../rules/helpers { at }
import ../scene/land { center_of }
import ../world_helpers { between, dig_elsewhere }

with test_tabs

test "the button, Z, Ctrl+Z and ⌘Z each take back a drag, and then the button is disabled" {
  set_time_limit(240s)
  (tab, same) = (open_without_looking(), twin())
  expect tab.is_disabled("Undo")
  screen = tab.screen()
  tab.press("z")
  expect tab.screen() == screen

  for key in ["", "z", "ctrl+z", "meta+z"] {
    drag_through(tab, same, [at(12, 16), at(15, 16)])
    expect_page_says(tab, 3)
    expect tab.is_enabled("Undo")
    if key.is_empty() { tab.click("Undo") } else { tab.press(key) }
    expect_page_says(tab, 0)
    expect tab.is_disabled("Undo")
    expect not key.is_empty() or tab.is_focused("Undo")
  }
}

test "undo works with the hand, which stays the tool, and leaves the old tunnel whole" {
  set_time_limit(480s)
  (tab, same) = (open_without_looking(), twin())
  drag_through(tab, same, [at(7, 22), at(7, 23), at(7, 24), at(8, 24)])
  expect_page_says(tab, 1)
  tab.click("Pan and follow")
  tab.click("Undo")
  expect_page_says(tab, 0)
  expect tab.attribute("Pan and follow", "aria-pressed") == "true"
  wait(1s)
  look(tab)
  expect not is_dark(color_of(tab, same, center_of(at(8, 24))))
  expect is_dark(color_of(tab, same, between(at(7, 23), at(7, 24))))
}

test "a tunnel that's reopened has no wall across it" {
  set_time_limit(480s)
  (tab, same, tunnel) = (open_without_looking(), twin(), between(at(7, 23), at(7, 24)))
  drag_through(tab, same, [at(12, 16), at(14, 16)])
  tab.press("t")
  click_at(tab, same, tunnel)
  expect_page_says(tab, 1)
  wait(1s)
  look(tab)
  expect is_earth(color_of(tab, same, tunnel))

  tab.click("Undo")
  expect_page_says(tab, 2)
  wait(1s)
  look(tab)
  expect is_dark(color_of(tab, same, tunnel))
  tab.click("Undo")
  expect_page_says(tab, 0)
}

test "the notice follows the marks as they come back" {
  set_time_limit(240s)
  (tab, door) = (open_without_looking(), center_of(at(2, 11)))
  var same = twin()
  show_all(tab, edit same)
  tab.press("t")
  for point in [door, between(at(0, 4), at(1, 4))] { click_at(tab, same, point) }
  tab.click("Clear marks")
  tab.click("Undo")
  expect_page_says(tab, 0, ["2 waiting", "No earth on the heap."])
  click_at(tab, same, door)
  expect_page_says(tab, 0, ["1 waiting", "Chambers and haystacks need two ways in."])
  tab.click("Undo")
  expect_page_says(tab, 0, ["2 waiting", "No earth on the heap."])
  for _ in 0..2 { tab.click("Undo") }
  expect_page_says(tab, 0)
  expect tab.is_disabled("Undo")
}

test "the button goes back twenty strokes, and none in a new burrow" {
  set_time_limit(240s)
  tab = open_without_looking()
  var same = twin()
  show_all(tab, edit same)
  taps = dig_elsewhere(edit same, until: 21)
  for spots in taps { drag_through(tab, same, spots) }
  tab.press("t")
  click_at(tab, same, between(at(0, 26), at(0, 27)))
  for barrows in reverse 1..=20 {
    tab.click("Undo")
    expect_page_says(tab, barrows)
  }

  expect tab.is_disabled("Undo")
  tab.press("d")
  drag_through(tab, same, taps[1])
  expect tab.is_enabled("Undo")
  tab.click("New burrow")
  tab.click("Start over")
  expect tab.is_disabled("Undo")
}

test "undoing the drag that filled the heap takes the notice away" {
  set_time_limit(240s)
  tab = open_without_looking()
  var same = twin()
  show_all(tab, edit same)
  for spots in dig_elsewhere(edit same, until: 198) { drag_through(tab, same, spots) }
  drag_through(tab, same, [at(12, 16), at(17, 16)])
  click_at(tab, same, center_of(at(15, 16)))
  expect_page_says(tab, 200, [heap_is_full])
  tab.click("Undo")
  expect_page_says(tab, 198)
}

test "undo in the middle of a drag takes it back, and the rest of it neither digs nor pans" {
  set_time_limit(240s)
  (tab, same) = (open_without_looking(), twin())
  click_at(tab, same, center_of(at(8, 23)))
  hold_drag_through(tab, same, [at(12, 16), at(15, 16)])
  expect_page_says(tab, 4)
  tab.press("z")
  expect_page_says(tab, 1)
  point_at(tab, same, center_of(at(9, 12)))
  tab.pointer_up()
  expect_page_says(tab, 1)

  // The room is still where it was on the screen.
  tab.press("t")
  click_at(tab, same, center_of(at(8, 23)))
  expect_page_says(tab, 0)
}

test "a second finger or a mouse can press the button during a finger's drag, which counts once" {
  set_time_limit(240s)
  (tab, same) = (open_without_looking(has_touch_screen: true), twin())
  for room in [at(8, 23), at(9, 23)] { click_at(tab, same, center_of(room)) }
  (x, y) = pixel_of(same, center_of(at(12, 16)))
  for (is_finger, barrows) in [(true, 2), (false, 2), (true, 1)] {
    if barrows == 1 { tab.tap("Undo") }
    tab.finger_down(css("canvas"), x, y)
    tab.finger_move(css("canvas"), x, y + 90.0)
    expect_page_says(tab, barrows + 3)
    if is_finger {
      tab.finger_down("Undo", 10.0, 10.0, finger: 2)
      tab.finger_up(finger: 2)
    } else {
      tab.click("Undo")
    }

    tab.finger_up()
    expect_page_says(tab, barrows)
  }

  tab.press_in("Undo", "enter")
  expect_page_says(tab, 0)
}

test "in a playing world, undo waits for a badger that has moved in, and then finishes" {
  set_time_limit(240s)
  (tab, same) = (open_without_looking(), twin())
  drag_through(tab, same, [at(12, 16), at(13, 16)])
  tab.press("p")
  wait(1s)
  tab.press("z")
  expect_page_says(tab, 1, ["1 waiting", "A badger is in the way."])
  wait(10s)
  expect_page_says(tab, 0)
}

fn take_steps(tab: BrowserTab, count: Size) {
  for _ in 0..count {
    tab.press("s")
    wait(600ms)
  }
}

test "a room that's undone and drawn again loses its cross, and stays" {
  set_time_limit(240s)
  (tab, same) = (open_without_looking(), twin())
  drag_through(tab, same, [at(12, 16), at(13, 16)])
  take_steps(tab, 1)
  for _ in 0..2 {
    tab.click("Undo")
    expect_page_says(tab, 1, ["1 waiting", "A badger is in the way."])
    expect tab.is_disabled("Undo")
    drag_through(tab, same, [at(12, 16), at(13, 16)])
    expect_page_says(tab, 1)
  }

  take_steps(tab, 20)
  expect_page_says(tab, 1)
  expect tab.is_enabled("Undo")
}

test "undo in a drag that has changed nothing takes back the stroke before" {
  set_time_limit(240s)
  (tab, same) = (open_without_looking(), twin())
  drag_through(tab, same, [at(12, 16), at(15, 16)])
  hold_drag_through(tab, same, [at(7, 22), at(7, 24)])
  expect_page_says(tab, 3)
  tab.press("z")
  expect_page_says(tab, 0)
}

test "an undo that a new tunnel hangs from finishes once the trowel has marked that" {
  set_time_limit(480s)
  (tab, same) = (open_without_looking(), twin())
  drag_through(tab, same, [at(12, 16), at(13, 16)])
  take_steps(tab, 1)
  tab.click("Undo")
  drag_through(tab, same, [at(13, 16), at(14, 16)])
  take_steps(tab, 40)
  expect_page_says(tab, 2, ["1 waiting", "That would cut off a tunnel."])
  tab.press("t")
  click_at(tab, same, between(at(13, 16), at(14, 16)))
  take_steps(tab, 40)
  expect_page_says(tab, 0)
}

test "a drag that's drawn again from out in the earth doesn't keep what led to its start" {
  set_time_limit(480s)
  (tab, same) = (open_without_looking(), twin())
  drag_through(tab, same, [at(13, 16), at(15, 16)])
  expect_page_says(tab, 3)
  take_steps(tab, 1)
  tab.click("Undo")
  expect_page_says(tab, 1, ["1 waiting", "A badger is in the way."])
  drag_through(tab, same, [at(13, 16), at(15, 16)])
  take_steps(tab, 40)
  expect_page_says(tab, 3, ["1 waiting", "That would cut off a tunnel."])
  drag_through(tab, same, [at(12, 16), at(13, 16)])
  expect_page_says(tab, 3)
}
