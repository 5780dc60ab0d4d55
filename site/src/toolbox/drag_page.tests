// What begins and ends a drag, played on the page. The scripts in test/ have more.
import test_tabs { BrowserTab, css, wait }
import extra/gestures { Motion }
import ../page_helpers {
  asks_at_reload, expect_badgers_as_in, expect_page_says, hold_drag_through, open_without_looking,
  pixel_of, tunnel_spots_in_view, twin,
}
import ../rules/helpers { at }
import ../scene/land { center_of }

with test_tabs

// The finger goes too far for a tap, but not far enough to dig.
fn begin_drag(tab: BrowserTab) {
  same = twin()
  (x, y) = pixel_of(same, center_of(tunnel_spots_in_view(same)[0]))
  tab.finger_down(css("canvas"), x, y)
  tab.finger_move(css("canvas"), x + 20.0, y)
}

fn slide_mouse_off_tally(tab: BrowserTab) {
  tab.hover(css("h1"))
  tab.pointer_down()
  tab.point_at(css("canvas"), 900.0, 600.0)
  tab.pointer_up()
}

test "a drag that the browser has canceled isn't finished by a later release" {
  set_time_limit(240s)
  tab = open_without_looking()
  begin_drag(tab)
  tab.cancel_touch()
  slide_mouse_off_tally(tab)
  expect not asks_at_reload(tab)
}

type Interruption = nothing | second_finger | hand | trowel | new_burrow

test "a drag goes on digging only if nothing has interrupted it" {
  set_time_limit(480s)
  (interruption, tab) = (each(Interruption.all), open_without_looking())
  begin_drag(tab)
  match interruption {
    :nothing => {}
    :second_finger => {
      tab.finger_down(css("canvas"), 600.0, 300.0, finger: 2)
      tab.finger_up(finger: 2)
    }
    :hand => tab.press("m")
    :trowel => tab.press("t")
    :new_burrow => tab.press("n")
  }

  wait(100ms)
  tab.finger_move(css("canvas"), 800.0, 500.0)
  tab.finger_up()
  slide_mouse_off_tally(tab)
  expect asks_at_reload(tab) == (interruption == :nothing)
}

fn barrows_shown(tab: BrowserTab) -> Int {
  tab.texts(css("#heap b"))[0].cut(' ').0.to_int() else panic("the heap has no count")
}

test "the wheel zooms under a drag without digging, and the drag goes on as one stroke" {
  set_time_limit(240s)
  (tab, same) = (open_without_looking(), twin())
  hold_drag_through(tab, same, [at(12, 16), at(14, 16)])
  while tab.is_enabled("Zoom in") { tab.scroll_by(css("canvas"), 0.0, -100.0) }
  expect_page_says(tab, 2)
  (x, y) = pixel_of(same, center_of(at(14, 16)))
  tab.point_at(css("canvas"), x, y + 80.0)
  tab.pointer_up()
  expect barrows_shown(tab) > 2
  tab.click("Undo")
  expect_page_says(tab, 0)
}

test "a drag with Shift held, or one that begins in the sky, pans and digs nothing" {
  set_time_limit(480s)
  (tab, has_shift) = (open_without_looking(), each(true, false))
  var same = twin()
  (x, y) = if has_shift { pixel_of(same, center_of(at(12, 16))) } else { (640.0, 130.0) }
  if has_shift { tab.key_down("shift") }
  tab.point_at(css("canvas"), x, y)
  tab.pointer_down()
  tab.point_at(css("canvas"), x + 100.0, y + 150.0)
  tab.pointer_up()
  expect_page_says(tab, 0)
  same.camera.follow(Motion { x, y, dx: 100.0, dy: 150.0 })
  expect_badgers_as_in(tab, same)
}

test "a finger's drag goes on digging after the mouse is let go over the hill" {
  set_time_limit(240s)
  (tab, same) = (open_without_looking(has_touch_screen: true), twin())
  (x, y) = pixel_of(same, center_of(at(12, 16)))
  tab.finger_down(css("canvas"), x, y)
  tab.finger_move(css("canvas"), x, y + 90.0)
  slide_mouse_off_tally(tab)
  barrows = barrows_shown(tab)
  tab.finger_move(css("canvas"), x, y + 180.0)
  expect barrows_shown(tab) > barrows
}
