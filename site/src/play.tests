import test_tabs { BrowserTab, css }
import ./looking { asks_at_reload, open_without_looking, pixel_of, tunnel_spots_in_view, twin }

with test_tabs

// The finger goes too far for a tap, but not far enough to dig.
fn begin_drag(tab: BrowserTab) {
  same = twin()
  (x, y) = pixel_of(same, land.center_of(tunnel_spots_in_view(same)[0]))
  tab.finger_down(css("canvas"), x, y)
  tab.finger_move(css("canvas"), x + 20.0, y)
}

fn slide_mouse_off_tally(tab: BrowserTab) {
  tab.hover(css("h1"))
  tab.pointer_down()
  tab.point_at(css("canvas"), 900.0, 600.0)
  tab.pointer_up()
}

test "a drag that the browser has canceled isn't finished by a later release" {
  set_time_limit(240s)
  tab = open_without_looking()
  begin_drag(tab)
  tab.cancel_touch()
  slide_mouse_off_tally(tab)
  expect not asks_at_reload(tab)
}
