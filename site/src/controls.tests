import test_tabs { wait }
import extra/gestures { Motion }
import ./page_helpers {
  asks_at_reload, click_at, color_of, expect_badgers_as_in, is_dark, look, open_burrow,
  open_without_looking, solid_row, tunnel_spots_in_view, twin,
}
import ./scene/land { center_of }

with test_tabs

test "no button, key or reload loses what was dug without asking" {
  set_time_limit(240s)
  (tab, same) = (open_without_looking(), twin())
  click_at(tab, same, center_of(solid_row(same)[0]))
  for control in Control.all {
    tab.click(control.label)
    tab.press("escape")
    tab.press(control.shortcut)
    tab.press("escape")
  }

  expect asks_at_reload(tab)
}

test "the keys move the view and run commands, whichever button has the focus" {
  set_time_limit(480s)
  tab = open_without_looking()
  for button in Control.all.map(control => control.label)
      + ["Follow", "Zoom in", "Zoom out", "Show all"] {
    tab.press_in(button, "0")
    expect tab.attribute("Zoom out", "aria-disabled") == "true"
    tab.press("+")
    expect tab.attribute("Zoom out", "aria-disabled") != "true"

    was_paused = tab.attribute("Pause", "aria-pressed")
    tab.press("p")
    expect tab.attribute("Pause", "aria-pressed") != was_paused
  }
}

test "the controls zoom, move the view, take one step and start over" {
  set_time_limit(480s)
  tab = open_burrow()
  var same = twin()
  expect tab.attribute("Pause", "aria-pressed") == "true"
  tab.press("down")
  tab.click("Zoom in")
  tab.click("One step")
  wait(2s)
  same.camera.follow(Motion { x: 0.0, y: 0.0, dy: -80.0 })
  same.camera.zoom_by(2.0)
  same.begin_beat()
  same.advance(2.0, is_paused: true)
  expect_badgers_as_in(tab, same)

  tab.click("New burrow")
  wait(100ms)
  look(tab)
  first = twin()
  expect tunnel_spots_in_view(first)[..40]
      .count(spot => is_dark(color_of(tab, first, center_of(spot))))
    < 20
}
