import test_tabs { css }
import ./looking { asks_at_reload, click_at, open_without_looking, solid_row, twin }
import ./scene/land { center_of }

with test_tabs

test "a slip from M to N doesn't throw away what was dug" {
  set_time_limit(240s)
  (tab, same) = (open_without_looking(), twin())
  tally = tab.texts(css("#straws"))
  click_at(tab, same, center_of(solid_row(same)[0]))
  tab.press("n")
  tab.press("escape")
  expect tab.texts(css("#straws")) == tally
}

test "no button, key or reload loses what was dug without asking" {
  set_time_limit(240s)
  (tab, same) = (open_without_looking(), twin())
  click_at(tab, same, center_of(solid_row(same)[0]))
  for control in Control.all {
    tab.click(control.label)
    tab.press("escape")
    tab.press(control.shortcut)
    tab.press("escape")
  }

  expect asks_at_reload(tab)
}

test "once the viewer has agreed to a new burrow, there's nothing more to ask about" {
  set_time_limit(240s)
  (tab, same) = (open_without_looking(), twin())
  tally = tab.texts(css("#straws"))
  click_at(tab, same, center_of(solid_row(same)[0]))
  tab.click("New burrow")
  tab.click("Start over")
  expect tab.texts(css("#straws")) != tally
  expect not asks_at_reload(tab)
}

test "an arrow key pans away from a badger, straight after a click on Follow" {
  set_time_limit(240s)
  tab = open_without_looking()
  tab.click("Follow")
  tab.press("down")
  expect tab.texts(css("aside button")) == ["Follow"]
}

test "the keys move the view and run commands, whichever button has the focus" {
  set_time_limit(480s)
  tab = open_without_looking()
  for button in Control.all.map(control => control.label)
      + ["Follow", "Zoom in", "Zoom out", "Show all"] {
    tab.press_in(button, "0")
    expect tab.attribute("Zoom out", "aria-disabled") == "true"
    tab.press("+")
    expect tab.attribute("Zoom out", "aria-disabled") != "true"

    was_paused = tab.attribute("Pause", "aria-pressed")
    tab.press("p")
    expect tab.attribute("Pause", "aria-pressed") != was_paused
  }
}

test "someone with only a keyboard can dig" {
  set_time_limit(240s)
  tab = open_without_looking()
  for key in ["k", "shift+k", "shift+l"] { tab.press(key) }
  expect asks_at_reload(tab)
}
