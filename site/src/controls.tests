import shading
import test_tabs { BrowserTab, css, wait }
import ./page_helpers {
  asks_at_reload, badgers_in_reach, click_at, color_of, drag_through, expect_page_says, is_dark,
  look, open_without_looking, show_all, solid_row, twin,
}
import ./report
import ./rules/grid { Spot, column_of, row_of }
import ./rules/helpers { at }
import ./scene/land { center_of }
import ./world { spot_near }
import ./world_helpers { between }

with test_tabs

test "a slip from M to N doesn't throw away what was dug" {
  set_time_limit(240s)
  (tab, same) = (open_without_looking(), twin())
  tally = tab.texts(css("#straws"))
  click_at(tab, same, center_of(solid_row(same)[0]))
  tab.press("n")
  tab.press("escape")
  expect tab.texts(css("#straws")) == tally
}

test "no button, key or reload loses what was dug without asking" {
  set_time_limit(240s)
  (tab, same) = (open_without_looking(), twin())
  click_at(tab, same, center_of(solid_row(same)[0]))
  for control in Control.all {
    tab.click(control.label)
    tab.press("escape")
    tab.press(control.shortcut)
    tab.press("escape")
  }

  expect asks_at_reload(tab)
}

test "once the viewer has agreed to a new burrow, there's nothing more to ask about" {
  set_time_limit(240s)
  (tab, same) = (open_without_looking(), twin())
  tally = tab.texts(css("#straws"))
  click_at(tab, same, center_of(solid_row(same)[0]))
  tab.click("New burrow")
  tab.click("Start over")
  expect tab.texts(css("#straws")) != tally
  expect not asks_at_reload(tab)
}

test "an arrow key pans away from a badger, straight after a click on Follow" {
  set_time_limit(240s)
  tab = open_without_looking()
  tab.click("Follow")
  tab.press("down")
  expect tab.texts(css("aside button")) == ["Follow"]
}

test "the keys move the view and run commands, whichever button has the focus" {
  set_time_limit(480s)
  tab = open_without_looking()
  for button in Control.all.map(control => control.label)
      + ["Follow", "Zoom in", "Zoom out", "Show all"] {
    tab.press_in(button, "0")
    expect tab.attribute("Zoom out", "aria-disabled") == "true"
    tab.press("+")
    expect tab.attribute("Zoom out", "aria-disabled") != "true"

    was_paused = tab.attribute("Pause", "aria-pressed")
    tab.press("p")
    expect tab.attribute("Pause", "aria-pressed") != was_paused
  }
}

test "someone with only a keyboard can dig" {
  set_time_limit(240s)
  tab = open_without_looking()
  for key in ["k", "shift+k", "shift+l"] { tab.press(key) }
  expect asks_at_reload(tab)
}

fn move_ring(tab: BrowserTab, from: Spot, to: Spot) {
  (across, down) = (column_of(to) - column_of(from), row_of(to) - row_of(from))
  for _ in 0..across.abs() {
    tab.press(if across < 0 { "j" } else { "l" })
  }

  for _ in 0..down.abs() {
    tab.press(if down < 0 { "i" } else { "k" })
  }
}

test "the keys can dig a chosen tunnel and follow a chosen badger, as the pointer can" {
  set_time_limit(480s)
  tab = open_without_looking()
  var same = twin()

  // With all of the land in view, the ring has no need to move it.
  show_all(tab, edit same)
  middle = same.camera.point_under(640.0, 400.0)
  start = grid.all_spots().min_by(spot => (center_of(spot) - middle).length())
    else panic("there are no spots")
  tab.press("k")

  row = solid_row(same)
  move_ring(tab, start, row[0])
  for _ in 1..row.size { tab.press("shift+l") }
  wait(1s)
  look(tab)
  for spot in row { expect is_dark(color_of(tab, same, center_of(spot))) }
  expect color_of(tab, same, center_of(row[3]) + shading.vec2(0.5, 0)).b > 200

  picked = badgers_in_reach(same)[0]
  move_ring(tab, row[3], same.burrow.colony.crowd.spot_of(picked))
  tab.press("f")
  expect tab.texts(css("aside h2")) == [report.name_of(picked)]
  expect tab.is_visible("Let go")
}

test "someone with only a keyboard can mark either slant of passage, and clear the marks" {
  set_time_limit(240s)
  tab = open_without_looking()
  var same = twin()
  show_all(tab, edit same)
  tab.press("t")
  tab.press("k")
  move_ring(tab, spot_near(same.camera.middle()), at(1, 4))
  tab.press("shift+u")
  expect tab.texts(css(".notices p")) == ["1 waiting", "Chambers and haystacks need two ways in."]

  move_ring(tab, at(0, 4), at(1, 19))
  tab.press("shift+o")
  expect tab.is_visible("2 waiting")
  tab.press_in("Clear marks", "enter")
  expect tab.texts(css(".notices p")) == []
  tab.press("d")
  expect tab.attribute("Dig", "aria-pressed") == "true"
}

test "the ring digs while the hand is the tool, and each of its steps is undone by itself" {
  set_time_limit(240s)
  tab = open_without_looking()
  for key in ["m", "k"] { tab.press(key) }
  for (key, heaps) in [("shift+k", [2, 3, 4]), ("z", [3, 2, 0])] {
    for barrows in heaps {
      tab.press(key)
      expect_page_says(tab, barrows)
    }
  }

  expect tab.attribute("Pan and follow", "aria-pressed") == "true"
}

test "the page asks before a new burrow even if all the digging has been undone" {
  set_time_limit(240s)
  (tab, same) = (open_without_looking(), twin())
  drag_through(tab, same, [at(12, 16), at(15, 16)])
  tab.press("z")
  expect_page_says(tab, 0)
  tab.press("n")
  expect tab.is_visible("Start a new burrow?")
}

test "marks alone are lost to a new burrow without a question" {
  set_time_limit(240s)
  (tab, same) = (open_without_looking(), twin())
  tab.press("t")
  click_at(tab, same, between(at(7, 23), at(7, 24)))
  expect_page_says(tab, 0, ["1 waiting", "No earth on the heap."])
  tab.press("n")
  expect not tab.is_visible("Start a new burrow?")
  expect_page_says(tab, 0)
}
