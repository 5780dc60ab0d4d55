// The keyboard's ring, played on the page.
import shading
import test_tabs { BrowserTab, css, wait }
import ../page_helpers {
  asks_at_reload, badgers_in_reach, color_of, expect_page_says, is_dark, look, open_without_looking,
  show_all, solid_row, twin,
}
import ../report
import ../rules/grid { Spot, column_of, row_of }
import ../rules/helpers { at }
import ../scene/land { center_of }
import ../world { spot_near }

with test_tabs

test "someone with only a keyboard can dig" {
  set_time_limit(240s)
  tab = open_without_looking()
  for key in ["k", "shift+k", "shift+l"] { tab.press(key) }
  expect asks_at_reload(tab)
}

fn move_ring(tab: BrowserTab, from: Spot, to: Spot) {
  (across, down) = (column_of(to) - column_of(from), row_of(to) - row_of(from))
  for _ in 0..across.abs() {
    tab.press(if across < 0 { "j" } else { "l" })
  }

  for _ in 0..down.abs() {
    tab.press(if down < 0 { "i" } else { "k" })
  }
}

test "the keys can dig a chosen tunnel and follow a chosen badger, as the pointer can" {
  set_time_limit(480s)
  tab = open_without_looking()
  var same = twin()

  // With all of the land in view, the ring has no need to move it.
  show_all(tab, edit same)
  start = spot_near(same.camera.middle())
  tab.press("k")

  row = solid_row(same)
  move_ring(tab, start, row[0])
  for _ in 1..row.size { tab.press("shift+l") }
  wait(1s)
  look(tab)
  for spot in row { expect is_dark(color_of(tab, same, center_of(spot))) }
  expect color_of(tab, same, center_of(row[3]) + shading.vec2(0.5, 0)).b > 200

  picked = badgers_in_reach(same)[0]
  move_ring(tab, row[3], same.burrow.colony.crowd.spot_of(picked))
  tab.press("f")
  expect tab.texts(css("aside h2")) == [report.name_of(picked)]
  expect tab.is_visible("Let go")
}

test "someone with only a keyboard can mark either slant of passage, and clear the marks" {
  set_time_limit(240s)
  tab = open_without_looking()
  var same = twin()
  show_all(tab, edit same)
  tab.press("t")
  tab.press("k")
  move_ring(tab, spot_near(same.camera.middle()), at(1, 4))
  tab.press("shift+u")
  expect tab.texts(css(".notices p")) == ["1 waiting", "Chambers and haystacks need two ways in."]

  move_ring(tab, at(0, 4), at(1, 19))
  tab.press("shift+o")
  expect tab.is_visible("2 waiting")
  tab.press_in("Clear marks", "enter")
  expect tab.texts(css(".notices p")) == []
  tab.press("d")
  expect tab.attribute("Dig", "aria-pressed") == "true"
}

test "the ring digs while the hand is the tool, and each of its steps is undone by itself" {
  set_time_limit(240s)
  tab = open_without_looking()
  for key in ["m", "k"] { tab.press(key) }
  for (key, heaps) in [("shift+k", [2, 3, 4]), ("z", [3, 2, 0])] {
    for barrows in heaps {
      tab.press(key)
      expect_page_says(tab, barrows)
    }
  }

  expect tab.attribute("Pan and follow", "aria-pressed") == "true"
}
