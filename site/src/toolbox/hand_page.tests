// Following a badger and moving the view, played on the page.
import shading { vec2 }
import test_tabs { BrowserTab, css, wait }
import ../page_helpers {
  badgers_in_reach, click_at, color_of, eldest_of, expect_badgers_as_in, is_dark, is_in_view, look,
  open_burrow, open_without_looking, pixel_of, solid_row, tunnel_spots_in_view, twin,
}
import ../scene/land { center_of }

with test_tabs

test "a badger that's followed gets a blue pin, and a dotted line to its goal" {
  set_time_limit(480s)
  tab = open_burrow()
  var same = twin()
  tunnel_spots = tunnel_spots_in_view(same).filter(spot => same.burrow.colony.crowd.is_free(spot))
  picked = badgers_in_reach(same)
      .max_by(badger => same.burrow.colony.path_of(badger).count(spot => tunnel_spots.has(spot)))
    else panic("nobody is in view")
  tab.click("Pan and follow")
  click_at(tab, same, same.poses[picked].at)
  wait(6s)
  look(tab)
  same.follow(picked)
  same.advance(6.0, is_paused: true)

  dots = same.burrow.colony.path_of(picked)
    .filter(spot => tunnel_spots.has(spot) and is_in_view(same, spot))
  expect dots.size > 3
  for point in dots.map(center_of) + [same.poses[picked].at - vec2(0, 0.65)] {
    color = color_of(tab, same, point)
    expect color.b > color.r + 80
  }
}

test "the eldest keeps its pink pin when it's followed, and has the blue one above that" {
  set_time_limit(480s)
  tab = open_without_looking()
  var same = twin()
  tab.click("Follow")
  wait(6s)
  look(tab)
  same.follow(eldest_of(same))
  same.advance(6.0, is_paused: true)
  at = same.poses[eldest_of(same)].at
  (pink, blue) = (color_of(tab, same, at - vec2(0, 0.65)), color_of(tab, same, at - vec2(0, 1.2)))
  expect pink.r > 230 and pink.b > pink.g + 40
  expect blue.b > blue.r + 80
}

test "a pinch zooms without digging" {
  set_time_limit(480s)
  tab = open_burrow()
  var same = twin()
  earth = center_of(solid_row(same)[0])
  (x, y) = pixel_of(same, earth)
  tab.finger_down(css("canvas"), x, y)
  tab.finger_down(css("canvas"), x, y - 300.0, finger: 2)
  tab.finger_move(css("canvas"), x, y - 250.0)
  tab.finger_up(finger: 2)
  tab.finger_up()
  expect tab.attribute("Zoom out", "aria-disabled") == "true"
  wait(1s)
  same.camera.zoom_by(0.0)
  expect_badgers_as_in(tab, same)
  expect not is_dark(color_of(tab, same, earth))
}

test "an arrow key pans away from a badger, straight after a click on Follow" {
  set_time_limit(240s)
  tab = open_without_looking()
  tab.click("Follow")
  tab.press("down")
  expect tab.texts(css("aside button")) == ["Follow"]
}

// Follows the eldest, moves two fingers by so many pixels each, and says if it's still followed.
fn keeps_following(tab: BrowserTab, first: (F64, F64), second: (F64, F64)) -> Bool {
  if tab.is_visible("Follow") { tab.click("Follow") }
  tab.finger_down(css("canvas"), 500.0, 400.0)
  tab.finger_down(css("canvas"), 650.0, 430.0, finger: 2)
  for share in [0.5, 1.0] {
    tab.finger_move(css("canvas"), 500.0 + first.0 * share, 400.0 + first.1 * share)
    tab.finger_move(css("canvas"), 650.0 + second.0 * share, 430.0 + second.1 * share, finger: 2)
  }

  tab.finger_up(finger: 2)
  tab.finger_up()
  tab.is_visible("Let go")
}

test "two fingers can pan away from a badger that's being followed" {
  set_time_limit(240s)
  expect not keeps_following(open_without_looking(), (100.0, 0.0), (100.0, 0.0))
}

test "two fingers let a badger go if they pan in any direction, and not if they pinch" {
  set_time_limit(480s)
  tab = open_without_looking()
  for (dx, dy) in [(-100.0, 0.0), (0.0, 100.0), (80.0, -80.0)] {
    expect not keeps_following(tab, (dx, dy), (dx + 6.0, dy - 4.0))
  }

  for (first, second) in [(-60.0, 60.0), (40.0, -40.0), (0.0, 150.0), (80.0, 0.0)] {
    expect keeps_following(tab, (first, 0.0), (second, 0.0))
  }
}
