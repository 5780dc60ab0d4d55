import shading { Vec2, vec2 }
import test_tabs { BrowserTab, css, open_tab, wait }
import extra/gestures { Motion }
import ./page_helpers {
  badgers_in_reach, badgers_in_view, click_at, color_of, drag_through, eldest_of,
  expect_badgers_as_in, expect_page_says, expect_panels_fit, expect_ribbon_along, hurry_to_night,
  is_dark, is_earth, is_golden, is_gray, is_green, is_in_view, is_solid_in_view, look, look_lower,
  look_toward, open_burrow, open_without_looking, part_of, pixel_of, point_at, ribbon_between,
  show_all, solid_row, tunnel_spots_in_view, twin, wall_brightness, walled_exits,
}
import ./world_helpers { badger_named, between }
import ./report
import ./rules/grid
import ./rules/helpers { at, chains_seen, line_to }
import ./rules/layout
import ./scene/land { center_of }
import ./scene/meadow
import ./world { World }

with test_tabs

test "without a GPU, the page says what it needs" {
  expect open_tab("/").is_visible("This page needs WebGPU.")
}

test "there's sky above, earth with fossils below, dark tunnels and lit chambers" {
  set_time_limit(480s)
  (tab, same) = (open_burrow(), twin())
  sky = tab.color_at(css("canvas"), 480.0, 4.0)
  expect sky.b > 150 and sky.b > sky.r

  dotted = same.burrow.colony.path_of(eldest_of(same))
  tunnel_spots = tunnel_spots_in_view(same)
    .filter(spot => same.burrow.colony.crowd.is_free(spot) and not dotted.has(spot))
  expect tunnel_spots.size > 5
  for spot in tunnel_spots { expect is_dark(color_of(tab, same, center_of(spot))) }

  sand = List
    .filled_by(grid.columns, column => grid.spot_at(column, 11))
    .filter(spot => is_solid_in_view(same, spot))
  expect sand.size > 1
  for spot in sand { expect not is_dark(color_of(tab, same, center_of(spot))) }

  buried = same.hill.buried.filter(spot => is_in_view(same, spot))
  expect buried.size >= 3
  for spot in buried {
    across =
      List.filled_by(9, k => color_of(tab, same, center_of(spot) + vec2(0, F32(k - 4) * 0.04)))
    expect across.any(color => color.r > 160)
  }

  // A full ledge can hide the wall behind its badgers and their ribbons.
  chambers = same.burrow.colony.sites
    .filter(site => site.kind == :chamber and site.spots.all(spot => is_in_view(same, spot)))
    .filter(
      site => site.spots[site.floor.size..].any(spot => same.burrow.colony.crowd.is_free(spot))
    )
  expect chambers.size > 4
  for chamber in chambers {
    (left, right) = land.ends_of(chamber.spots[chamber.floor.size..])
    wall = List.filled_by(9, k => color_of(tab, same, left.mix(right, F32(k) / 8) - vec2(0, 0.2)))
    expect wall.any(color => color.r > 125 and color.r > color.g + 45)
  }
}

test "every badger is at its own spot, with a white cheek and the straw that it carries" {
  set_time_limit(480s)
  (tab, same) = (open_burrow(), twin())
  expect badgers_in_view(same).size > 30
  for badger in badgers_in_view(same) {
    (pose, task) = (same.poses[badger], same.burrow.colony.errand(badger).task)
    expect (pose.at - center_of(same.burrow.colony.crowd.spot_of(badger))).length() < 0.01
    expect is_gray(color_of(tab, same, part_of(pose, -0.12, 0.02)))
    if task is :nap(_) { continue }
    expect color_of(tab, same, part_of(pose, 0.17, 0.09)).b > 200
    sheaf = color_of(tab, same, part_of(pose, -0.25, -0.19))
    is_by_bed =
      same.burrow.colony.sites.any(site => site.spots.has(same.burrow.colony.crowd.spot_of(badger)))
    match task {
      :deliver => expect is_golden(sheaf)
      :air_out => expect is_green(sheaf)
      else => expect is_by_bed or not is_golden(sheaf)
    }
  }
}

test "the same burrow comes back after the GPU is lost" {
  set_time_limit(480s)
  (tab, same) = (open_burrow(), twin())
  tab.lose_gpu(1s)
  wait(5s)
  expect_badgers_as_in(tab, same)
}

test "there's straw on the chambers' floors, and in stacks in the meadow" {
  set_time_limit(480s)
  (tab, same) = (open_burrow(), twin())
  for kind in [layout.SiteKind.chamber, :haystack] {
    middles = same.burrow.colony.sites.filter(site => site.kind == kind).map(site => site.floor[1])
    clear =
      middles.filter(spot => is_in_view(same, spot) and same.burrow.colony.crowd.is_free(spot))
    expect clear.size > 1
    for spot in clear {
      expect is_golden(color_of(tab, same, center_of(spot) + vec2(0, 0.24)))
    }
  }
}

test "an oak stands in the meadow, and night soon falls on it in a hurried world" {
  set_time_limit(480s)
  (tab, same) = (open_burrow(), twin())
  x = meadow.oak_places[2]
  trunk = color_of(tab, same, vec2(x, land.ground_level(x) - 0.8))
  expect trunk.b < trunk.g < trunk.r < 100

  hurry_to_night(tab)
  look(tab)
  sky = tab.color_at(css("canvas"), 400.0, 4.0)
  expect sky.r < sky.b < 130
}

test "walls gleam where badgers often reverse, and are dull where they seldom do" {
  set_time_limit(480s)
  tab = open_burrow()
  var same = twin(), worn = Set<Int>(), rough = Set<Int>()
  polish = same.burrow.colony.wear.polish

  // One view may have few worn walls in it, so this looks lower down too.
  for presses in [0, 4] {
    look_lower(tab, edit same, presses)
    for spot in tunnel_spots_in_view(same) {
      exits = walled_exits(same, spot)
      if polish[spot] > 50_000 {
        // A passage's shine is a blend of its two ends', so a worn fork may have a dull branch.
        worn.add(spot)
        expect wall_brightness(tab, same, spot, exits.sorted_by(exit => -polish[exit])[0]) > 165
      } else if polish[spot] + polish[exits[0]] < 20_000 {
        rough.add(spot)
        expect wall_brightness(tab, same, spot, exits[0]) < 165
      }
    }
  }

  expect worn.size > 5 and rough.size > 5
}

test "a ribbon joins each pair in a chain of pushes, and a pin marks the eldest" {
  set_time_limit(480s)
  tab = open_burrow()
  var same = twin(), seen = Set<Int>()
  pin = color_of(tab, same, same.poses[eldest_of(same)].at - vec2(0, 0.65))
  expect pin.r > 230 and pin.b > pin.g + 40

  for presses in [0, 4] {
    look_lower(tab, edit same, presses)
    pushed = tunnel_spots_in_view(same)
      .filter_map(spot => same.burrow.colony.crowd.occupants[spot])
      .filter(badger => same.burrow.colony.is_reversing(badger))
    for badger in pushed {
      seen.add(badger)
      stride = same.burrow.colony.crowd.strides[badger]
      across = (center_of(stride.to) - center_of(stride.from)).perpendicular()
      gap = [-1, 0, 1].map(k => between(stride.from, stride.to) + across * (F32(k) * 0.17))
      expect gap.map(point => color_of(tab, same, point)).any(color => color.g > color.r + 30)
    }
  }

  expect seen.size > 3
}

test "in the opening scene, a ribbon runs from a leader to the last badger, or there's none" {
  set_time_limit(1920s)
  tab = open_without_looking()
  var same = twin()
  chains = [
    ("Mallow Mossback", "Bramble Mossback", 3, true),
    ("Clover Grizzle", "Vetch Shuffle", 4, true),
    ("Bramble Brock", "Bryony Trundle", 2, false),
    ("Vetch Oakroot", "Hazel Trundle", 6, true),
    ("Barley Grizzle", "Bryony Mossback", 11, true),
  ]

  for (leader, last, size, has_ribbon) in chains {
    line = line_to(badger_named(last), same.burrow.colony)
    expect line[0] == badger_named(leader) and line.size == size
    look_toward(tab, edit same, copy same.poses[line[size / 2]].at)
    if has_ribbon {
      expect_ribbon_along(tab, same, line)
    } else {
      expect ribbon_between(tab, same, line[0], line[1]) is none
    }
  }

  expect tab.texts(css("#reversing, #rate")) == ["212 loads a minute", "34 backing up"]
}

test "by night too, every ribbon shows from end to end, and is brightest by its leader" {
  set_time_limit(960s)
  tab = open_without_looking()
  hurry_to_night(tab)
  tab.press("p")
  wait(1s)

  // The twin catches up, until the eldest's card and the count of reversals both match the page's.
  var same = twin()
  shown = tab.texts(css("#reversing, aside p"))
  while shown != [
    "{report.count_reversing(same.burrow.colony)} backing up",
    report.describe(same.burrow.colony, eldest_of(same)),
  ] {
    expect same.burrow.colony.beat < 900
    same.begin_beat()
    same.advance(2.0, is_paused: true)
  }

  look_lower(tab, edit same, 3)
  scene = same.burrow.colony
  lines = chains_seen(scene)
    .filter(line => line.all(badger => is_in_view(same, scene.crowd.spot_of(badger))))
    .filter(line => line.any(badger => scene.gave_way_to(badger) is not none))
  expect lines.count(line => line.size > 2) > 3
  for line in lines { expect_ribbon_along(tab, same, line) }
}

test "the controls zoom, move the view, take one step and start over" {
  set_time_limit(480s)
  tab = open_burrow()
  var same = twin()
  expect tab.attribute("Pause", "aria-pressed") == "true"
  tab.press("down")
  tab.click("Zoom in")
  tab.click("One step")
  wait(2s)
  same.camera.follow(Motion { x: 0.0, y: 0.0, dy: -80.0 })
  same.camera.zoom_by(2.0)
  same.begin_beat()
  same.advance(2.0, is_paused: true)
  expect_badgers_as_in(tab, same)

  tab.click("New burrow")
  wait(100ms)
  look(tab)
  first = twin()
  expect tunnel_spots_in_view(first)[..40]
      .count(spot => is_dark(color_of(tab, first, center_of(spot))))
    < 20
}

test "a drag digs a tunnel under the pointer, and throws up dust" {
  set_time_limit(480s)
  (tab, same) = (open_burrow(), twin())
  row = solid_row(same)
  drag_through(tab, same, [row[0], row[3]])
  look(tab)
  expect not is_dark(color_of(tab, same, center_of(row[1]) + vec2(0, 0.2)))
  wait(1s)
  look(tab)
  for spot in row { expect is_dark(color_of(tab, same, center_of(spot))) }
}

test "a click digs the room that was outlined, but not when the spade has been put down" {
  set_time_limit(480s)
  (tab, same) = (open_burrow(), twin())
  room = center_of(solid_row(same)[0])
  earth = color_of(tab, same, room)
  tab.click("Pan and follow")
  click_at(tab, same, room)
  tab.click("Dig")
  point_at(tab, same, room)
  wait(1s)
  look(tab)
  expect color_of(tab, same, room).r > earth.r + 50

  click_at(tab, same, room)
  wait(1s)
  look(tab)
  expect is_dark(color_of(tab, same, room))
}

test "the tally gives the colony's numbers" {
  set_time_limit(480s)
  (tab, colony) = (open_burrow(), twin().burrow.colony)
  carried = colony.chores.straw.loads.sum()
  stacked = colony.chores.straw.fresh[colony.sites.size - 7..].sum()
  in_beds = (2400 - carried - stacked).with_commas()
  expect tab.texts(css("#straws"))
    == ["{stacked} stacked + {carried} carried + {in_beds} in beds = 2,400 straws"]
  expect tab.texts(css("#rate"))
    == ["{colony.deliveries - colony.logbook.entries[47]} loads a minute"]
  expect tab.texts(css("#reversing"))
    == ["{twin().poses.count(pose => pose.alarm > 0.5)} backing up"]
  expect tab.attribute(css("polyline"), "points")?.split(' ').list().size == 48
}

fn style_of(tab: BrowserTab, target: Str, property: Str) -> Text {
  style = tab.attribute(target, "style") else panic("it has no style")
  (style.cut_text("{property}:").1 else panic("it has no {property}")).cut(';').0.trim()
}

test "the straw bar has three colors, and each count is marked with its own part's" {
  set_time_limit(240s)
  tab = open_without_looking()
  expect tab.texts(css("#straws > span")) == ["442 stacked", "580 carried", "1,378 in beds"]

  var colors = Set<Text>()
  for k, count in [442, 580, 1378] {
    (part, mark) = (css(".bar > :nth-child({k + 1})"), css("#straws > :nth-child({k + 1}) .mark"))
    expect style_of(tab, part, "flex-grow") == "{count}"
    expect style_of(tab, mark, "background-color") == style_of(tab, part, "background-color")
    colors.add(style_of(tab, part, "background-color"))
  }

  expect colors.size == 3

  // The marks come and go with the bar.
  for (width, shown) in [(1280, 3), (941, 3), (940, 0)] {
    tab.resize(width, 800)
    expect tab.texts(css(".bar > *")).size == shown and tab.texts(css(".mark")).size == shown
  }
}

test "the card names the eldest, until another badger is picked to follow" {
  set_time_limit(480s)
  (tab, same) = (open_burrow(), twin())
  (eldest, picked) = (eldest_of(same), badgers_in_reach(same)[0])
  expect tab.texts(css("aside h2")) == [report.name_of(eldest)]
  expect tab.has_text(css("aside p"), "so everyone gives way")
  tab.click("Pan and follow")
  click_at(tab, same, same.poses[picked].at)
  expect tab.texts(css("aside h2")) == [report.name_of(picked)]
  expect tab.texts(css("aside p")) == [report.describe(same.burrow.colony, picked)]
  tab.click("Let go")
  expect tab.texts(css("aside h2")) == [report.name_of(eldest)]
}

test "the help explains the ribbons and the tools, and the panels fit a phone" {
  set_time_limit(480s)
  tab = open_burrow()
  tab.press("?")
  ribbons = "A turquoise ribbon joins a chain of pushes if anyone in it is backing up or asleep. "
    + "Its bright end is the leader, who is pushing the rest."
  expect tab.is_visible(ribbons)
  expect tab.has_text(css("dialog"), "puts a barrow on the spoil heap, which holds 200.")
  expect tab.has_text(css("dialog"), "With the trowel, tap a passage to mark or unmark it")
  expect tab.has_text(css("dialog"), "each further press goes one further back, up to 20.")
  tab.click("Back to the burrow")
  expect not tab.is_visible(ribbons)

  expect_panels_fit(tab, 390, 800)
}

test "the help opens at its top in a short window" {
  set_time_limit(240s)
  tab = open_without_looking()
  tab.resize(1280, 500)
  tab.press("?")
  wait(1s)
  expect tab.bounding_box(css("dialog h2")).y > 0.0
}

test "the panels fit a small phone, whose buttons are larger for fingers" {
  set_time_limit(240s)
  expect_panels_fit(open_without_looking(has_touch_screen: true), 320, 568)
}

test "the panels fit a window of any width, with a mouse or a touch screen" {
  set_time_limit(480s)
  tab = open_without_looking(has_touch_screen: each(false, true))
  for step in reverse 32..=110 { expect_panels_fit(tab, step * 10, 568) }
}

test "a pinch zooms without digging" {
  set_time_limit(480s)
  tab = open_burrow()
  var same = twin()
  earth = center_of(solid_row(same)[0])
  (x, y) = pixel_of(same, earth)
  tab.finger_down(css("canvas"), x, y)
  tab.finger_down(css("canvas"), x, y - 300.0, finger: 2)
  tab.finger_move(css("canvas"), x, y - 250.0)
  tab.finger_up(finger: 2)
  tab.finger_up()
  expect tab.attribute("Zoom out", "aria-disabled") == "true"
  wait(1s)
  same.camera.zoom_by(0.0)
  expect_badgers_as_in(tab, same)
  expect not is_dark(color_of(tab, same, earth))
}

test "a badger that's followed gets a blue pin, and a dotted line to its goal" {
  set_time_limit(480s)
  tab = open_burrow()
  var same = twin()
  tunnel_spots = tunnel_spots_in_view(same).filter(spot => same.burrow.colony.crowd.is_free(spot))
  picked = badgers_in_reach(same)
      .max_by(badger => same.burrow.colony.path_of(badger).count(spot => tunnel_spots.has(spot)))
    else panic("nobody is in view")
  tab.click("Pan and follow")
  click_at(tab, same, same.poses[picked].at)
  wait(6s)
  look(tab)
  same.follow(picked)
  same.advance(6.0, is_paused: true)

  dots = same.burrow.colony.path_of(picked)
    .filter(spot => tunnel_spots.has(spot) and is_in_view(same, spot))
  expect dots.size > 3
  for point in dots.map(center_of) + [same.poses[picked].at - vec2(0, 0.65)] {
    color = color_of(tab, same, point)
    expect color.b > color.r + 80
  }
}

test "when all the land is shown, no panel hides a chamber or any other spot" {
  set_time_limit(240s)
  tab = open_without_looking()
  var same = twin()
  show_all(tab, edit same)
  for box in tab.bounding_boxes(css(".panel, .zoom button")) {
    // A chamber's floor is this far below its spots.
    for (x, y) in grid.all_spots().map(spot => pixel_of(same, center_of(spot) + vec2(0, 0.7))) {
      expect not (box.x < x < box.x + box.width and box.y < y < box.y + box.height)
    }
  }
}

test "the eldest keeps its pink pin when it's followed, and has the blue one above that" {
  set_time_limit(480s)
  tab = open_without_looking()
  var same = twin()
  tab.click("Follow")
  wait(6s)
  look(tab)
  same.follow(eldest_of(same))
  same.advance(6.0, is_paused: true)
  at = same.poses[eldest_of(same)].at
  (pink, blue) = (color_of(tab, same, at - vec2(0, 0.65)), color_of(tab, same, at - vec2(0, 1.2)))
  expect pink.r > 230 and pink.b > pink.g + 40
  expect blue.b > blue.r + 80
}

// Lamplight is too red to be taken for earth, and a tunnel too dark.
fn has_earth_between(tab: BrowserTab, same: World, from: Vec2, to: Vec2) -> Bool {
  colors = List.filled_by(20, k => color_of(tab, same, from.mix(to, F32(k) / 20)))
  colors.count(color => is_earth(color) and color.r < color.g + 45) >= 3
}

test "a tunnel along a chamber's roof has earth beneath it, by day and by night, but for a door" {
  set_time_limit(960s)
  (tab, same) = (open_without_looking(), twin())
  if each(false, true) {
    hurry_to_night(tab)
    tab.press("p")
  }

  drag_through(tab, same, [at(10, 28), at(10, 29), at(11, 29), at(11, 30), at(11, 31), at(11, 32)])
  expect_page_says(tab, 7)
  door = (at(11, 30), at(12, 30))
  gaps = [door, (at(11, 30), at(12, 31)), (at(11, 31), at(12, 31)), (at(11, 31), at(12, 32))]
  old_doors = same.burrow.colony.sites.filter(site => site.spots.has(door.1)).flat_map(site => {
    site.spots.flat_map(
      spot => same.burrow.colony.tunnels.exits[spot]
        .filter(exit => not site.spots.has(exit))
        .map(exit => (exit, spot))
    )
  })

  expect old_doors.size == 3
  for has_door in [false, true, false] {
    if has_door { drag_through(tab, same, [door.0, door.1]) }
    expect_page_says(tab, if has_door { 8 } else { 7 })
    tab.hover(css("h1"))
    wait(1s)
    look(tab)
    for (from, to) in old_doors + (if has_door { [door] } else { gaps }) {
      is_shut = not has_door and gaps.has((from, to))
      expect has_earth_between(tab, same, center_of(from), center_of(to)) == is_shut
    }

    if has_door { tab.press("z") }
  }
}

test "the help only tells of the keys in a wide window" {
  set_time_limit(240s)
  tab = open_without_looking()
  tab.press("?")
  for (width, is_wide) in [(700, false), (800, true)] {
    tab.resize(width, 800)
    expect tab.texts(css("dialog p")).any(words => words.starts_with("By keyboard")) == is_wide
    expect tab.has_text(css("dialog"), "One step") == is_wide
  }
}
