// What the picture shows, read back pixel by pixel.
import shading { Vec2, vec2 }
import test_tabs { BrowserTab, css, wait }
import ./page_helpers {
  badgers_in_view, click_at, color_of, dig_and_take_trowel, drag_through, eldest_of,
  expect_page_says, expect_ribbon_along, hurry_to_night, is_dark, is_earth, is_golden, is_gray,
  is_green, is_in_view, is_solid_in_view, look, look_lower, look_toward, open_burrow,
  open_without_looking, part_of, ribbon_between, tunnel_spots_in_view, twin, wall_brightness,
  walled_exits,
}
import ./report
import ./rules/grid
import ./rules/helpers { at, chains_seen, line_to }
import ./rules/layout
import ./scene/land { center_of }
import ./scene/meadow
import ./world { World }
import ./world_helpers { badger_named, between }

with test_tabs

test "there's sky above, earth with fossils below, dark tunnels and lit chambers" {
  set_time_limit(480s)
  (tab, same) = (open_burrow(), twin())
  sky = tab.color_at(css("canvas"), 480.0, 4.0)
  expect sky.b > 150 and sky.b > sky.r

  dotted = same.burrow.colony.path_of(eldest_of(same))
  tunnel_spots = tunnel_spots_in_view(same)
    .filter(spot => same.burrow.colony.crowd.is_free(spot) and not dotted.has(spot))
  expect tunnel_spots.size > 5
  for spot in tunnel_spots { expect is_dark(color_of(tab, same, center_of(spot))) }

  sand = List
    .filled_by(grid.columns, column => grid.spot_at(column, 11))
    .filter(spot => is_solid_in_view(same, spot))
  expect sand.size > 1
  for spot in sand { expect not is_dark(color_of(tab, same, center_of(spot))) }

  buried = same.hill.buried.filter(spot => is_in_view(same, spot))
  expect buried.size >= 3
  for spot in buried {
    across =
      List.filled_by(9, k => color_of(tab, same, center_of(spot) + vec2(0, F32(k - 4) * 0.04)))
    expect across.any(color => color.r > 160)
  }

  // A full ledge can hide the wall behind its badgers and their ribbons.
  chambers = same.burrow.colony.sites
    .filter(site => site.kind == :chamber and site.spots.all(spot => is_in_view(same, spot)))
    .filter(
      site => site.spots[site.floor.size..].any(spot => same.burrow.colony.crowd.is_free(spot))
    )
  expect chambers.size > 4
  for chamber in chambers {
    (left, right) = land.ends_of(chamber.spots[chamber.floor.size..])
    wall = List.filled_by(9, k => color_of(tab, same, left.mix(right, F32(k) / 8) - vec2(0, 0.2)))
    expect wall.any(color => color.r > 125 and color.r > color.g + 45)
  }
}

test "every badger is at its own spot, with a white cheek and the straw that it carries" {
  set_time_limit(480s)
  (tab, same) = (open_burrow(), twin())
  expect badgers_in_view(same).size > 30
  for badger in badgers_in_view(same) {
    (pose, task) = (same.poses[badger], same.burrow.colony.errand(badger).task)
    expect (pose.at - center_of(same.burrow.colony.crowd.spot_of(badger))).length() < 0.01
    expect is_gray(color_of(tab, same, part_of(pose, -0.12, 0.02)))
    if task is :nap(_) { continue }
    expect color_of(tab, same, part_of(pose, 0.17, 0.09)).b > 200
    sheaf = color_of(tab, same, part_of(pose, -0.25, -0.19))
    is_by_bed =
      same.burrow.colony.sites.any(site => site.spots.has(same.burrow.colony.crowd.spot_of(badger)))
    match task {
      :deliver => expect is_golden(sheaf)
      :air_out => expect is_green(sheaf)
      else => expect is_by_bed or not is_golden(sheaf)
    }
  }
}

test "there's straw on the chambers' floors, and in stacks in the meadow" {
  set_time_limit(480s)
  (tab, same) = (open_burrow(), twin())
  for kind in [layout.SiteKind.chamber, :haystack] {
    middles = same.burrow.colony.sites.filter(site => site.kind == kind).map(site => site.floor[1])
    clear =
      middles.filter(spot => is_in_view(same, spot) and same.burrow.colony.crowd.is_free(spot))
    expect clear.size > 1
    for spot in clear {
      expect is_golden(color_of(tab, same, center_of(spot) + vec2(0, 0.24)))
    }
  }
}

test "an oak stands in the meadow, and night soon falls on it in a hurried world" {
  set_time_limit(480s)
  (tab, same) = (open_burrow(), twin())
  x = meadow.oak_places[2]
  trunk = color_of(tab, same, vec2(x, land.ground_level(x) - 0.8))
  expect trunk.b < trunk.g < trunk.r < 100

  hurry_to_night(tab)
  look(tab)
  sky = tab.color_at(css("canvas"), 400.0, 4.0)
  expect sky.r < sky.b < 130
}

test "walls gleam where badgers often reverse, and are dull where they seldom do" {
  set_time_limit(480s)
  tab = open_burrow()
  var same = twin(), worn = Set<Int>(), rough = Set<Int>()
  polish = same.burrow.colony.wear.polish

  // One view may have few worn walls in it, so this looks lower down too.
  for presses in [0, 4] {
    look_lower(tab, edit same, presses)
    for spot in tunnel_spots_in_view(same) {
      exits = walled_exits(same, spot)
      if polish[spot] > 50_000 {
        // A passage's shine is a blend of its two ends', so a worn fork may have a dull branch.
        worn.add(spot)
        expect wall_brightness(tab, same, spot, exits.sorted_by(exit => -polish[exit])[0]) > 165
      } else if polish[spot] + polish[exits[0]] < 20_000 {
        rough.add(spot)
        expect wall_brightness(tab, same, spot, exits[0]) < 165
      }
    }
  }

  expect worn.size > 5 and rough.size > 5
}

test "a ribbon joins each pair in a chain of pushes, and a pin marks the eldest" {
  set_time_limit(480s)
  tab = open_burrow()
  var same = twin(), seen = Set<Int>()
  pin = color_of(tab, same, same.poses[eldest_of(same)].at - vec2(0, 0.65))
  expect pin.r > 230 and pin.b > pin.g + 40

  for presses in [0, 4] {
    look_lower(tab, edit same, presses)
    pushed = tunnel_spots_in_view(same)
      .filter_map(spot => same.burrow.colony.crowd.occupants[spot])
      .filter(badger => same.burrow.colony.is_reversing(badger))
    for badger in pushed {
      seen.add(badger)
      stride = same.burrow.colony.crowd.strides[badger]
      across = (center_of(stride.to) - center_of(stride.from)).perpendicular()
      gap = [-1, 0, 1].map(k => between(stride.from, stride.to) + across * (F32(k) * 0.17))
      expect gap.map(point => color_of(tab, same, point)).any(color => color.g > color.r + 30)
    }
  }

  expect seen.size > 3
}

test "in the opening scene, a ribbon runs from a leader to the last badger, or there's none" {
  set_time_limit(1920s)
  tab = open_without_looking()
  var same = twin()
  chains = [
    ("Mallow Mossback", "Bramble Mossback", 3, true),
    ("Clover Grizzle", "Vetch Shuffle", 4, true),
    ("Bramble Brock", "Bryony Trundle", 2, false),
    ("Vetch Oakroot", "Hazel Trundle", 6, true),
    ("Barley Grizzle", "Bryony Mossback", 11, true),
  ]

  for (leader, last, size, has_ribbon) in chains {
    line = line_to(badger_named(last), same.burrow.colony)
    expect line[0] == badger_named(leader) and line.size == size
    look_toward(tab, edit same, copy same.poses[line[size / 2]].at)
    if has_ribbon {
      expect_ribbon_along(tab, same, line)
    } else {
      expect ribbon_between(tab, same, line[0], line[1]) is none
    }
  }

  expect tab.texts(css("#reversing, #rate")) == ["212 loads a minute", "34 backing up"]
}

test "by night too, every ribbon shows from end to end, and is brightest by its leader" {
  set_time_limit(960s)
  tab = open_without_looking()
  hurry_to_night(tab)
  tab.press("p")
  wait(1s)

  // The twin catches up, until the eldest's card and the count of reversals both match the page's.
  var same = twin()
  shown = tab.texts(css("#reversing, aside p"))
  while shown != [
    "{report.count_reversing(same.burrow.colony)} backing up",
    report.describe(same.burrow.colony, eldest_of(same)),
  ] {
    expect same.burrow.colony.beat < 900
    same.begin_beat()
    same.advance(2.0, is_paused: true)
  }

  look_lower(tab, edit same, 3)
  scene = same.burrow.colony
  lines = chains_seen(scene)
    .filter(line => line.all(badger => is_in_view(same, scene.crowd.spot_of(badger))))
    .filter(line => line.any(badger => scene.gave_way_to(badger) is not none))
  expect lines.count(line => line.size > 2) > 3
  for line in lines { expect_ribbon_along(tab, same, line) }
}

// Lamplight is too red to be taken for earth, and a tunnel too dark.
fn has_earth_between(tab: BrowserTab, same: World, from: Vec2, to: Vec2) -> Bool {
  colors = List.filled_by(20, k => color_of(tab, same, from.mix(to, F32(k) / 20)))
  colors.count(color => is_earth(color) and color.r < color.g + 45) >= 3
}

test "a tunnel along a chamber's roof has earth beneath it, by day and by night, but for a door" {
  set_time_limit(960s)
  (tab, same) = (open_without_looking(), twin())
  if each(false, true) {
    hurry_to_night(tab)
    tab.press("p")
  }

  drag_through(tab, same, [at(10, 28), at(10, 29), at(11, 29), at(11, 30), at(11, 31), at(11, 32)])
  expect_page_says(tab, 7)
  door = (at(11, 30), at(12, 30))
  gaps = [door, (at(11, 30), at(12, 31)), (at(11, 31), at(12, 31)), (at(11, 31), at(12, 32))]
  old_doors = same.burrow.colony.sites.filter(site => site.spots.has(door.1)).flat_map(site => {
    site.spots.flat_map(
      spot => same.burrow.colony.tunnels.exits[spot]
        .filter(exit => not site.spots.has(exit))
        .map(exit => (exit, spot))
    )
  })

  expect old_doors.size == 3
  for has_door in [false, true, false] {
    if has_door { drag_through(tab, same, [door.0, door.1]) }
    expect_page_says(tab, if has_door { 8 } else { 7 })
    tab.hover(css("h1"))
    wait(1s)
    look(tab)
    for (from, to) in old_doors + (if has_door { [door] } else { gaps }) {
      is_shut = not has_door and gaps.has((from, to))
      expect has_earth_between(tab, same, center_of(from), center_of(to)) == is_shut
    }

    if has_door { tab.press("z") }
  }
}

test "the picture shows earth across a closed tunnel, and across a chamber's closed door" {
  set_time_limit(960s)
  (tab, same) = (open_without_looking(), twin())
  (tunnel, door) = (between(at(7, 23), at(7, 24)), between(at(13, 28), at(14, 29)))
  dig_and_take_trowel(tab, same, [at(12, 16), at(14, 16)])
  tab.press("m")
  look(tab)
  expect is_dark(color_of(tab, same, tunnel)) and not is_earth(color_of(tab, same, door))

  tab.press("t")
  for point in [tunnel, door] { click_at(tab, same, point) }
  expect_page_says(tab, 0)
  wait(1s)
  look(tab)
  for point in [tunnel, door] { expect is_earth(color_of(tab, same, point)) }
  for spot in [at(7, 23), at(7, 24)] { expect is_dark(color_of(tab, same, center_of(spot))) }
}
