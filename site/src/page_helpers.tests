// Helpers that open the page in a tab that has a GPU, and look in its picture. To know where to
// look, they keep a twin of the page's world.
import shading { Vec2, vec2 }
import test_tabs { BrowserTab, TestColor, css, open_blank_tab, wait }
import extra/gestures { Motion }
import ./rules/grid { Spot }
import ./scene/land { center_of }
import ./scene/poses { Pose }
import ./world { World }
import ./world_helpers { opening_scene, window_height, window_width }

pub const heap_is_full = "The heap is full. Fill something in to dig more."

// The page is paused before its first frame, so that it matches its twin.
pub fn open_without_looking(has_touch_screen: Bool = false) -> BrowserTab {
  tab = open_blank_tab()
  if has_touch_screen { tab.add_touch_screen() }
  tab.add_gpu()
  tab.resize(window_width, window_height)
  tab.set_frame_rate(20)
  tab.set_gpu_drawing(false)
  tab.visit("/")
  tab.press("p")
  wait(200ms)
  tab
}

pub fn open_burrow() -> BrowserTab {
  tab = open_without_looking()
  look(tab)
  tab
}

// The GPU is slow here, so it only draws when a test is about to look.
pub fn look(tab: BrowserTab) {
  tab.set_gpu_drawing(true)
  wait(50ms)
  tab.set_gpu_drawing(false)
}

pub fn hurry_to_night(tab: BrowserTab) {
  tab.set_frame_rate(4)
  tab.press("p")
  tab.click("Hurry")
  wait(25s)
  tab.set_frame_rate(20)
  wait(1s)
}

pub fn look_lower(tab: BrowserTab, edit same: World, presses: Size) {
  for _ in 0..presses {
    tab.press("down")
    same.camera.follow(Motion { x: 0.0, y: 0.0, dy: F64(-window_height / 10) })
  }

  look(tab)
}

// Pans by the arrow keys, until a point is near the middle or the land ends.
pub fn look_toward(tab: BrowserTab, edit same: World, point: Vec2) {
  (x, y) = pixel_of(same, point)
  across = (x / F64(window_width) * 10.0 - 5.0).round().to_int_clamped(-99, 99)
  for _ in 0..across.abs() {
    tab.press(if across < 0 { "left" } else { "right" })
    same.camera.follow(Motion {
      x: 0.0,
      y: 0.0,
      dx: F64(-across / across.abs() * window_width / 10),
    })
  }

  look_lower(tab, edit same, (y / F64(window_height) * 10.0 - 5.0).round().to_int_clamped(0, 99))
}

pub fn twin() -> World { opening_scene() }

pub fn pixel_of(same: World, point: Vec2) -> (F64, F64) {
  view = same.camera.view()
  uv = (point - view.top_left) / view.size
  (F64(uv.x) * F64(window_width), F64(uv.y) * F64(window_height))
}

pub fn is_in_view(same: World, spot: Spot) -> Bool {
  (x, y) = pixel_of(same, center_of(spot))
  40.0 < x < F64(window_width - 40) and 40.0 < y < F64(window_height - 40)
}

pub fn is_solid_in_view(same: World, spot: Spot) -> Bool {
  is_in_view(same, spot)
    and not grid.neighbors(spot).any(near => same.burrow.colony.tunnels.is_open(near))
}

pub fn color_of(tab: BrowserTab, same: World, point: Vec2) -> TestColor {
  (x, y) = pixel_of(same, point)
  tab.color_at(css("canvas"), x, y)
}

pub fn is_dark(color: TestColor) -> Bool { color.r + color.g + color.b < 170 }

pub fn is_earth(color: TestColor) -> Bool {
  150 > color.r > color.g > color.b > 45 and not is_dark(color)
}

pub fn is_gray(color: TestColor) -> Bool { 50 < color.r <= color.b + 4 < 200 }
pub fn is_golden(color: TestColor) -> Bool { color.r > color.g > 110 and color.g > color.b + 60 }
pub fn is_green(color: TestColor) -> Bool { color.g >= color.r and color.g > color.b + 20 }

fn is_turquoise(color: TestColor) -> Bool { color.g + 8 >= color.b > color.r + 50 }

// A point of a badger's body, measured forward and down from its middle.
pub fn part_of(pose: Pose, forward: F32, down: F32) -> Vec2 {
  pose.at + vec2(forward, down).rotate(shading.direction(pose.pitch)) * vec2(pose.facing, 1)
}

pub fn eldest_of(same: World) -> Size {
  same.burrow.colony.eldest() else panic("everyone is asleep")
}

pub fn badgers_in_view(same: World) -> List<Int> {
  List
    .filled_by(same.poses.size, badger => badger)
    .filter(badger => is_in_view(same, same.burrow.colony.crowd.spot_of(badger)))
}

// These are above the card and the buttons, so the pointer can get at them.
pub fn badgers_in_reach(same: World) -> List<Int> {
  badgers_in_view(same)
    .filter(badger => pixel_of(same, same.poses[badger].at).1 < F64(window_height - 140))
}

// These are below the topsoil, and away from the chambers' light.
pub fn tunnel_spots_in_view(same: World) -> List<Spot> {
  lit = same.burrow.colony.sites.flat_map(site => site.spots).flat_map(grid.neighbors)
  same.burrow.colony.tunnels.open_spots()
    .filter(spot => not lit.has(spot) and grid.row_of(spot) > 3 and is_in_view(same, spot))
}

// At a fork, other branches can take the place of both of a passage's walls.
pub fn walled_exits(same: World, spot: Spot) -> List<Spot> {
  exits = same.burrow.colony.tunnels.exits
  exits[spot].filter(exit => grid.neighbors(spot).any(side => {
    grid.are_neighbors(side, exit) and not exits[side].has(spot) and not exits[side].has(exit)
  }))
}

// The brightest red across the walls of a passage, halfway along it.
pub fn wall_brightness(tab: BrowserTab, same: World, spot: Spot, exit: Spot) -> Int {
  (from, to) = (center_of(spot), center_of(exit))
  outward = (to - from).normalize_or_zero().perpendicular() * (land.tunnel_radius + 0.07)
  middle = from.mix(to, 0.5)
  max(color_of(tab, same, middle + outward).r, color_of(tab, same, middle - outward).r)
}

// The brightest green of any ribbon that shows in the gap between two badgers.
pub fn ribbon_between(tab: BrowserTab, same: World, one: Size, other: Size) -> Int? {
  (from, to) = (same.poses[one].at, same.poses[other].at)
  aside = (to - from).normalize_or_zero().perpendicular() * 0.09
  colors = List.filled_by(5, k => color_of(tab, same, from.mix(to, 0.5) + aside * F32(k - 2)))
  colors.filter(is_turquoise).map(color => color.g).max()
}

// Each link is easy to see, and the leader's is clearly brighter than the last.
pub fn expect_ribbon_along(tab: BrowserTab, same: World, line: [Size]) {
  greens = List.filled_by(line.size - 1, k => {
    ribbon_between(tab, same, line[k], line[k + 1]) else panic("link {k} has no ribbon")
  })

  expect greens.all(green => green > 120)
  expect greens.size == 1 or greens[0] > greens[greens.size - 1] + 40
}

pub fn expect_badgers_as_in(tab: BrowserTab, same: World) {
  look(tab)
  for badger in badgers_in_view(same)[..8] {
    expect is_gray(color_of(tab, same, part_of(same.poses[badger], -0.12, 0.02)))
  }
}

pub fn expect_page_says(tab: BrowserTab, barrows: Int, notices: [Text] = []) {
  expect tab.texts(css("#heap")) == ["Spoil heap: {barrows} of 200"]
  expect tab.texts(css(".notices p")) == notices
}

pub fn point_at(tab: BrowserTab, same: World, point: Vec2) {
  (x, y) = pixel_of(same, point)
  tab.point_at(css("canvas"), x, y)
}

pub fn click_at(tab: BrowserTab, same: World, point: Vec2) {
  point_at(tab, same, point)
  tab.pointer_down()
  tab.pointer_up()
}

// Presses at the first spot, and is still down at the last.
pub fn hold_drag_through(tab: BrowserTab, same: World, spots: [Spot]) {
  for k, spot in spots {
    point_at(tab, same, center_of(spot))
    if k == 0 { tab.pointer_down() }
  }
}

pub fn drag_through(tab: BrowserTab, same: World, spots: [Spot]) {
  hold_drag_through(tab, same, spots)
  tab.pointer_up()
}

// Digs with the spade, and takes up the trowel.
pub fn dig_and_take_trowel(tab: BrowserTab, same: World, spots: [Spot]) {
  tab.press("d")
  drag_through(tab, same, spots)
  tab.press("t")
}

pub fn show_all(tab: BrowserTab, edit same: World) {
  tab.press("0")
  same.camera.zoom_by(0.0)
}

// The page only asks before it's left if something has been dug.
pub fn asks_at_reload(tab: BrowserTab) -> Bool {
  asked = tab.browser_messages().size
  tab.reload()
  tab.browser_messages()[asked..] == ["Leave site?"]
}

// Four spots in a row, in the sand, that are all well away from any tunnel.
pub fn solid_row(same: World) -> List<Spot> {
  rows = grid.all_spots().filter(spot => 9 <= grid.row_of(spot) <= 15).map(first => {
    List.filled_by(4, k => grid.spot_at(grid.column_of(first) + k, grid.row_of(first)))
  })

  rows.first_where(row => row.all(spot => is_solid_in_view(same, spot)))
    else panic("there's no room to dig")
}

pub fn expect_panels_fit(tab: BrowserTab, across: Int, down: Int) {
  tab.resize(across, down)
  boxes = tab.bounding_boxes(css(".panel, .zoom button"))
  for k, box in boxes {
    expect 0.0 <= box.x and box.x + box.width <= F64(across)
    expect not boxes[..k].any(other => other.overlaps(box))
  }

  for box in tab.bounding_boxes(css(".panel button")) {
    expect 0.0 <= box.x and box.x + box.width <= F64(across) and box.width > 30.0
  }
}
