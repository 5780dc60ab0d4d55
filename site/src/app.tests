// These open the page in a tab that has a GPU, and look in its picture. To know where to look, they
// keep a twin of the page's world.
import shading { Vec2, vec2 }
import test_tabs { BrowserTab, TestColor, css, open_blank_tab, open_tab, wait }
import ./rules/grid { Spot }
import ./scene/land { center_of }

with test_tabs

const width = 960
const height = 600

fn open_burrow() -> BrowserTab {
  tab = open_blank_tab()
  tab.add_gpu()
  tab.resize(width, height)
  tab.set_frame_rate(20)
  tab.visit("/")
  look(tab)
  tab
}

// The GPU is slow here, so it only draws when a test is about to look.
fn look(tab: BrowserTab) {
  tab.set_gpu_drawing(true)
  wait(110ms)
  tab.set_gpu_drawing(false)
}

fn twin() -> World {
  var same = World(first_seed)
  same.camera.resize(F64(width), F64(height))
  same
}

fn pixel_of(same: World, point: Vec2) -> (F64, F64) {
  view = same.camera.view()
  uv = (point - view.top_left) / view.size
  (F64(uv.x) * F64(width), F64(uv.y) * F64(height))
}

fn is_in_view(same: World, spot: Spot) -> Bool {
  (x, y) = pixel_of(same, center_of(spot))
  40.0 < x < F64(width - 40) and 40.0 < y < F64(height - 40)
}

fn color_of(tab: BrowserTab, same: World, point: Vec2) -> TestColor {
  (x, y) = pixel_of(same, point)
  tab.color_at(css("canvas"), x, y)
}

fn is_dark(color: TestColor) -> Bool { color.r + color.g + color.b < 170 }

// The spots in view that are in a tunnel below the topsoil, with nobody in or beside them.
fn empty_tunnel_spots(same: World) -> List<Spot> {
  colony = same.colony
  colony.tunnels.open_spots().filter(spot => {
    is_quiet = (colony.tunnels.exits[spot] + [spot]).all(
      near => colony.crowd.is_free(near) and not colony.sites.any(site => site.spots.has(near))
    )
    is_quiet and grid.row_of(spot) > 3 and is_in_view(same, spot)
  })
}

test "without a GPU, the page says what it needs" {
  expect open_tab("/").is_visible("This page needs WebGPU.")
}

test "there's sky above, earth below, dark tunnels and lit chambers" {
  set_time_limit(120s)
  (tab, same) = (open_burrow(), twin())
  sky = tab.color_at(css("canvas"), 480.0, 4.0)
  expect sky.b > 150 and sky.b > sky.r

  tunnel_spots = empty_tunnel_spots(same).filter(spot => same.colony.wear.polish[spot] < 3000)
  expect tunnel_spots.size > 5
  for spot in tunnel_spots { expect is_dark(color_of(tab, same, center_of(spot))) }

  sand = List
    .filled_by(grid.columns, column => grid.spot_at(column, 11))
    .filter(
      spot => is_in_view(same, spot)
        and not grid.neighbors(spot).any(near => same.colony.tunnels.is_open(near))
    )
  expect sand.size > 1
  for spot in sand { expect not is_dark(color_of(tab, same, center_of(spot))) }

  ledges = same.colony.sites
    .filter(site => site.kind == :chamber)
    .map(site => site.spots[site.floor.size + 1])
  empty_ledges = ledges.filter(spot => is_in_view(same, spot) and same.colony.crowd.is_free(spot))
  expect empty_ledges.size > 2
  for spot in empty_ledges {
    lit = color_of(tab, same, center_of(spot) + vec2(0, 0.1))
    expect lit.r > 135 and lit.r > lit.b + 60
  }
}
