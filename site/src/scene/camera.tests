fn camera_in(width: F64, height: F64) -> Camera {
  var camera = Camera()
  camera.resize(width, height)
  camera
}

test "any window opens on the meadow, with nothing stretched" {
  (width, height) = each((1280.0, 800.0), (390.0, 800.0), (3000.0, 1000.0))
  view = camera_in(width, height).view()
  expect view.top_left.y < -5 and view.top_left.y + view.size.y > 10
  expect (F64(view.size.x / view.size.y) - width / height).abs() < 0.001
}

test "zooming right out shows the whole land" {
  var camera = camera_in(390.0, 800.0)
  camera.zoom_by(0.0)
  expect camera.view().size.x > land.size.x - 0.01 and camera.view().size.y > land.size.y
}
