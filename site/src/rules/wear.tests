import ./helpers { along }

test "only going against the stream costs extra" {
  var wear = Wear()
  for _ in 0..8 { wear.tread(along(1), along(2), false) }
  expect wear.toll(along(2), along(1)) == 10
  expect wear.toll(along(1), along(2)) == 0
}

test "polish outlasts scent, and in the end it fades too" {
  var wear = Wear()
  wear.tread(along(1), along(2), false)
  wear.tread(along(2), along(1), true)
  for _ in 0..35 { wear.fade() }
  expect wear.toll(along(2), along(1)) == 0
  expect 450 < wear.polish[along(2)] < 550
  for _ in 0..200 { wear.fade() }
  expect wear.polish.sum() == 0
}
