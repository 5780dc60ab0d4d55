test "a pile gives no more than it has" {
  var straw = Straw(2, 1)
  expect straw.move(3, :fresh(0), :load(0)) == 3
  expect straw.move(5, :load(0), :musty(1)) == 3
  expect straw.move(1, :fresh(1), :load(0)) == 0
  expect straw.fresh == [supply - 3, 0] and straw.musty == [0, 3] and straw.loads == [0]
}
