import ../rules/straw

test "every straw that isn't being carried is drawn" {
  var colony = Colony(1)
  for _ in 0..200 { colony.step() }
  expect loose_straws(colony, shading.white).size + colony.chores.straw.loads.sum() == straw.supply
}
