import ../rules/helpers { after }
import ../rules/straw

test "every straw that isn't being carried is drawn" {
  colony = after(200, Colony(1))
  expect loose_straws(colony, shading.white).size + colony.chores.straw.loads.sum() == straw.supply
}
