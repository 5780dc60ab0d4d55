test "every badger has a name of its own" {
  expect Set.of(List.filled_by(colony.badger_count, badger => name_of(badger))).size
    == colony.badger_count
}

test "the latest rate counts the deliveries of the last 120 beats" {
  var busy = Colony(1)
  expect delivery_rates(busy) == []
  for _ in 0..1000 { busy.step() }
  before = busy.deliveries
  for _ in 0..120 { busy.step() }
  expect delivery_rates(busy).last() == busy.deliveries - before
  expect delivery_rates(busy).size == 48
}

test "at first nothing is carried, and each haystack has a site's share of the straw" {
  new = Colony(1)
  expect count_straw(new).carried == 0
  expect count_straw(new).in_stacks == 7 * (straw.supply / new.sites.size)
}
