// world.tests has more of the ribbons, as they move with the clock.
import ../rules/helpers { after, chains_seen }

test "the glow falls at each badger from the leader to the last, however long the chain is" {
  for last in 2..=colony.badger_count {
    expect glow_at(1, last) == 1 and glow_at(last, last) == 0
    for place in 1..last { expect glow_at(place, last) > glow_at(place + 1, last) }
  }
}

test "a ribbon dims from its leader on, to the same far end" {
  busy = after(200, Colony(each(1, 2, 3)))
  links = Pushes(busy).links
  lines = chains_seen(busy).filter(line => links.has((line[0], line[1])))
  expect lines.size > 5
  for line in lines {
    var green = leaders_end.g
    for k in 1..line.size {
      link = links.get((line[k - 1], line[k])) else panic("a ribbon has a gap")
      expect (link.color_at(link.from, 0).g - green).abs() < 0.001
      expect link.color_at(link.to, 0).g < green
      green = link.color_at(link.to, 0).g
    }

    expect (green - far_end.g).abs() < 0.001
  }
}

test "in a sixth of a beat, new links are two thirds in, old ones two thirds out, and the rest steady" {
  var busy = after(200, Colony(1)), pushes = Pushes(busy), kinds = Set<(Bool, Bool)>()
  earlier = copy pushes.links
  busy.step()
  later = Pushes(busy).links
  frames = each(1, 5, 100)
  for k in 1..=frames {
    pushes.follow(busy, F32(k) / F32(6 * frames), 1 / F32(6 * frames))
  }

  for pair in earlier.keys() + later.keys() {
    kind = (earlier.has(pair), later.has(pair))
    kinds.add(kind)
    expected: F32 = match kind {
      (true, true) => 1
      (false, _) => 0.632
      (true, false) => 0.368
    }

    expect pushes.links.get(pair) is some(link) and (link.strength - expected).abs() < 0.001
  }

  expect kinds.size == 3
  pushes.follow(busy, 0.8, 0.6)
  expect pushes.links.size == later.size
}
