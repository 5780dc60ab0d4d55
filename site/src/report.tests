import random
import ./rules/helpers { after, dig_anywhere, line_to }
import ./world_helpers { badger_named, opening_scene }

test "every badger has a name of its own" {
  expect Set.of(List.filled_by(colony.badger_count, badger => name_of(badger))).size
    == colony.badger_count
}

test "the latest rate counts the deliveries of the last 120 beats" {
  expect delivery_rates(Colony(1)) == []
  earlier = after(1000, Colony(1))
  busy = after(120, earlier)
  expect delivery_rates(busy).last() == busy.deliveries - earlier.deliveries
  expect delivery_rates(busy).size == 48
}

test "at first nothing is carried, and each haystack has a site's share of the straw" {
  new = Colony(1)
  expect count_straw(new).carried == 0
  expect count_straw(new).in_stacks == 7 * (straw.supply / new.sites.size)
}

test "a description says who gives way to whom" {
  busy = after(300, Colony(1))
  order = busy.pecking_order()
  seconds = (300 - busy.errand(order[0]).since) / 2
  expect describe(busy, order[0])
    .ends_with("for {seconds} s. Nobody has tried longer, so everyone gives way.")
  expect describe(busy, order[1]).ends_with("Gives way to 1 other.")
  for badger in order {
    expect describe(busy, badger).contains("Backing up for") == busy.is_reversing(badger)
  }
}

test "in the opening scene, a badger backs up for its chain's leader" {
  scene = opening_scene().burrow.colony
  expect card_of("Bramble Mossback", scene)
    == "Going for straw for 11 s. Backing up for Mallow Mossback."
  expect card_of("Bryony Mossback", scene)
    == "Going for straw for 3 s. Backing up for Barley Grizzle."
  expect card_of("Madder Stripe", scene)
    == "Taking old bedding up to air for 10 s. Backing up for Barley Grizzle."

  // These two are pushed, but the way that they were going.
  expect card_of("Fennel Shuffle", scene) == "Hauling fresh straw for 4 s. Gives way to 169 others."
  expect card_of("Bryony Trundle", scene) == "Hauling fresh straw for 3 s. Gives way to 176 others."
}

test "in the opening scene, a sleeper is shoved along for its chain's leader, or left in peace" {
  scene = opening_scene().burrow.colony
  expect card_of("Juniper Oakroot", scene) == "Napping for 7 s. Shoved along for Barley Grizzle."
  expect card_of("Bramble Grizzle", scene) == "Napping for 1 s. Shoved along for Vetch Oakroot."
  expect card_of("Nettle Brock", scene) == "Napping for 6 s."
}

fn card_of(name: Str, scene: Colony) -> Text { describe(scene, badger_named(name)) }

test "a card only ever names the leader of the chain that pushed its badger" {
  set_time_limit(120s)
  (seed, digs) = (each(0..8), each(0, 3))
  var busy = Colony(seed), rng = random.new(seed), reversing = 0, shoved = 0
  for beat in 0..200 {
    busy.step()
    dig_anywhere(edit busy, edit rng, tries: digs)
    if beat % 10 != 0 { continue }

    for badger in 0..colony.badger_count {
      (leader, (_, news)) = (line_to(badger, busy)[0], describe(busy, badger).cut_text(" s."))
      if busy.is_reversing(badger) {
        reversing += 1
        expect news == " Backing up for {name_of(leader)}."
        expect busy.errand(leader).task is not :nap(_)
        expect busy.errand(leader).since <= busy.errand(badger).since
      } else if busy.errand(badger).task is :nap(_) and busy.crowd.has_moved(badger) {
        shoved += 1
        expect news == " Shoved along for {name_of(leader)}."
        expect busy.errand(leader).task is not :nap(_)
      } else if busy.errand(badger).task is :nap(_) {
        expect news == ""
      } else {
        expect news is some(rest) and (rest.starts_with(" Gives way") or badger == busy.eldest())
      }
    }
  }

  expect reversing > 100 and shoved > 20
}
