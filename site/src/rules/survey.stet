// Some tunnels for a burrow, which it may never have had, and the heap that goes with them. They're
// known to be sound, so a colony can change to them without another tour.
import ./counting { count_up }
import ./crowd { Stride }
import ./grid { Spot }
import ./layout { Site, meadows_end }
import ./routes { Routes }
import ./tour
import ./tunnels { Passage, Tunnels }
import ./ways

pub type Survey {
  pub readonly tunnels: Tunnels,
  pub readonly sites: List<Site>,
  pub readonly heap: Size,
  pub readonly first_passage_count: Int,
}
  claim @tunnels.passage_count() == @first_passage_count + @heap
  claim @tunnels.is_open(meadows_end) and ways.is_sound(@tunnels, @sites)

pub fn Survey.new(tunnels: Tunnels, sites: [Site], heap: Size, first_passage_count: Int) -> Survey {
  proved require tunnels.passage_count() == first_passage_count + heap
  proved require tunnels.is_open(meadows_end) and ways.is_sound(tunnels, sites)

  Survey { tunnels, sites, heap, first_passage_count }
}

// The same burrow with other tunnels, unless they're unsound or there isn't the earth for them.
pub fn Survey.with_tunnels(self, tunnels: Tunnels) -> Survey? {
  heap = try Size.of(tunnels.passage_count() - @first_passage_count)
  if tour.flaw_in(tunnels, @sites) is not none { return none }
  Survey(tunnels, @sites, heap, @first_passage_count)
}

// A badger would stand on an open spot, and wouldn't be gliding through earth.
pub fn has_room_for(stride: Stride, tunnels: Tunnels) -> Bool {
  tunnels.is_open(stride.to) and (stride.from == stride.to or tunnels.joins(stride.from, stride.to))
}

// Adds the passages that badgers are in `now`, and for each badger the shortest way out of them.
pub fn Survey.make_room(edit self, strides: [Stride], now: Tunnels) {
  claim every passage: Passage { @tunnels.has(passage) or not (old @tunnels).has(passage) }

  way_out = Routes.to(@tunnels.open_spots(), now.exits, (_, _) => 1)
  for stride in strides {
    path = [stride.from] + way_out.path_from(stride.to)
    for k in reverse 1..path.size { @dig(path[k], path[k - 1]) }
  }
}

fn Survey.dig(edit self, from: Spot, to: Spot) {
  if not @tunnels.is_open(from) or not @tunnels.dig(from, to) { return }
  proof ways.digging_keeps_sound(from, to, old @tunnels, @tunnels, @sites)
  count_up(edit @heap, 1)
}
