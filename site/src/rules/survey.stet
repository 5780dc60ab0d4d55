// A burrow's tunnels as they once were. It's known to be sound, so a colony can go back to it
// without another tour.
import ./crowd { Stride }
import ./layout { Site, meadows_end }
import ./tunnels { Tunnels }
import ./ways

pub type Survey {
  pub readonly tunnels: Tunnels,
  pub readonly sites: List<Site>,
  pub readonly heap: Size,
  pub readonly first_passage_count: Int,
}
  claim @tunnels.passage_count() == @first_passage_count + @heap
  claim @tunnels.is_open(meadows_end) and ways.is_sound(@tunnels, @sites)

pub fn Survey.new(tunnels: Tunnels, sites: [Site], heap: Size, first_passage_count: Int) -> Survey {
  proved require tunnels.passage_count() == first_passage_count + heap
  proved require tunnels.is_open(meadows_end) and ways.is_sound(tunnels, sites)

  Survey { tunnels, sites, heap, first_passage_count }
}

// A badger would stand on an open spot, and wouldn't be gliding through earth.
pub fn has_room_for(stride: Stride, tunnels: Tunnels) -> Bool {
  tunnels.is_open(stride.to) and (stride.from == stride.to or tunnels.joins(stride.from, stride.to))
}
