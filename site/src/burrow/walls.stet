// Where filling in has left walls. They make no difference to the badgers, but Undo puts them back.
import ../rules/grid { Spot }
import ../rules/tunnels { Passage, Tunnels }

// `ends` are the open spots that have lost a passage.
pub type Walls { pub readonly ends: Set<Spot> = Set() }

pub fn Walls.new() -> Walls { Walls {} }

pub fn Walls.add(edit self, closed: [Passage], tunnels: Tunnels) {
  for passage in closed {
    for end in [passage.a, passage.b] {
      if tunnels.is_open(end) { @ends.add(end) } else { @ends.swap_remove(end) }
    }
  }
}
