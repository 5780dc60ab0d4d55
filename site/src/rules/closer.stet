// Searches a list of passages for the first that can close. A tour for each of hundreds would make
// the page stutter, so most are ruled out by being `needed`. Whatever else closes, such a passage
// leaves a flaw until it's the last of a dead end. Only digging can change that, so after a dig it
// takes a new Closer.
import ./tour { Tour }
import ./tunnels { Passage, Tunnels }

pub type Verdict = closes | is_in_use | leaves_a_flaw

pub type Closer { pub readonly tunnels: Tunnels, needed: Set<Passage> }

pub fn Closer.new(take tunnels: Tunnels) -> Closer {
  Closer { needed: Set.of(Tour(tunnels).bottlenecks()), tunnels }
}

// Asks `judge` about each passage that isn't ruled out, until one closes. It takes that one out of
// its tunnels, and returns its position.
pub fn Closer.close_first(
  edit self,
  passages: [Passage],
  judge: fn(Passage, Tunnels) -> Verdict,
) -> Size? {
  for k, passage in passages {
    if @needed.has(passage) and not @tunnels.is_tip(passage) { continue }
    match judge(passage, @tunnels) {
      :closes => {
        @tunnels = @tunnels.without(passage)
        return k
      }
      :is_in_use => {}
      :leaves_a_flaw => {
        // Closing any of these would leave the same flaw, or a worse one.
        @needed.add(passage)
        @needed.extend(Tour((copy @tunnels).without(passage)).bottlenecks())
      }
    }
  }

  none
}
