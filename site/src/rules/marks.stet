// The passages that are waiting to be filled in. They're kept apart from the colony, so that
// badgers can take no notice of them.
import ./colony { Colony, keeps_time }
import ./grid { spot_count }
import ./tour { Tour }
import ./tunnels { Passage, Tunnels }

// The oldest mark is first. A tour for each of hundreds would make the page stutter, so most are
// ruled out by being `needed` in the tunnels that were last `judged`. Whatever else closes, such a
// passage leaves a flaw until it's the last of a dead end. Only digging can change that.
pub type Marks {
  pub readonly waiting: List<Passage> = [],
  needed: Set<Passage> = Set(),
  judged: Tunnels = Tunnels(),
}

pub fn Marks.new() -> Marks { Marks {} }

pub fn Marks.add(edit self, passage: Passage, colony: Colony) {
  if colony.can_mark(passage) { @waiting.push_unique(passage) }
}

pub fn Marks.toggle(edit self, passage: Passage, colony: Colony) {
  if @waiting.find(passage) is some(k) { @waiting.remove(k) } else { @add(passage, colony) }
}

pub fn Marks.remove(edit self, passage: Passage) { @waiting.retain(other => other != passage) }
pub fn Marks.clear(edit self) { @waiting.clear() }
pub fn Marks.replace_all(edit self, take passages: List<Passage>) { @waiting = passages }

// Closes the oldest mark that can close, until none can, and returns those that did.
pub fn Marks.close_all_that_can(edit self, edit colony: Colony) -> List<Passage> {
  claim never panics
  claim terminates
  claim keeps_time(old colony, colony)

  // Each one was marked and took a barrow, and nothing else closes.
  claim every passage in result { (old @waiting).has(passage) }
  claim @waiting.size == old @waiting.size - result.size
  claim has_closed(result, old colony, colony)

  var closed = List<Passage>()
  if @waiting.is_empty() or colony.heap == 0 { return closed }
  if colony.tunnels != @judged { @needed = Set.of(Tour(colony.tunnels).bottlenecks()) }
  while colony.heap > 0 and close_oldest(@waiting, edit colony, edit @needed) is some(k) {
    invariant every passage in @waiting { (old @waiting).has(passage) }

    closed.push(@waiting.remove(k))
  }

  if colony.tunnels != @judged { @judged = colony.tunnels }
  closed
}

spec fn has_closed(closed: [Passage], before: Colony, after: Colony) -> Bool {
  after.heap == before.heap - closed.size and every a in 0..spot_count {
    every b in 0..spot_count {
      after.tunnels.joins(a, b) == (before.tunnels.joins(a, b) and not closed.has(Passage(a, b)))
    }
  }
}

// Returns its position among the marks, if there's one that can close.
fn close_oldest(waiting: [Passage], edit colony: Colony, edit needed: Set<Passage>) -> Size? {
  claim match result {
    some(k) => k < waiting.size and has_closed([waiting[k]], old colony, colony)
    none => identical(colony, old colony)
  }

  for k, passage in waiting {
    invariant identical(colony, old colony)

    is_last = colony.tunnels.is_tip(passage)
    if (needed.has(passage) and not is_last) or colony.has_badger_in(passage) { continue }
    if colony.fill(passage) { return k }

    // Closing any of these would leave the same flaw, or a worse one.
    needed.add(passage)
    needed.extend(Tour((copy colony.tunnels).without(passage)).bottlenecks())
  }

  none
}
