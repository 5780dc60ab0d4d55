// The passages that are waiting to be filled in. They're kept apart from the colony, so that
// badgers can take no notice of them.
import ./closer { Closer }
import ./colony { Colony, keeps_time }
import ./grid { spot_count }
import ./tunnels { Passage, Tunnels }

// The oldest mark is first. The closer is kept from beat to beat, for what it has ruled out.
pub type Marks { pub readonly waiting: List<Passage> = [], closer: Closer = Closer(Tunnels()) }

pub fn Marks.new() -> Marks { Marks {} }

pub fn Marks.add(edit self, passage: Passage, colony: Colony) {
  if colony.can_mark(passage) { @waiting.push_unique(passage) }
}

pub fn Marks.toggle(edit self, passage: Passage, colony: Colony) {
  if @waiting.find(passage) is some(k) { @waiting.remove(k) } else { @add(passage, colony) }
}

pub fn Marks.remove(edit self, passage: Passage) { @waiting.retain(other => other != passage) }
pub fn Marks.clear(edit self) { @waiting.clear() }
pub fn Marks.replace_all(edit self, take passages: List<Passage>) { @waiting = passages }

// Closes the oldest mark that can close, until none can, and returns those that did.
pub fn Marks.close_all_that_can(edit self, edit colony: Colony) -> List<Passage> {
  claim never panics
  claim terminates
  claim keeps_time(old colony, colony)

  // Each one was marked and took a barrow, and nothing else closes.
  claim every passage in result { (old @waiting).has(passage) }
  claim @waiting.size == old @waiting.size - result.size
  claim has_closed(result, old colony, colony)

  var closed = List<Passage>()
  if @waiting.is_empty() or colony.heap == 0 { return closed }
  if colony.tunnels != @closer.tunnels { @closer = Closer(colony.tunnels) }
  while colony.heap > 0 and close_oldest(@waiting, edit colony, edit @closer) is some(k) {
    invariant every passage in @waiting { (old @waiting).has(passage) }

    closed.push(@waiting.remove(k))
  }

  closed
}

spec fn has_closed(closed: [Passage], before: Colony, after: Colony) -> Bool {
  after.heap == before.heap - closed.size and every a in 0..spot_count {
    every b in 0..spot_count {
      after.tunnels.joins(a, b) == (before.tunnels.joins(a, b) and not closed.has(Passage(a, b)))
    }
  }
}

// Returns its position among the marks, if there's one that can close.
fn close_oldest(waiting: [Passage], edit colony: Colony, edit closer: Closer) -> Size? {
  claim match result {
    some(k) => k < waiting.size and has_closed([waiting[k]], old colony, colony)
    none => identical(colony, old colony)
  }

  closer.close_first(waiting, (passage, _) => {
    invariant identical(colony, old colony)

    if colony.has_badger_in(passage) { return :is_in_use }
    if colony.fill(passage) { :closes } else { :leaves_a_flaw }
  })
}
