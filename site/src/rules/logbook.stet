// The count of deliveries at every tenth beat, going back five minutes.

pub const beats_per_entry = 10
const most_entries = 60

// `history` has the count after each beat, from beat 0 on. It's for claims, and takes no memory.
pub type Logbook {
  pub readonly entries: List<Size> = [],
  pub readonly history: ProofOnly<List<Size>> = proof_only([0]),
  beats_since_entry: Int = 0,
}
  claim @history.size > 0 and @beats_since_entry == (@history.size - 1) % beats_per_entry
  claim @entries.size == min((@history.size - 1) / beats_per_entry, most_entries)
  claim every k, count in @entries { @history.get(@beat_of(k)) == count }

pub fn Logbook.new() -> Logbook { Logbook {} }

pub spec fn Logbook.beat_of(self, entry: Int) -> Int {
  @history.size - 1 - @beats_since_entry - (@entries.size - 1 - entry) * beats_per_entry
}

pub fn Logbook.end_beat(edit self, deliveries: Size) {
  claim @history == old @history + [deliveries]

  @history = proof_only(@history + [deliveries])
  @beats_since_entry = (@beats_since_entry + 1) % beats_per_entry
  if @beats_since_entry == 0 { @entries.push(deliveries) }
  if @entries.size > most_entries { @entries.remove(0) }
}
