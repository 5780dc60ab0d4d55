// The colony's counts of beats, deliveries, polish and scent all grow here, so that a claim can
// name their one way to panic. A count holds 2^56, and grows by no more than 1,000 in a beat.
pub fn count_up(edit count: Size, more: Size) {
  proved require more <= 1000

  count = Size.of(Int(count) + more) else panic("a count is full")
}
