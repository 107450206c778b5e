// Lemmas about `shortened`.
part of remains

// Two stretches can be shortened one at a time.
pub proof fn joined(a: [Interval], a_kept: [Int], b: [Interval], b_kept: [Int]) {
  require a_kept.size == a.size, b_kept.size == b.size
  claim shortened(a + b, a_kept + b_kept) == shortened(a, a_kept) + shortened(b, b_kept)
  decreases b.size

  if b.size == 0 { return }

  last = b.size - 1
  joined(a, a_kept, b[..last], b_kept[..last])
  ignores_rest(a + b[..last], a_kept + b_kept[..last], a_kept + b_kept)
}

proof fn ignores_rest(drawn: [Interval], kept: [Int], longer: [Int]) {
  require drawn.size <= kept.size, kept.is_prefix_of(longer)
  claim shortened(drawn, longer) == shortened(drawn, kept)
}

pub proof fn nothing_left(drawn: [Interval], kept: [Int]) {
  require every seconds in kept { seconds == 0 }
  claim shortened(drawn, kept) == []
}

pub proof fn all_left(drawn: [Interval]) { claim shortened(drawn, all_seconds(drawn)) == drawn }

// A hard interval that's left before trimming is still there after it.
pub proof fn still_there(
  drawn: [Interval],
  kept: [Int],
  trimmed: [Int],
  work: Interval,
  hard_from: Effort,
) {
  require drawn.size <= kept.size == trimmed.size, work.is_hard(hard_from)
  require every at in 0..drawn.size {
    if drawn[at].is_hard(hard_from) { trimmed[at] == kept[at] }
  }

  claim if shortened(drawn, kept).has(work) { shortened(drawn, trimmed).has(work) }
}
