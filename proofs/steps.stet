// The arithmetic of the limits on steps. It's kept here, so that other proofs needn't multiply.
part of steps

pub proof fn next_level(level: Int, top: Int) {
  require 0 < level < top
  claim descents(level + 1) == descents(level) + level <= descents(top)
}

pub proof fn recounts_add_up(a: Int, b: Int, level: Int) {
  claim recounts(a + b, level) == recounts(a, level).plus(recounts(b, level))
}

pub proof fn recounts_grow(low: Int, high: Int, level: Int) {
  require 0 <= low <= high, level >= 0
  claim Steps {}.are_within(recounts(low, level)),
    recounts(low, level).are_within(recounts(high, level))
}

// A level's share of `recounts_below`.
pub proof fn recounts_on_level(entries: Int, level: Int, top: Int) {
  require entries >= 0, 0 < level < top
  claim recounts_below(entries, level + 1)
    == recounts_below(entries, level).plus(recounts(entries, level))
  claim recounts_below(entries, level + 1).are_within(recounts_below(entries, top))
}

// A batch's limit grows by at least what its next append may take, with this many levels after it.
pub proof fn one_more_append(old_size: Size, size: Size, top: Int) {
  spec height = (size + 1).bit_width().ceil_div(5)

  require old_size <= size, 0 <= top <= height

  claim for_appends(size.bit_width().ceil_div(5), old_size, size)
    .plus(Steps { lookups: 2 })
    .plus(for_new_group(top).only_if((size + 1) % 32 == 0))
    .are_within(for_appends(height, old_size, size + 1))
}
