// Which of a slab's slots are live.

import ./sizes { chunk_size, smallest_block }

const most_slots = chunk_size / smallest_block
const word_count = most_slots / 64

type Words = [u64; word_count]

// `words` has a bit for each slot, and `full_words` has one for each word that's all ones, so the
// lowest free slot is found without a search.
pub type Slots { pub readonly count: u16 = 0, full_words: u64 = 0, words: Words = [0; word_count] }
  claim every word in 0..word_count {
    has_bit(@full_words, word) == (@words[word] == u64.max_value())
  }
  claim @count == count_below(@words, most_slots)

pub spec fn Slots.has(self, slot: Int) -> Bool { is_set(@words, slot) }

pub fn Slots.new() -> Slots {
  claim result.count == 0

  Slots {}
}

pub fn Slots.contains(self, slot: Int) -> Bool {
  claim result == @has(slot)

  ((@words[slot >> 6] >> (slot & 63)) & 1) == 1
}

pub inline fn Slots.take_lowest(edit self) -> Int {
  claim 0 <= result <= old @count and not (old self).has(result)
  claim every slot in 0..result { (old self).has(slot) }
  claim every slot: Int { @has(slot) == ((old self).has(slot) or slot == result) }
  claim @count == old @count + 1

  spec before = @words
  word = (~@full_words).trailing_zeros()
  bit = (~@words[word]).trailing_zeros()
  proof count_of_full_start(before, word * 64 + bit, most_slots)
  @words[word] |= u64(1) << bit
  @full_words |= u64(@words[word] == u64.max_value()) << word
  @count += 1
  proof count_of_one_more(before, @words, word * 64 + bit, most_slots)
  word * 64 + bit
}

pub inline fn Slots.release(edit self, slot: Int) {
  proved require @has(slot)
  claim every other: Int { @has(other) == ((old self).has(other) and other != slot) }
  claim @count == old @count - 1

  spec before = @words
  @words[slot >> 6] &= ~(u64(1) << (slot & 63))
  @full_words &= ~(u64(1) << (slot >> 6))
  @count -= 1
  proof count_of_one_more(@words, before, slot, most_slots)
}

pub proof fn count_is_zero_only_if_empty(slots: Slots) {
  claim (slots.count > 0) == any slot in 0..most_slots { slots.has(slot) }

  bounds_of_count(slots.words, most_slots)
}

spec fn is_set(words: Words, slot: Int) -> Bool {
  0 <= slot < most_slots and has_bit(words[slot / 64], slot % 64)
}

spec fn count_below(words: Words, end: Int) -> Int {
  if end <= 0 { 0 } else { count_below(words, end - 1) + Int(is_set(words, end - 1)) }
}

proof fn bounds_of_count(words: Words, end: Int) {
  require end >= 0
  claim 0 <= count_below(words, end) <= end
  claim (count_below(words, end) > 0) == any slot in 0..end { is_set(words, slot) }

  if end > 0 { bounds_of_count(words, end - 1) }
}

proof fn count_of_full_start(words: Words, full: Int, end: Int) {
  require every slot in 0..full { is_set(words, slot) }
  claim count_below(words, end) >= min(full, end)

  if end > 0 { count_of_full_start(words, full, end - 1) }
}

proof fn count_of_one_more(fewer: Words, more: Words, added: Int, end: Int) {
  require added >= 0 and not is_set(fewer, added)
  require every slot: Int { is_set(more, slot) == (is_set(fewer, slot) or slot == added) }
  require end <= most_slots
  claim count_below(more, end) == count_below(fewer, end) + Int(added < end)

  if end > 0 { count_of_one_more(fewer, more, added, end - 1) }
}
