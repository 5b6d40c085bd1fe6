// The hashes behind a fingerprint. They're fixed, so they can be compared between processes and
// machines, and they're made to catch accidents, not forgeries. Users compare new runs with old
// logs, so no mark, constant or step of a hash here may ever change.

import ./runs { Run }

// A call is hashed with the mark of its kind, so that two kinds with the same numbers differ. An
// allocation has its block's offset in that place, which is why the marks are negative. A new kind
// of call takes the next one.
const refusal_mark = -1
const read_mark = -2
const write_mark = -3
const shrink_mark = -4

// Frees are too common to spend a hash on, so a free's mark is that its offset's bits are flipped.
// The other kinds' words are scrambled, and only match it by chance.
inline fn marked_as_free(offset: Int) -> u64 { ~u64.wrap(offset) }

// One task's hashes. They're updated by each call, so that a meeting needn't visit every block.
pub type Recorder {
  live_blocks: u64 = 0,  // A sum, so it doesn't depend on how the blocks came to be there.
  calls: u64 = 0,
}

pub fn Recorder.new() -> Recorder { Recorder {} }

pub inline fn Recorder.note_allocated(edit self, offset: Int, block_size: Int, requested: Int) {
  block = hash_pair(offset, block_size)
  @live_blocks = @live_blocks +% block
  @note_call(block +% u64.wrap(requested))
}

pub inline fn Recorder.note_refused(edit self, requested: Int) {
  @note_call(hash_pair(refusal_mark, requested))
}

pub inline fn Recorder.note_free_call(edit self, offset: Int) { @note_call(marked_as_free(offset)) }

pub fn Recorder.note_read(edit self, offset: Int, position: Int, length: Int) {
  @note_call(hash_pair(read_mark, offset))
  @note_call(hash_pair(position, length))
}

pub fn Recorder.note_write(edit self, offset: Int, position: Int, bytes: [u8]) {
  @note_call(hash_pair(write_mark, offset))
  @note_call(hash_pair(position, bytes.size))

  // Unscrambled, a changed bit in one word could cancel one in the next.
  for word in bytes.chunks(8) { @note_call(scramble(word.load_le64_padded())) }
}

pub fn Recorder.note_shrink_call(edit self, offset: Int, requested: Int) {
  @note_call(hash_pair(shrink_mark, offset))
  @note_call(scramble(u64.wrap(requested)))
}

pub fn Recorder.note_shrunk(edit self, offset: Int, old_size: Int, new_size: Int) {
  @live_blocks = @live_blocks -% hash_pair(offset, old_size) +% hash_pair(offset, new_size)
}

pub inline fn Recorder.note_released(edit self, offset: Int, block_size: Int) {
  @live_blocks = @live_blocks -% hash_pair(offset, block_size)
}

// Returns the hash of the round's calls, and starts the next round's.
pub fn Recorder.take_calls(edit self) -> u64 { replace(edit @calls, 0) }

// Adds this task's live blocks and spare runs to the hash of the tasks before it.
pub fn Recorder.hash_layout(self, earlier_tasks: u64, spare: [Run]) -> u64 {
  var hash = scramble(earlier_tasks +% golden) +% @live_blocks
  for run in spare { hash = scramble(hash +% hash_pair(run.start, run.end)) }
  hash
}

// 2^64 divided by the golden ratio. It's odd, so multiplying by it loses nothing.
const golden: u64 = 0x9e37_79b9_7f4a_7c15

inline fn Recorder.note_call(edit self, word: u64) {
  @calls = ((@calls.rotate_left(29) +% golden) ^ word) *% golden
}

inline fn hash_pair(a: Int, b: Int) -> u64 { scramble(u64.wrap(a) +% u64.wrap(b) *% golden) }

// SplitMix64's finalizer.
inline fn scramble(word: u64) -> u64 {
  var bits = (word ^ (word >> 30)) *% 0xbf58_476d_1ce4_e5b9
  bits = (bits ^ (bits >> 27)) *% 0x94d0_49bb_1331_11eb
  bits ^ (bits >> 31)
}
