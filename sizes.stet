// Size classes. A request of up to one chunk is rounded up to one of a few sizes, and a chunk is
// cut into slots of just one of those.

pub const chunk_bits = 16
pub const chunk_size = 1 << chunk_bits
pub const smallest_block = 16
pub const class_count = 41

pub type Class = Int where 0 <= it < class_count
pub type SmallSize = Int where 0 <= it <= chunk_size
pub type InChunk = Int where 0 <= it < chunk_size

// Steps of 16 bytes up to 128, then four steps to each doubling, and last a whole chunk. There are
// none between a half and a whole, since only one such block would fit anyway.
const block_sizes: [u32; class_count] = [
  16, 32, 48, 64, 80, 96, 112, 128,
  160, 192, 224, 256, 320, 384, 448, 512,
  640, 768, 896, 1024, 1280, 1536, 1792, 2048,
  2560, 3072, 3584, 4096, 5120, 6144, 7168, 8192,
  10240, 12288, 14336, 16384, 20480, 24576, 28672, 32768,
  65536,
]

const slot_counts = for_each_class(size => chunk_size / size)

// 2^32 divided by each size, rounded up, so that a free multiplies where it would divide.
const reciprocals = for_each_class(size => (1 << 32).ceil_div(size))

fn for_each_class(from_size: fn(Int) -> Int) -> [u32; class_count] {
  var column = [u32(0); class_count]
  for class, size in block_sizes { column[class] = u32(from_size(size)) }
  column
}

pub fn block_size(class: Class) -> Int { block_sizes[class] }

pub fn slot_count(class: Class) -> Int {
  // The last slot ends inside the chunk, and there's no room for another.
  claim result * block_size(class) <= chunk_size < (result + 1) * block_size(class)

  slot_counts[class]
}

// Returns the class of the smallest blocks that can hold `size` bytes.
pub fn class_of(size: SmallSize) -> Class {
  claim block_size(result) >= size
  claim every smaller in 0..result { block_size(smaller) < size }

  last_byte = max(size - 1, 0)

  // Up to 128 bytes the step is 16, as it is from 64 to 128, so those sizes need no branch.
  step_bits = (last_byte | 64).bit_width() - 3
  min(4 * (step_bits - 4) + (last_byte >> step_bits), class_count - 1)
}

// Returns the number of the slot that starts at this byte of a chunk, if one does.
pub fn slot_at(class: Class, byte: InChunk) -> Int? {
  claim (result is not none) == (byte % block_size(class) == 0)
  claim if result is some(slot) { slot * block_size(class) == byte }

  slot = (byte * Int(reciprocals[class])) >> 32
  if slot * block_size(class) == byte { slot } else { none }
}
