test class_of {
  0      => 0
  16     => 0
  17     => 1
  128    => 7
  129    => 8
  32_768 => 39
  32_769 => 40
  65_536 => 40
}

test "every size gets the smallest class that holds it" {
  for size in 0..=chunk_size {
    class = class_of(size)
    expect block_size(class) >= size and (class == 0 or block_size(class - 1) < size)
  }
}

test "a slot is found at its first byte and nowhere else" {
  class = each(0..class_count)
  size = block_size(class)
  for byte in 0..chunk_size by 8 {
    expect slot_at(class, byte) == if byte % size == 0 { some(byte / size) } else { none }
  }
}
