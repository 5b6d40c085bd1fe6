// About the least that a program can use of the package. test/release.sh releases it.

import sameplace { Allocator }

fn main() {
  var allocator = Allocator.new(chunk_count: 16, task_count: 2)
  Console.print("{allocator.task(1).allocate(100)}")
}
