import sameplace { Allocator, Difference, Fingerprint, chunk_size, first_difference }

type Slip = nothing | extra_block | other_size | brief_block | other_order | refusal | held_free

// Runs three tasks for four rounds. Task 1 makes the slip in round 2.
fn run_with(slip: Slip) -> List<Fingerprint> {
  var allocator = Allocator.new(60, 3), fingerprints = List<Fingerprint>()
  for round in 0..4 {
    for id in 0..3 {
      edit task = allocator.task(id)
      var sizes: List<Size> = [100, 5000]
      match if round == 2 and id == 1 { slip } else { :nothing } {
        :nothing => {}
        :extra_block => sizes.push(100)
        :other_size => sizes[0] = 101
        :brief_block => task.free(task.allocate(100))
        :other_order => sizes.reverse()
        :refusal => expect task.allocate(59 * chunk_size) fails :out_of_chunks
        :held_free => task.free(0)
      }

      for size in sizes { _ = task.allocate(size) }
    }

    fingerprints.push(allocator.meet())
  }

  fingerprints
}

test "two runs that do the same don't differ" {
  expect first_difference(run_with(:nothing), run_with(:nothing)) is none
}

test "the first difference names the meeting and the task" {
  slip = each(Slip.all[1..])
  expect first_difference(run_with(:nothing), run_with(slip))
    == Difference { meeting: 2, tasks: [1] }
}

test "the layout's hash changes only if the layout does" {
  slip = each(Slip.all)
  is_same = run_with(slip)[2].layout == run_with(:nothing)[2].layout
  expect is_same == (slip is :nothing | :other_size | :brief_block | :other_order)
}

test "every choice of live blocks has its own layout hash" {
  var hashes = Set<u64>()
  for kept in 0..1024 {
    var allocator = Allocator.new(1, 1)
    blocks = List.filled_by(10, _ => allocator.task(0).allocate(16))
    for at, block in blocks {
      if ((kept >> at) & 1) == 0 { allocator.task(0).free(block) }
    }

    expect hashes.add(allocator.meet().layout)
  }
}

test "a run that ends early differs at the meeting that it missed" {
  whole = run_with(:nothing)
  expect first_difference(whole, whole[..3]) == Difference { meeting: 3, tasks: [] }
  expect first_difference([], whole) == Difference { meeting: 0, tasks: [] }
  expect first_difference([], []) is none
}

test "a fingerprint prints as one line" {
  fingerprint = Fingerprint { meeting: 3, layout: 255, calls: [1, 0] }
  expect "{fingerprint}"
    == "meeting 3: layout 00000000000000ff, calls 0000000000000001 0000000000000000"
}
