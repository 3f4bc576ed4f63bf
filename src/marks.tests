// Stretches of these lengths are marked and unmarked in turn.
fn striped(lengths: [u8]) -> List<Bool> {
  var flags = List<Bool>()
  for n, length in lengths.first_items(8) { flags.grow_by(length, n % 2 == 0) }
  flags
}

test "the runs are apart, and hold just the marked cells" (lengths: List<u8>) {
  flags = striped(lengths)
  var rebuilt = Marks(flags.size), last_end = -1
  for run in Marks.of(flags).runs() {
    expect run.start > last_end
    last_end = run.end
    rebuilt.add_run(run)
  }

  expect rebuilt.flags() == flags
  expect rebuilt.opposite() == Marks.of(flags.map(flag => not flag))
}

test "a run may end with the last word" {
  expect Marks(128).opposite().runs() == [Run { start: 0, end: 128 }]
}

test "a word can begin anywhere, even beyond the lattice" (lengths: List<u8>, first: i8) {
  flags = striped(lengths)
  word = Marks.of(flags).word_from(first)
  for bit in 0..64 {
    expect ((word >> bit) & 1 == 1) == (flags.get(Int(first) + bit) == true)
  }
}
