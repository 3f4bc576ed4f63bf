// A bit for each cell of a lattice. Moving every cell by one step is a shift, so most work on cells
// takes 64 at a time.
import masks

// The bits past `size` are 0.
pub type Marks { pub readonly size: Size, pub readonly words: List<u64> }
  claim @words.size == @size.ceil_div(64)
  claim every cell in @size..64 * @words.size { not is_set(@words, cell) }

spec fn is_set(words: [u64], cell: Int) -> Bool {
  opaque

  claim if result { 0 <= cell < 64 * words.size }

  0 <= cell < 64 * words.size and has_bit(words[cell / 64], cell % 64)
}

// This is `has` for claims. It's false of a cell that's beyond the lattice.
pub spec fn Marks.contains(self, cell: Int) -> Bool {
  claim if result { 0 <= cell < @size }

  is_set(@words, cell)
}

pub spec fn Marks.count_before(self, end: Int) -> Int {
  range_list(0, end).count(cell => @contains(cell))
}

// The cells from `start` up to `end`.
pub data Run { start: u32, end: u32 }

pub fn Marks.new(size: Size) -> Marks {
  claim result.size == size, every cell in 0..size { not result.contains(cell) }

  Marks { size, words: List.filled(size.ceil_div(64), u64(0)) }
}

// `word_from` gives the bits for the 64 cells that begin with a given one.
pub inline fn Marks.by_words(size: Size, word_from: fn(Int) -> u64) -> Marks {
  var words = List.filled_by(size.ceil_div(64), n => word_from(64 * n))
  if size % 64 != 0 { words[size / 64] &= (u64(1) << (size % 64)) - 1 }
  Marks { size, words }
}

// This and `flags` let tests compare with the plain versions, which have a Bool for each cell.
pub fn Marks.of(flags: [Bool]) -> Marks {
  var marks = Marks(flags.size)
  for cell, flag in flags {
    if flag { marks.add(cell) }
  }

  marks
}

pub fn Marks.flags(self) -> List<Bool> { List.filled_by(@size, cell => @has(cell)) }

pub inline fn Marks.has(self, cell: Int) -> Bool {
  claim result == @contains(cell)

  (@words[cell >> 6] >> (cell & 63)) & 1 == 1
}

pub inline fn Marks.add(edit self, cell: Int) {
  require 0 <= cell < @size
  claim @adds(old self, cell, true)

  @words[cell >> 6] |= u64(1) << (cell & 63)
}

pub spec fn Marks.adds(self, was: Marks, cell: Int, is_added: Bool) -> Bool {
  @size == was.size and every other in 0..@size {
    @contains(other) == (was.contains(other) or is_added and other == cell)
  }
}

pub spec fn Marks.adds_word(self, was: Marks, word: u64, first: Int) -> Bool {
  @size == was.size and every cell in 0..@size {
    @contains(cell) == (was.contains(cell) or has_bit(word, cell - first))
  }
}

// Adds the cells of a word that begins with `first`.
pub fn Marks.add_word(edit self, word: u64, first: Int) {
  claim @adds_word(old self, word, first)

  var rest = word
  while rest != 0 {
    invariant @size == old @size and is_within(rest, word) and every cell in 0..@size {
      @contains(cell)
        == ((old self).contains(cell)
          or has_bit(word, cell - first) and not has_bit(rest, cell - first))
    }

    @add(first + masks.first_set_bit(rest))
    rest = masks.clear_first_set_bit(rest)
  }
}

pub spec fn lists(cells: [u32], cell: Int) -> Bool {
  any listed in cells { listed == cell }
}

pub spec fn pushes_cells(cells: [u32], was: [u32], word: u64, first: Int) -> Bool {
  every cell: Int {
    lists(cells, cell) == (lists(was, cell) or has_bit(word, cell - first))
  }
}

// The same, for a list of cells.
pub fn push_cells(edit cells: List<u32>, word: u64, first: Int) {
  claim pushes_cells(cells, old cells, word, first)

  var rest = word
  while rest != 0 {
    invariant is_within(rest, word) and every cell: Int {
      lists(cells, cell)
        == (lists(old cells, cell)
          or has_bit(word, cell - first) and not has_bit(rest, cell - first))
    }

    cells.push(u32(first + masks.first_set_bit(rest)))
    rest = masks.clear_first_set_bit(rest)
  }
}

pub inline fn Marks.remove(edit self, cell: Int) { @words[cell >> 6] &= ~(u64(1) << (cell & 63)) }

// Keeps only the cells from which every one of the steps leads to a cell of `other`.
pub fn Marks.retain_beside(edit self, other: Marks, steps: [Int]) {
  @words.parallel_chunks(4096, (start, edit words) => {
    invariant every n in 0..@words.size { is_within(@words[n], (old @words)[n]) }

    for n, edit word in words { word = other.narrowed(word, 64 * (start + n), steps) }
  })
}

spec fn is_within(part: u64, word: u64) -> Bool {
  every k in 0..64 { has_bit(word, k) or not has_bit(part, k) }
}

// Those of a word's cells from which every one of the steps leads to a marked cell.
inline fn Marks.narrowed(self, word: u64, first: Int, steps: [Int]) -> u64 {
  claim is_within(result, word)

  var left = word
  for step in steps {
    if left == 0 { break }
    left &= @word_from(first + step)
  }

  left
}

// Removes the first and last cells of each run.
pub fn Marks.trim_runs(edit self) {
  var earlier: u64 = 0
  for n in 0..@words.size {
    word = @words[n]
    @words[n] = word & @word_from(64 * n + 1) & ((word <<% 1) | (earlier >> 63))
    earlier = word
  }
}

pub fn Marks.add_run(edit self, run: Run) {
  require run.start < run.end <= @size
  claim every cell in 0..@size {
    @contains(cell) == (run.start <= cell < run.end or (old self).contains(cell))
  }

  (first, last) = (Int(run.start), Int(run.end) - 1)
  for n in first / 64..last / 64 + 1 {
    @words[n] = filled_between(@words[n], max(first - 64 * n, 0), min(last - 64 * n, 63))
  }
}

inline fn filled_between(word: u64, first: Int, last: Int) -> u64 {
  require 0 <= first < 64, 0 <= last < 64
  claim every k in 0..64 {
    has_bit(result, k) == (first <= k <= last or has_bit(word, k))
  }

  word | ((u64.max_value() <<% first) & (u64.max_value() >> (63 - last)))
}

pub inline fn Marks.word(self, n: Int) -> u64 {
  claim every k in 0..64 { has_bit(result, k) == @contains(64 * n + k) }

  @words[n]
}

// The bits of the 64 cells that begin with any given one. Cells beyond the lattice aren't marked.
pub inline fn Marks.word_from(self, cell: Int) -> u64 {
  claim every k in 0..64 { has_bit(result, k) == @contains(cell + k) }

  spliced(@words.get(cell >> 6) else 0, @words.get((cell >> 6) + 1) else 0, cell & 63)
}

// The same for just the first `count` of those cells.
pub inline fn Marks.row_from(self, cell: Int, count: Int) -> u64 {
  @word_from(cell) & ((u64(1) << count) - 1)
}

// The 64 bits that follow the first `skipped` of two words.
inline fn spliced(low: u64, high: u64, skipped: Int) -> u64 {
  require 0 <= skipped < 64
  claim every k in 0..64 {
    has_bit(result, k) == (has_bit(low, skipped + k) or has_bit(high, skipped + k - 64))
  }

  (low >> skipped) | ((high <<% 1) <<% (63 - skipped))
}

// Visits the cells of a word that begins with `first`, in order.
pub inline fn each_bit(word: u64, first: Int, visit: fn(Int)) {
  var rest = word
  for _ in 0..word.count_ones() {
    visit(first + rest.trailing_zeros())
    rest &= rest -% 1
  }
}

pub spec fn Marks.is_opposite_of(self, other: Marks) -> Bool {
  @size == other.size and every cell in 0..@size { @contains(cell) != other.contains(cell) }
}

pub fn Marks.opposite(self) -> Marks {
  claim result.is_opposite_of(self)

  Marks.by_words(@size, first => ~@words[first / 64])
}

pub fn Marks.is_empty(self) -> Bool {
  claim result == every cell in 0..@size { not @contains(cell) }

  @words.all(word => word == 0)
}

pub fn Marks.shared_with(self, other: Marks) -> Marks {
  claim result.size == @size,
    every cell in 0..@size {
      result.contains(cell) == (@contains(cell) and other.contains(cell))
    }

  Marks.by_words(@size, first => @words[first / 64] & other.words[first / 64])
}

// The cells that one of the steps leads to, from a marked cell.
pub fn Marks.spread(self, steps: [Int]) -> Marks {
  Marks.by_words(@size, first => {
    var word: u64 = 0
    for step in steps { word |= @word_from(first - step) }
    word
  })
}

pub fn Marks.add_all(edit self, other: Marks) {
  require other.size == @size
  claim @size == old @size,
    every cell in 0..@size {
      @contains(cell) == ((old self).contains(cell) or other.contains(cell))
    }

  for n, word in other.words { @words[n] |= word }
}

pub fn Marks.remove_all(edit self, other: Marks) {
  require other.size == @size
  claim @size == old @size,
    every cell in 0..@size {
      @contains(cell) == ((old self).contains(cell) and not other.contains(cell))
    }

  for n, word in other.words { @words[n] &= ~word }
}

// The runs are in order, and none is empty or touches the next.
pub spec fn are_apart(runs: [Run]) -> Bool {
  (every run in runs { run.start < run.end }) and every j in 0..runs.size {
    every i in 0..j { runs[i].end < runs[j].start }
  }
}

pub spec fn cover(runs: [Run], cell: Int) -> Bool {
  any run in runs { run.start <= cell < run.end }
}

// The longest runs of marked cells, in order.
pub fn Marks.runs(self) -> List<Run> {
  claim are_apart(result), every run in result { run.end <= @size }
  claim every cell in 0..@size { cover(result, cell) == @contains(cell) }

  var runs = List<Run>(), start: u32? = none
  for n in 0..@size / 64 + 1 {
    // Each earlier cell that's marked is in a run, or in the one that's still open.
    invariant @is_cut_up_to(64 * n, runs, start)

    var changes = @changes_from(64 * n)
    spec var done = 64 * n
    while changes != 0 {
      invariant 64 * n <= done <= 64 * n + 64 and @is_cut_up_to(done, runs, start)
      invariant every k in 0..64 {
        has_bit(changes, k) == (64 * n + k >= done and @changes_at(64 * n + k))
      }

      cell = 64 * n + masks.first_set_bit(changes)

      proof @stays_cut(done, cell, runs, start)
      if start.take() is some(begun) {
        runs.push(Run { start: begun, end: u32(cell) })
      } else {
        start = u32(cell)
      }

      changes = masks.clear_first_set_bit(changes)
      spec done = cell + 1
    }

    prove every other in done..64 * n + 64 {
      not has_bit(changes, other - 64 * n) and not @changes_at(other)
    }
  }

  runs
}

spec fn Marks.changes_at(self, cell: Int) -> Bool { @contains(cell) != @contains(cell - 1) }

inline fn Marks.changes_from(self, first: Int) -> u64 {
  claim every k in 0..64 { has_bit(result, k) == @changes_at(first + k) }

  (here, before) = (@word_from(first), @word_from(first - 1))

  here ^ before
}

// `runs` are those that end before the cell `done`, and `start` begins any that's still open.
spec fn Marks.is_cut_up_to(self, done: Int, runs: [Run], start: u32?) -> Bool {
  open = if start is some(begun) { Int(begun) } else { done }
  are_apart(runs)
    and (start is not none) == @contains(done - 1)
    and (start is none or open < done)
    and (every run in runs { run.end < open and run.end <= @size })
    and (every cell in open..done { @contains(cell) })
    and every cell in 0..open { cover(runs, cell) == @contains(cell) }
}

proof fn Marks.stays_cut(self, from: Int, to: Int, runs: [Run], start: u32?) {
  require 0 <= from <= to, @is_cut_up_to(from, runs, start)
  require every cell in from..to { not @changes_at(cell) }
  claim @is_cut_up_to(to, runs, start)

  prove every cell in from..to { @contains(cell) == @contains(from - 1) }
}
