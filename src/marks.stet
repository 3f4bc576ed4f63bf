// A bit for each cell of a lattice. Moving every cell by one step is a shift, so most work on cells
// takes 64 at a time.

// The bits past `size` are 0.
pub type Marks { pub readonly size: Size, pub readonly words: List<u64> }
  claim @words.size == @size.ceil_div(64)
  tested claim @size % 64 == 0 or (@words.last() is some(last) and last >> (@size % 64) == 0)

// The cells from `start` up to `end`.
pub data Run { start: u32, end: u32 }

pub fn Marks.new(size: Size) -> Marks {
  Marks { size, words: List.filled(size.ceil_div(64), u64(0)) }
}

// `word_from` gives the bits for the 64 cells that begin with a given one.
pub inline fn Marks.by_words(size: Size, word_from: fn(Int) -> u64) -> Marks {
  var words = List.filled_by(size.ceil_div(64), n => word_from(64 * n))
  if size % 64 != 0 { words[size / 64] &= (u64(1) << (size % 64)) - 1 }
  Marks { size, words }
}

// This and `flags` let tests compare with the plain versions, which have a Bool for each cell.
pub fn Marks.of(flags: [Bool]) -> Marks {
  var marks = Marks(flags.size)
  for cell, flag in flags {
    if flag { marks.add(cell) }
  }

  marks
}

pub fn Marks.flags(self) -> List<Bool> { List.filled_by(@size, cell => @has(cell)) }

pub inline fn Marks.has(self, cell: Int) -> Bool { (@words[cell >> 6] >> (cell & 63)) & 1 == 1 }

pub inline fn Marks.add(edit self, cell: Int) {
  require 0 <= cell < @size

  @words[cell >> 6] |= u64(1) << (cell & 63)
}

pub inline fn Marks.remove(edit self, cell: Int) { @words[cell >> 6] &= ~(u64(1) << (cell & 63)) }

// Keeps only the cells from which every one of the steps leads to a cell of `other`.
pub fn Marks.retain_beside(edit self, other: Marks, steps: [Int]) {
  @words.parallel_chunks(4096, (start, edit words) => {
    for n, edit word in words {
      for step in steps {
        if word == 0 { break }
        word &= other.word_from(64 * (start + n) + step)
      }
    }
  })
}

// Removes the first and last cells of each run.
pub fn Marks.trim_runs(edit self) {
  var earlier: u64 = 0
  for n in 0..@words.size {
    word = @words[n]
    @words[n] = word & @word_from(64 * n + 1) & ((word <<% 1) | (earlier >> 63))
    earlier = word
  }
}

pub fn Marks.add_run(edit self, run: Run) {
  require run.start < run.end <= @size

  (first, last) = (Int(run.start), Int(run.end) - 1)
  for n in first / 64..=last / 64 {
    (below, above) = (max(first - 64 * n, 0), max(64 * n + 63 - last, 0))
    @words[n] |= (u64.max_value() <<% below) & (u64.max_value() >> above)
  }
}

// The bits of the 64 cells that begin with any given one. Cells beyond the lattice aren't marked.
pub inline fn Marks.word_from(self, cell: Int) -> u64 {
  (low, high) = (@words.get(cell >> 6) else 0, @words.get((cell >> 6) + 1) else 0)
  (low >> (cell & 63)) | ((high <<% 1) <<% (63 - (cell & 63)))
}

// Visits the cells of a word that begins with `first`, in order.
pub inline fn each_bit(word: u64, first: Int, visit: fn(Int)) {
  var rest = word
  for _ in 0..word.count_ones() {
    visit(first + rest.trailing_zeros())
    rest &= rest -% 1
  }
}

pub fn Marks.opposite(self) -> Marks { Marks.by_words(@size, first => ~@word_from(first)) }

// Visits the longest runs of marked cells, in order.
pub fn Marks.each_run(self, visit: fn(Run)) {
  var start: u32? = none
  for first in 0..@size + 1 by 64 {
    each_bit(@word_from(first) ^ @word_from(first - 1), first, cell => {
      if start.take() is some(begun) {
        visit(Run { start: begun, end: u32(cell) })
      } else {
        start = u32(cell)
      }
    })
  }
}
