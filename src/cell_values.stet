// A value for each marked cell. The other cells take no room, which suits a thin layer of cells in
// a large lattice.
import ./marks { Marks, each_bit }
import ./shares

// Which cells are marked. Marks stores that, but it can also be worked out a word at a time.
pub trait CellSet {
  cell_count(self) -> Size
  word_at(self, n: Int) -> u64
}

pub Marks is CellSet {
  inline fn cell_count(self) -> Size { @size }
  inline fn word_at(self, n: Int) -> u64 { @word(n) }
}

pub type CellValues<C: CellSet, T: Plain> {
  pub readonly cells: C,
  earlier: List<u32>,  // For each word of cells, how many marked ones come before it.
  values: List<T>,     // In the order of their cells.
}

pub fn CellValues.filled<C: CellSet, T: Plain>(take cells: C, value: T) -> CellValues<C, T> {
  (earlier, count) = running_counts(cells)
  CellValues { cells, earlier, values: List.filled(count, value) }
}

// The values are worked out on all cores.
pub fn CellValues.filled_by<T: Plain>(
  take cells: Marks,
  value_for: pure fn(Int) -> T,
) -> CellValues<Marks, T> {
  values = shares.filter_map<T>(cells, cell => value_for(cell))
  (earlier, _) = running_counts(cells)
  CellValues { cells, earlier, values }
}

// How many cells are marked before each word, and in all.
fn running_counts(cells: any CellSet) -> (List<u32>, Int) {
  var earlier = List.filled(cells.cell_count().ceil_div(64), u32(0)), count = 0
  for n in 0..earlier.size {
    earlier[n] = u32(count)
    count += cells.word_at(n).count_ones()
  }

  (earlier, count)
}

// How many marked cells come before one that's in the lattice.
inline fn CellValues.rank<C: CellSet, T: Plain>(self, cell: Int) -> Int {
  @earlier[cell >> 6] + (@cells.word_at(cell >> 6) & ((u64(1) << (cell & 63)) - 1)).count_ones()
}

// The same for any cell.
inline fn CellValues.count_before<C: CellSet, T: Plain>(self, cell: Int) -> Int {
  if cell < 0 { 0 } else if cell >= @cells.cell_count() { @values.size } else { @rank(cell) }
}

// The cell has to be marked, here and in `set`.
pub inline fn CellValues.at<C: CellSet, T: Plain>(self, cell: Int) -> T { @values[@rank(cell)] }

pub inline fn CellValues.set<C: CellSet, T: Plain>(edit self, cell: Int, value: T) {
  @values[@rank(cell)] = value
}

// The values of the marked cells from `start` up to `end`. Either may be beyond the lattice.
pub inline fn CellValues.between<C: CellSet, T: Plain>(self, start: Int, end: Int) -> [T] {
  @values[@count_before(start)..@count_before(end)]
}

// The marked cells whose values pass a test.
pub inline fn CellValues.cells_where<C: CellSet, T: Plain>(self, passes: fn(T) -> Bool) -> Marks {
  Marks.by_words(@cells.cell_count(), first => {
    var word: u64 = 0, place = Int(@earlier[first / 64])
    each_bit(@cells.word_at(first / 64), 0, bit => {
      word |= u64(passes(@values[place])) << bit
      place += 1
    })

    word
  })
}
